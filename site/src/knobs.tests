import test_tabs { css, wait }
import ./helpers { open_phone }

with test_tabs

test "at 320 px, the ramp's panel keeps to the same margins as the skeleton's" {
  set_time_limit(120s)
  tab = open_phone(320, 640)
  wait(1s)
  margins = tab.bounding_box(css("#knob-left_weight"))
  for target in [css("#knob-slope"), css(".tilt-map")] {
    box = tab.bounding_box(target)
    expect (box.x, box.width) == (margins.x, margins.width)
  }

  boxes = tab.bounding_boxes(css(".knob-slope .number, .shortcuts button"))
  expect boxes.size == 5
  for box in boxes {
    expect margins.x <= box.x and box.x + box.width <= margins.x + margins.width
  }

  for i in 1..=4 {
    expect not tab.overflows_horizontally(css(".shortcuts > :nth-child({i})"))
  }
}
