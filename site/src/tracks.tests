import test_tabs { BoundingBox, BrowserTab, becomes_true, css, wait }
import ./helpers {
  attribute, look_at, nudge_at, numbers_in, open_toy, print_count, print_position, print_tally,
  strides_shown, verdict_detail, wait_for_nosedive, wait_for_print,
}
import ./rules/nudge
import ./rules/setup { Setup }

with test_tabs

test "the slab has every landing in order, even with several to a frame" {
  tab = open_toy()
  tab.set_frame_rate(4)
  tab.click("Fast")
  tab.type("Left leg's weight", "260")
  tab.click("Nudge")
  wait(2s)
  strides = strides_shown(tab)
  expect strides.size >= 9

  var walk = nudge.nudged(Setup { left_weight: 260 }), total = 0.0
  for i, stride in strides {
    expect walk.take_step()
    total += stride
    expect print_position(tab, i + 1) == total == F64(walk.toy.walker.foot)
    expect attribute(tab, "#print-{i + 1}", "class")
      .contains(if i % 2 == 0 { "right" } else { "left" })
  }

  expect print_tally(tab) == "{strides.size} prints over {(total / 1000.0).to_fixed(1)} m"
}

test "each dot of the chart reads, against its axis, as the stride on the slab" {
  tab = open_toy()
  nudge_at(tab, 71)
  wait(5s)
  axis = tab.texts(css(".rhythm text")).flat_map(text => numbers_in(text))
  strides = strides_shown(tab)
  expect tab.count(css(".rhythm circle")) == strides.size > 5
  for i, stride in strides {
    y = numbers_in(attribute(tab, "#stride-{i + 1}", "cy"))[0]
    expect (axis[0] + (axis[2] - axis[0]) * (y - 10.0) / 90.0).is_near(stride, 0.01)
    expect numbers_in(attribute(tab, "#stride-{i + 1}", "cx"))
      == [930.0 - 23.5 * F64(strides.size - 1 - i)]
  }
}

test "the chart shades the strides that a gait is named from" {
  tab = open_toy()
  tab.type("Left leg's weight", "260")
  tab.click("Nudge")
  wait(2s)
  expect tab.count(css(".evidence")) == 0
  wait(20s)
  expect tab.has_text(css(".key"), "The 8 shaded strides repeat to within 3 mm.")
  expect numbers_in(attribute(tab, ".evidence", "width")) == [8.0 * 23.5]
}

// Stops at the 60th print of a jig that repeats every 8 steps, which takes the most strides to
// name.
fn pause_in_the_longest_jig(tab: BrowserTab) {
  tab.type("Tilt", "69")
  tab.click("Fast")
  tab.click("Nudge")
  expect becomes_true(20s, () => print_count(tab) >= 57)
  tab.click("Normal")
  wait_for_print(tab, 60)
  tab.click("Pause")
  expect verdict_detail(tab) == "A dance that repeats every 8 steps."
  expect tab.has_text(css(".key"), "The 20 shaded strides repeat to within 3 mm.")
}

fn is_within(inner: BoundingBox, outer: BoundingBox) -> Bool {
  outer.x <= inner.x
    and inner.x + inner.width <= outer.x + outer.width
    and outer.y <= inner.y
    and inner.y + inner.height <= outer.y + outer.height
}

// How many dots are wholly inside the shading, the chart and the window's width.
fn shaded_dots_in_sight(tab: BrowserTab, width: Int) -> Int {
  (chart, shading) = (tab.bounding_box(css(".rhythm")), tab.bounding_box(css(".evidence")))
  expect 0.0 <= chart.x and chart.x + chart.width <= F64(width)
  dots = tab.bounding_boxes(css(".rhythm circle"))
  dots.count(dot => is_within(dot, chart) and is_within(dot, shading))
}

test "a phone's chart shows all 20 of the strides that its caption counts" {
  set_time_limit(120s)
  width = each(390, 320)
  tab = open_toy()
  tab.resize(width, 800)
  pause_in_the_longest_jig(tab)
  expect shaded_dots_in_sight(tab, width) == 20
}

test "at any width from 320 px, the shaded strides are all in sight, and the axis can be read" {
  set_time_limit(5m)
  tab = open_toy()
  pause_in_the_longest_jig(tab)
  var width = 320
  while width < 2000 {
    tab.resize(width, 800)
    expect (width, shaded_dots_in_sight(tab, width)) == (width, 20)
    chart = tab.bounding_box(css(".rhythm"))
    for label in tab.bounding_boxes(css(".rhythm text")) {
      // A label ends right on the chart's edge, and the two are measured with different rounding.
      expect is_within(BoundingBox { ..label, width: label.width - 0.1 }, chart)
      expect label.height >= 12.0
    }

    width += width / 64
  }
}

test "looking back winds the clay and the chart, and a new walk follows the dinosaur again" {
  tab = open_toy()
  expect tab.is_disabled("Look back")
  tab.click("Nudge")
  wait(15s)
  expect tab.count(css("#print-1")) == 0
  look_at(tab, 3)
  wait(3s)
  expect tab.count(css("#print-1")) == 1 and tab.count(css(".rhythm circle")) == 3
  expect numbers_in(attribute(tab, ".slab svg > g", "transform")) == [-print_position(tab, 3)]
  tab.click("Nudge from the top")
  wait(5s)
  expect tab.count(css(".rhythm circle")) > 8
}

test "a tumble leaves its scramble in the clay, and a dent beyond the last print" {
  tab = open_toy()
  nudge_at(tab, 80)
  expect tab.count(css(".dent")) == 0
  wait_for_nosedive(tab, within: 20s)
  count = tab.count(css(".rhythm circle"))
  expect verdict_detail(tab).starts_with("After {count} steps,")
  expect numbers_in(attribute(tab, ".dent", "transform"))[0] > print_position(tab, count) + 400.0
}

test "no control but a nudge moves a print or wipes one out" {
  set_time_limit(120s)
  tab = open_toy()
  tab.click("Nudge")
  wait(1700ms)
  places = List.filled_by(3, i => print_position(tab, i + 1))
  strides = strides_shown(tab)
  tab.type("Tilt", "46")
  tab.type("Curve of the feet", "110")
  for button in ["Pause", "Flick the tail", "Slow", "Normal"] { tab.click(button) }
  expect strides_shown(tab) == strides
  wait(1s)
  tab.click("Reset all")
  wait(1s)
  expect strides_shown(tab).size == 7 and strides_shown(tab)[..3] == strides
  expect List.filled_by(3, i => print_position(tab, i + 1)) == places
}
