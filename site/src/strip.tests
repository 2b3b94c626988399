import test_tabs { BoundingBox, BrowserTab, becomes_true, css, role, wait }
import ./helpers {
  attribute, casts_found, go_back_to, look_at, nudge_at, numbers_in, open_toy, print_count,
  print_tally, set_skeleton, stretch_labels, strides_shown, strides_up_to, topple, verdict,
  verdict_detail, wait_for_nosedive, wait_for_print,
}

with test_tabs

fn notch_labels(tab: BrowserTab) -> List<Text> {
  List.filled_by(tab.count(css(".notch")), i => tab.name_of(css(".notch:nth-of-type({i + 1})")))
}

test "a fall's scramble stands out, and is gone once the walk is taken back" {
  set_time_limit(120s)
  tab = open_toy()
  expect stretch_labels(tab) == []
  topple(tab, 73)
  story: List<Text> = [
    "Finding its feet, prints 1 to 10",
    "Scramble before the tumble, prints 11 to 22",
  ]
  expect stretch_labels(tab) == story and notch_labels(tab) == []
  expect tab.name_of(css(".tumble")) == story[1] and casts_found(tab) == "0 of 5 found"
  tab.hover(story[0])
  wait(1s)
  expect tab.texts(role(:tooltip)) == [story[0]]

  tab.click(story[1])
  expect verdict_detail(tab) == "Print 11 of 22." and stretch_labels(tab) == story
  go_back_to(tab, 18)
  expect stretch_labels(tab) == ["Finding its feet, prints 1 to 18"]
    and tab.count(css(".tumble")) == 0
  tab.press("f")
  wait_for_nosedive(tab)
  expect notch_labels(tab) == ["Touched in step 19"]
  go_back_to(tab, 15)
  expect stretch_labels(tab) == ["Finding its feet, prints 1 to 15"] and notch_labels(tab) == []
}

test "each step in which a knob was moving has a notch, until it's taken back" {
  set_time_limit(120s)
  tab = open_toy()
  tab.click("Flick the tail")
  wait_for_print(tab, 25)
  go_back_to(tab, 20)
  expect stretch_labels(tab) == ["Finding its feet, prints 1 to 9", "Waddle, prints 10 to 20"]
  expect attribute(tab, ".stretch:nth-of-type(2)", "data-gait") == "waddle"
  tab.type("Tilt", "64")
  tab.click("Resume")
  wait_for_print(tab, 30)
  look_at(tab, 5)
  expect notch_labels(tab) == ["Touched in step 21", "Touched in step 22", "Touched in step 23"]
  go_back_to(tab, 21)
  expect notch_labels(tab) == ["Touched in step 21"]
  go_back_to(tab, 20)
  expect notch_labels(tab) == []
}

test "a knob that's turned and put back in a pause is no touch" {
  set_time_limit(120s)
  tab = open_toy()
  tab.click("Nudge")
  wait_for_print(tab, 20)
  tab.click("Pause")
  tab.type("Left leg's weight", "260")
  wait(2s)
  expect tab.count(css(".stage .target")) == 1 and notch_labels(tab) == []
  tab.click("Reset all")
  expect tab.count(css(".stage .target")) == 0
  tab.click("Resume")
  wait_for_print(tab, 30)
  expect notch_labels(tab) == []
  expect stretch_labels(tab) == ["Finding its feet, prints 1 to 9", "Waddle, prints 10 to 30"]
}

test "one short stride is a shuffle, and a waddle's strides can be too short for their numbers" {
  set_time_limit(120s)
  tab = open_toy()
  set_skeleton(tab, 195, 222, 28, 354)
  nudge_at(tab, 3)
  wait_for_print(tab, 20)
  tab.click("Pause")
  expect stretch_labels(tab)
    == ["Shuffle, print 1", "Finding its feet, prints 2 to 10", "Waddle, prints 11 to 20"]
  expect verdict_detail(tab) == "Steady steps of 95 mm."
  expect tab.count(css(".slab .print")) == 20 and strides_shown(tab) == []
  expect strides_up_to(tab, 4) == [75.0, 84.0, 87.0, 90.0]
}

test "a shuffle that ends on the tail keeps its name, and leaves a dent and a cast" {
  set_time_limit(120s)
  tab = open_toy()
  set_skeleton(tab, 170, 170, 100, 360)
  nudge_at(tab, 0)
  expect becomes_true(20s, () => verdict(tab) == "Sat on its tail!")
  expect verdict_detail(tab) == "After 20 steps, it was too slow to get over its foot."
  expect stretch_labels(tab) == ["Finding its feet, prints 1 to 12", "Shuffle, prints 13 to 20"]
  expect print_tally(tab) == "20 prints over 1.1 m" and tab.count(css(".dent")) == 1
  expect casts_found(tab) == "1 of 5 found"
}

test "a name that lasts for one print is a stretch too, which the keys can reach" {
  set_time_limit(120s)
  tab = open_toy()
  nudge_at(tab, 71)
  wait_for_print(tab, 40)
  tab.click("Pause")
  expect stretch_labels(tab)
    == ["Finding its feet, prints 1 to 23", "Limp, print 24", "Scramble, prints 25 to 40"]
  expect tab.name_of(css(`.stretch[tabindex="0"]`)) == "Scramble, prints 25 to 40"
  tab.press_in("Scramble, prints 25 to 40", "left")
  expect tab.is_focused(role(:button, "Limp, print 24"))
  tab.press("enter")
  expect (verdict(tab), verdict_detail(tab)) == ("Limp", "Print 24 of 40.")
}

test "only the last twelve prints of a scramble are renamed, and dwindling ones aren't" {
  set_time_limit(120s)
  tab = open_toy()
  topple(tab, 72)
  expect stretch_labels(tab) == [
    "Finding its feet, prints 1 to 23",
    "Scramble, prints 24 to 37",
    "Scramble before the tumble, prints 38 to 49",
  ]

  set_skeleton(tab, 215, 103, 91, 183)
  expect notch_labels(tab) == []
  topple(tab, 2)
  expect stretch_labels(tab) == ["Finding its feet, prints 1 to 6"]
}

test "on a phone the stage, the strip, the slider and the button can all be in sight at once" {
  set_time_limit(120s)
  tab = open_toy()
  tab.resize(390, 800)
  topple(tab, 73)
  look_at(tab, 15)

  // This scrolls the clay into view, and the stage stays at the top.
  tab.hover(css(".slab"))
  stage = tab.bounding_box(css(".stage"))
  expect stage.y >= 0.0
  for target in [css(".strip"), css("#look-back"), role(:button, "Go back to here")] {
    box = tab.bounding_box(target)
    expect stage.y + stage.height <= box.y and box.y + box.height <= 800.0
    expect 0.0 <= box.x and box.x + box.width <= 390.0
  }
}

test "a walk of 1,000 prints fits at 320 px, with each stretch and notch at its own print" {
  set_time_limit(5m)
  tab = open_toy()
  tab.resize(320, 800)
  tab.set_frame_rate(4)
  tab.type("Tilt", "70")
  tab.click("Fast")
  tab.click("Nudge")
  wait(150s)
  expect becomes_true(60s, () => print_count(tab) >= 1000)
  tab.press("f")
  look_at(tab, 500)
  count = print_count(tab)
  expect verdict_detail(tab) == "Print 500 of {count.with_commas()}."
    and not tab.overflows_horizontally(css("html"))

  strip = tab.bounding_box(css(".strip"))
  expect 0.0 <= strip.x and strip.x + strip.width <= 320.0 and strip.width > 200.0
  boxes = tab.bounding_boxes(css(".stretch"))
  expect boxes.size > 20
  for i, label in stretch_labels(tab) {
    expect boxes[i].x.is_near(x_of(numbers_in(label.replace(",", ""))[0], count, strip), 0.5)
  }

  notch = tab.bounding_box(css(".notch"))
  expect (notch.x + notch.width / 2.0).is_near(strip.x + strip.width, 0.5)
  expect tab.bounding_box(css(".cursor")).x.is_near(x_of(500.0, count, strip), 0.5)
}

fn x_of(print: F64, count: Int, strip: BoundingBox) -> F64 {
  strip.x + strip.width * (print - 1.0) / F64(count)
}

fn tips(tab: BrowserTab) -> List<Text> { tab.texts(role(:tooltip)) }

// Rests the mouse this share of the way along the strip.
fn rest_at(tab: BrowserTab, share: F64) {
  tab.point_at(css(".strip"), share * tab.bounding_box(css(".strip")).width, 16.0)
}

test "the label under a resting mouse keeps up with its stretch, and goes with it" {
  set_time_limit(120s)
  tab = open_toy()
  tab.click("Nudge")
  wait_for_print(tab, 18)
  rest_at(tab, 0.98)
  wait_for_print(tab, 28)
  expect tips(tab) == ["Waddle, prints 10 to 28"]
  tab.press("n")
  expect tips(tab) == []
  wait_for_print(tab, 5)
  expect not tips(tab).any(tip => tip.contains("Waddle"))
}

// On this ramp a stretch grows, gives way to another, and is renamed or swallowed by the fall.
test "all through a walk, a label in sight says what its stretch is called, and is over it" {
  set_time_limit(5m)
  tab = open_toy()
  tab.type("Tilt", each("72", "73"))
  tab.click("Nudge")
  wait_for_print(tab, 3)
  uses_keys = each(false, true)
  if uses_keys { tab.press_in("Look back", "shift+tab") } else { rest_at(tab, 0.9) }
  while verdict(tab) != "Nosedive!" {
    wait(1s)
    owner = css(if uses_keys { ".stretch:focus" } else { ".stretch:hover" })
    expect tips(tab) == [tab.name_of(owner)]
    (tip, stretch) = (tab.bounding_box(role(:tooltip)), tab.bounding_box(owner))
    expect stretch.x < tip.x + tip.width / 2.0 < stretch.x + stretch.width
  }
}

test "a label goes when a fall swallows its stretch, with no hand on the page" {
  set_time_limit(120s)
  tab = open_toy()
  nudge_at(tab, 71)
  wait_for_print(tab, 26)
  tab.type("Tilt", "80")
  wait_for_print(tab, 28)
  tab.press_in("Look back", "shift+tab")
  expect tips(tab) == [tab.name_of(css(".stretch:focus"))]
  wait_for_nosedive(tab)
  expect tab.count(css(".stretch:focus")) == 0 and tips(tab) == []
}

test "a label waits for the mouse to rest, stays under it, and goes at a press, a key or a scroll" {
  set_time_limit(120s)
  tab = open_toy()
  tab.click("Nudge")
  wait_for_print(tab, 12)
  tab.press("f")
  tab.click("Pause")
  (first, notch) = ("Finding its feet, prints 1 to 9", "Touched in step 13")
  for way in 0..4 {
    rest_at(tab, 0.2)
    expect tips(tab) == []
    wait(400ms)
    expect tips(tab) == [first]
    tab.hover(role(:tooltip))
    wait(1s)
    expect tips(tab) == [first]
    tab.hover(role(:img, notch))
    wait(50ms)
    expect tips(tab) == [notch]
    match way {
      0 => tab.hover(css(".tally"))
      1 => tab.press("escape")
      2 => tab.scroll_by(css(".notch"), 0.0, 100.0)
      else => tab.click(first)
    }

    wait(1s)
    expect tips(tab) == []
  }

  tab.hover(css(".tally"))
  tab.tap("Waddle, prints 10 to 12")
  wait(1s)
  expect tips(tab) == []

  // The keys get a label at once.
  tab.press_in("Look back", "shift+tab")
  wait(50ms)
  expect tips(tab) == ["Waddle, prints 10 to 12"]
  tab.press("left")
  wait(1s)
  expect tips(tab) == [first]
}
