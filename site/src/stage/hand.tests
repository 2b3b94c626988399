import random
import test_tabs { BrowserTab, css, wait }
import ../helpers {
  attribute, look_at, look_at_now, numbers_in, open_phone, open_toy, put_finger, scrolled,
  slide_finger, swipe_on, toy_shown, verdict, wait_for_cast, wait_for_nosedive,
}

with test_tabs

// Presses the middle of a part, and moves by this many of the stage's millimeters.
fn pull(tab: BrowserTab, selector: Str, x: F64, y: F64) {
  stage = tab.bounding_box(css(".stage svg"))
  part = tab.bounding_box(css(selector))
  scale = 960.0 / stage.height
  from_x = (part.x + part.width / 2.0 - stage.x) * scale
  from_y = (part.y + part.height / 2.0 - stage.y) * scale
  tab.point_at(css(".stage svg"), from_x, from_y)
  tab.pointer_down()
  tab.point_at(css(".stage svg"), from_x + x, from_y + y)
}

fn is_near(tab: BrowserTab, slider: Str, expected: Int) -> Bool {
  ((tab.value(slider).to_int() else panic("a slider has no number")) - expected).abs() <= 3
}

test "each part follows the pointer until it's let go" {
  tab = open_toy()
  for (selector, x, y) in [
    (".left .weight", 0.0, -50.0),
    (".right .weight", 0.0, 60.0),
    (".left .foot", 40.0, 0.0),
    (".bead", -300.0, 0.0),
    (".handle", 0.0, 40.0),
  ] {
    pull(tab, selector, x, y)
    tab.pointer_up()
    tab.point_at(css(".stage svg"), 50.0, 50.0)
  }

  expect is_near(tab, "Left leg's weight", 120) and is_near(tab, "Right leg's weight", 230)
  expect is_near(tab, "Curve of the feet", 140) and is_near(tab, "Tilt", 24)
  expect tab.value("Tail's bead") == "360" and verdict(tab) == "Give it a nudge"
}

test "a tap on the tail sets it off, and a hard pull in mid-stride knocks it over" {
  tab = open_toy()
  pull(tab, ".tail-tip", 0.0, 0.0)
  tab.pointer_up()
  wait(800ms)
  tab.click("Pause")
  pull(tab, ".tail-tip", 0.0, 200.0)
  tab.pointer_up()
  wait_for_nosedive(tab, within: 4s)
}

test "the tail springs back against the way that it was pulled" {
  set_time_limit(120s)
  tab = open_toy()
  tab.click("Slow")
  var pitches = List<F64>()
  for down in [-200.0, 0.0, 200.0] {
    tab.press("n")
    tab.press("p")
    wait(500ms)
    pull(tab, ".tail-tip", 0.0, down)
    tab.pointer_up()
    wait(500ms)
    pitches.push(numbers_in(attribute(tab, "#body", "transform"))[0])
  }

  // A greater pitch is a higher tail.
  expect pitches[0] + 0.5 < pitches[1] < pitches[2] - 0.5
}

test "Escape lets the tail go without a flick" {
  tab = open_toy()
  pull(tab, ".tail-tip", 0.0, 100.0)
  tab.press("escape")
  tab.pointer_up()
  expect verdict(tab) == "Give it a nudge"
}

test "a second finger neither moves nor lets go of what the first is holding" {
  tab = open_toy()
  stage = css(".stage svg")
  tab.finger_down(stage, 135.0, 783.0)
  tab.finger_down(stage, 770.0, 365.0, finger: 2)
  tab.finger_move(stage, 770.0, 100.0, finger: 2)
  tab.finger_up(finger: 2)
  expect tab.value("Tilt") == "44" and verdict(tab) == "Give it a nudge"
  tab.finger_move(stage, 135.0, 723.0)
  tab.finger_up()
  expect is_near(tab, "Tilt", 74)
}

test "an outline marks where a part is heading, until it gets there" {
  tab = open_toy()
  tab.click("Nudge")
  tab.type("Left leg's weight", "200")
  tab.type("Curve of the feet", "110")
  tab.type("Tail's bead", "260")
  tab.type("Tilt", "40")
  expect tab.count(css(".stage .target")) == 5
  wait(1s)
  expect tab.count(css(".stage .target")) == 0
}

test "the tail can be flicked down with only a keyboard" {
  tab = open_toy()
  tab.click("Slow")
  var pitches = List<F64>()
  for key in ["p", "d"] {
    tab.press("n")
    tab.press("p")
    wait(500ms)
    tab.press(key)
    wait(500ms)
    pitches.push(numbers_in(attribute(tab, "#body", "transform"))[0])
  }

  expect tab.is_visible("Pause") and pitches[1] + 0.1 < pitches[0]
}

test "the lightest and the hardest pull, up or down, each have a key that does the same" {
  set_time_limit(120s)
  tab = open_toy()
  tab.click("Slow")
  for (down, key) in [(30.0, "f"), (200.0, "shift+f"), (-30.0, "d"), (-200.0, "shift+d")] {
    var pitches = List<F64>()
    for uses_key in [false, true] {
      tab.press("n")
      tab.press("p")
      wait(500ms)
      if uses_key {
        tab.press(key)
      } else {
        pull(tab, ".tail-tip", 0.0, down)
        tab.pointer_up()
      }

      wait(500ms)
      pitches.push(numbers_in(attribute(tab, "#body", "transform"))[0])
    }

    expect pitches[0] == pitches[1]
  }
}

test "no part can be dragged while looking back, even one that was already held" {
  set_time_limit(120s)
  tab = open_toy()
  tab.click("Nudge")
  wait(2s)
  look_at(tab, 2)
  for part in [".handle", ".right .weight", ".tail-tip"] {
    pull(tab, part, 0.0, 60.0)
    expect tab.count(css(".held")) == 0
    tab.pointer_up()
  }

  look_at_now(tab)
  expect tab.value("Tilt") == "44" and tab.value("Right leg's weight") == "170"
  pull(tab, ".tail-tip", 0.0, 200.0)
  expect tab.count(css(".held")) == 1
  tab.press_in("Look back", "left")
  expect tab.count(css(".held")) == 0
  tab.pointer_up()
  expect tab.is_visible("Resume")
}

test "a phone that's held sideways can be scrolled by its stage" {
  set_time_limit(120s)
  (width, height) = each((844, 390), (915, 412), (740, 360))
  tab = open_phone(width, height)
  tab.tap("Nudge")
  wait_for_cast(tab, :waddle, 20s)
  tab.tap("Set up the waddle again")
  wait(1s)
  at_first = scrolled(tab)
  swipe_on(tab, ".stage", -100.0, across: 0.2, below: 0.3)
  after_sky = scrolled(tab)
  expect after_sky > at_first + 50.0
  swipe_on(tab, ".stage", 100.0, across: 0.4, below: 0.76)
  expect scrolled(tab) < after_sky - 50.0
  wait(1s)
  expect verdict(tab) == "Waddle" and tab.count(css(".notch")) == 0
}

test "a finger drags a weight or the ramp's handle, and the page stays still" {
  set_time_limit(120s)
  (width, height) = each((844, 390), (390, 800))
  tab = open_phone(width, height)
  if width > height { tab.scroll_by(css("h1"), 0.0, 60.0) }
  at_first = scrolled(tab)
  swipe_on(tab, ".left .weight", -30.0)
  expect tab.value("Left leg's weight") == "100" and scrolled(tab) == at_first

  // An upright phone's stage is cropped, and has no handle.
  if width < height { return }
  swipe_on(tab, ".handle", -30.0)
  expect tab.value("Tilt") == "80" and scrolled(tab) == at_first
}

fn is_holding(tab: BrowserTab) -> Bool { tab.count(css(".held")) > 0 }

// Swipes from a point of the window, puts back whatever that dragged, and says whether it did drag.
fn expect_drag_or_scroll(tab: BrowserTab, x: F64, y: F64) -> Bool {
  (top, untouched) = (scrolled(tab), toy_shown(tab))
  finger = put_finger(tab, x, y)
  is_drag = is_holding(tab)

  // It goes up and down by turns, so that the stage stays in sight, but never off the screen.
  slide_finger(tab, finger, if top > 60.0 and y < 340.0 { 40.0 } else { -40.0 })
  expect is_holding(tab) == is_drag and (scrolled(tab) == top) == is_drag
  if is_drag { tab.press("escape") }
  tab.finger_up()
  if toy_shown(tab) != untouched {
    expect is_drag
    tab.fire_event("Reset all", "click")
  }

  is_drag
}

test "a swipe from anywhere on the stage either drags a part or scrolls, and never does both" {
  set_time_limit(5m)
  (width, height) = each((844, 390), (390, 800))
  tab = open_phone(width, height)
  tab.scroll_by(css("h1"), 0.0, 60.0)
  var dice = random.new(1), scrolls = 0

  // It starts in the middle of each part, and then round its edge, where a near miss is likeliest.
  for i in 0..tab.count(css(".halo")) {
    for share in [0.0, 0.45, 0.55, 0.7] {
      halo = tab.bounding_boxes(css(".halo"))[i]
      reach = Vector.leaning(6.3 * dice.float()) * share * halo.width
      (x, y) = (halo.x + halo.width / 2.0 + reach.x, halo.y + halo.height / 2.0 + reach.y)
      if x < 12.0 or y >= F64(height) { continue }
      expect expect_drag_or_scroll(tab, x, y) or share > 0.0
    }
  }

  for _ in 0..8 {
    stage = tab.bounding_box(css(".stage"))
    (x, y) = (stage.width * dice.float(), stage.height * (0.15 + 0.75 * dice.float()))
    if not expect_drag_or_scroll(tab, stage.x + x, stage.y + y) { scrolls += 1 }
  }

  expect scrolls >= 4
}

test "with one finger on a part and one on the sky, the page doesn't scroll" {
  set_time_limit(120s)
  tab = open_phone(844, 390)
  weight = tab.bounding_box(css(".left .weight"))
  points = [(weight.x + weight.width / 2.0, weight.y + weight.height / 2.0), (200.0, 200.0)]
  for i in each([0, 1], [1, 0]) {
    tab.finger_down(css("main"), points[i].0, points[i].1, finger: i + 1)
  }

  tab.finger_move(css("main"), 200.0, 120.0, finger: 2)
  tab.finger_move(css("main"), points[0].0, points[0].1 - 30.0)
  expect scrolled(tab) == 0.0 and tab.value("Left leg's weight") == "100"
}
