import test_tabs { becomes_true, css, wait }
import ./helpers {
  attribute, numbers_in, open_toy, print_tally, set_skeleton, topple, verdict, verdict_detail,
  wait_for_nosedive, wait_for_print,
}

with test_tabs

test "the clay is smooth until the dinosaur is nudged" {
  tab = open_toy()
  wait(2s)
  expect tab.count(css(".stage .print")) == 0
  expect verdict(tab) == "Give it a nudge" and tab.is_disabled("Pause")
  tab.click("Nudge")
  wait(1700ms)
  expect tab.count(css(".stage .print")) == 3
}

test "the hints and the clay's line last until the first nudge" {
  tab = open_toy()
  expect tab.texts(css(".hints text"))
    == ["Pull the tail, and let go", "Slide the weights", "Stretch the feet", "Tilt the ramp"]
  expect tab.texts(css(".slab p")) == ["Fresh clay. Every footfall will stamp it."]
  expect print_tally(tab) == "0 prints over 0.0 m"
  tab.click("Nudge")
  expect tab.count(css(".hints")) == 0 and tab.count(css(".slab p")) == 0
  wait_for_print(tab, 1)
  expect print_tally(tab) == "1 print over 0.3 m"
}

test "README.md's first waddle and first limp come as it says" {
  set_time_limit(120s)
  tab = open_toy()
  tab.click("Nudge")
  wait_for_print(tab, 9)
  expect verdict(tab) == "Finding its feet"
  wait_for_print(tab, 10)
  expect (verdict(tab), verdict_detail(tab)) == ("Waddle", "Steady steps of 323 mm.")
  tab.type("Left leg's weight", "260")
  tab.click("Nudge from the top")
  wait_for_print(tab, 12)
  expect verdict(tab) == "Finding its feet"
  wait_for_print(tab, 13)
  expect verdict(tab) == "Limp"
  wait_for_print(tab, 20)
  expect verdict_detail(tab) == "A long step of 331 mm, then a short one of 313 mm."
}

test "it settles into a waddle, and limps once a weight is slid down" {
  set_time_limit(120s)
  tab = open_toy()
  tab.click("Nudge")
  wait(2s)
  expect verdict(tab) == "Finding its feet"
  wait(10s)
  expect (verdict(tab), verdict_detail(tab)) == ("Waddle", "Steady steps of 323 mm.")
  tab.type("Left leg's weight", "260")
  wait(20s)
  expect verdict(tab) == "Limp"
  expect verdict_detail(tab) == "A long step of 331 mm, then a short one of 313 mm."
}

test "a shuffle and a scramble aren't said to repeat" {
  set_time_limit(120s)
  (tilt, title, detail) = each(
    ("0", "Shuffle", "Tiny steps, of less than 80 mm."),
    ("71", "Scramble", "Uneven steps, which don't repeat."),
  )
  tab = open_toy()
  tab.type("Tilt", tilt)
  tab.click("Fast")
  tab.click("Nudge")
  expect becomes_true(10s, () => verdict(tab) == title)
  expect verdict_detail(tab) == detail and tab.count(css(".evidence")) == 0
}

test "a light flick upsets a waddle, and it recovers" {
  tab = open_toy()
  tab.click("Flick the tail")
  wait(14s)
  expect verdict(tab) == "Waddle"
  tab.click("Flick the tail")
  wait(3s)
  expect verdict(tab) == "Finding its feet"
  expect becomes_true(10s, () => verdict(tab) == "Waddle")
}

test "a steep ramp ends in a nosedive, and the next nudge gets fresh clay" {
  set_time_limit(120s)
  tab = open_toy()
  tab.type("Tilt", "80")
  expect numbers_in(attribute(tab, "#tilt", "transform")).last() == 8.0
  tab.click("Nudge")
  wait_for_nosedive(tab, within: 20s)
  expect tab.is_disabled("Flick the tail") and tab.is_disabled("Pause")
  tab.press("f")
  tab.press("p")
  tab.click("Reset all")
  expect verdict(tab) == "Nosedive!" and tab.count(css(".stage .print")) > 0
  tab.click("Nudge from the top")
  expect tab.count(css(".stage .print")) == 0
  expect becomes_true(10s, () => verdict(tab) == "Waddle")
}

test "a pause holds it still, and a flick or a nudge ends the pause" {
  tab = open_toy()
  tab.press("n")
  wait(1s)
  tab.press("p")
  place = attribute(tab, "#ground", "transform")
  wait(2s)
  expect attribute(tab, "#ground", "transform") == place and tab.is_visible("Resume")
  tab.press(each("p", "f", "n"))
  wait(2s)
  expect tab.count(css(".stage .print")) >= 3 and tab.is_visible("Pause")
}

test "slow is a quarter of the speed, and fast is three times" {
  tab = open_toy()
  (pace, time) = each(("Slow", 6500ms), ("Fast", 650ms))
  tab.click(pace)
  tab.click("Nudge")
  wait(time)
  expect tab.count(css(".stage .print")) == 3
}

test "each slider moves its own part, and Reset all puts them back" {
  tab = open_toy()
  expect tab.is_disabled("Reset all")
  set_skeleton(tab, 110, 300, 50, 333)
  tab.type("Tilt", "7")
  expect tab.texts(css(".slider .number"))
    == ["110 mm down", "300 mm down", "50 mm radius", "333 mm back", "0.7°"]
  expect numbers_in(attribute(tab, ".left .weight", "transform"))[1].is_near(110.0, 0.1)
  expect numbers_in(attribute(tab, ".right .weight", "transform"))[1].is_near(300.0, 0.1)
  expect attribute(tab, ".right .sole", "d").contains("A50")
  expect numbers_in(attribute(tab, ".bead", "transform"))[0] == -333.0
  tab.click("Reset all")
  expect tab.texts(css(".slider .number"))
    == ["170 mm down", "170 mm down", "100 mm radius", "240 mm back", "4.4°"]
}

test "it walks and tumbles with the sound on" {
  tab = open_toy()
  expect tab.attribute("Sound", "aria-pressed") == "false"
  tab.click("Sound")
  expect tab.attribute("Sound", "aria-pressed") == "true"
  topple(tab, 80, within: 20s)
}

test "it fits a phone" {
  set_time_limit(120s)
  tab = open_toy()
  tab.resize(360, 740)
  tab.click("Nudge")
  wait(2s)
  expect not tab.overflows_horizontally(css("html"))
}

test "nothing that's pressed at random breaks it" {
  set_time_limit(120s)
  open_toy().run_random_steps(40)
}

test "at any width from 320 px, what's in a panel keeps inside its margins" {
  set_time_limit(5m)
  tab = open_toy()
  tab.click("Nudge")
  wait(10s)
  tab.click("Pause")
  panels = [".tracks", ".energy", ".cabinet", ":has(#knob-slope)", ":has(#knob-left_weight)"]
  expect tab.count(css(".panel")) == panels.size
  var width = 320
  while width < 1500 {
    tab.resize(width, 640)
    for panel in panels {
      // A panel's border and padding come to 18.6 px.
      outer = tab.bounding_box(css(".panel{panel}"))
      (left, right) = (outer.x + 18.5, outer.x + outer.width - 18.5)
      boxes = tab.bounding_boxes(css(".panel{panel} :is(div, p, span, label, input, button, svg)"))
      spills = boxes.count(box => box.x < left or box.x + box.width > right)
      expect (width, panel, spills) == (width, panel, 0)
    }

    width += width / 16
  }
}
