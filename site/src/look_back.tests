import test_tabs { BrowserTab, css, wait }
import ./helpers {
  Joules, attribute, casts_found, collect_at, go_back_to, joules, look_at, look_at_now, nudge_at,
  numbers_in, open_toy, print_count, print_position, print_tally, strides_shown, strides_up_to,
  topple, verdict, verdict_detail, wait_for_nosedive, wait_for_print,
}

with test_tabs

const sliders = [
  "Left leg's weight", "Right leg's weight", "Curve of the feet", "Tail's bead", "Tilt",
]

// Where the ramp and each part of the toy are drawn.
fn pose(tab: BrowserTab) -> List<Text> {
  ["#tilt", "#ground", "#hip", "#body", ".leg.left", ".leg.right", ".left .weight", ".bead"].map(
    part => attribute(tab, part, "transform")
  )
}

test "after a fall, a print shows the toy and its energy as they were, and Now is the fall again" {
  set_time_limit(120s)
  tab = open_toy()
  topple(tab, 73)
  (fallen, screen) = (pose(tab), tab.screen())
  look_at(tab, 15)
  expect (verdict(tab), verdict_detail(tab)) == ("Scramble before the tumble", "Print 15 of 22.")
  expect tab.attribute("Look back", "aria-valuetext") == "Print 15 of 22"
  expect joules(tab) == Joules { hand: 3.7, slope: 8.9, held: 3.7, lost: 8.9 }
  expect numbers_in(attribute(tab, "#body", "transform"))[0].abs() < 1.0
  expect tab.count(css(".dent")) == 0 and tab.count(css(".dazed")) == 0
  expect attribute(tab, ".stage .print:last-child", "transform")
    .starts_with("translate({print_position(tab, 15).to_fixed(0)} ")
  expect print_tally(tab) == "22 prints over 8.4 m"
  for key in ["f", "p"] { tab.press(key) }
  expect verdict_detail(tab) == "Print 15 of 22."
  look_at(tab, 10)
  expect verdict(tab) == "Finding its feet"
  look_at(tab, 22)
  expect verdict_detail(tab) == "Print 22 of 22."

  look_at_now(tab)
  expect verdict(tab) == "Nosedive!"
  expect joules(tab) == Joules { hand: 3.7, slope: 13.8, held: 1.4, lost: 16.0 }
  expect tab.attribute("Look back", "aria-valuetext") == "Now"
  expect tab.count(css(".dent")) == 1 and pose(tab) == fallen and tab.screen() == screen
}

test "looking pauses the toy, Now is where it was, and Resume walks on from there" {
  set_time_limit(120s)
  tab = open_toy()
  tab.click("Nudge")
  wait_for_print(tab, 12)
  (left_at, tally) = (pose(tab), print_tally(tab))
  look_at(tab, 5)
  wait(5s)
  expect print_tally(tab) == tally and pose(tab) != left_at
  look_at_now(tab)
  wait(1s)
  expect pose(tab) == left_at and tab.is_visible("Resume")
  look_at(tab, 5)
  tab.click("Resume")
  expect pose(tab) == left_at and verdict(tab) == "Waddle" and print_count(tab) == 12
  wait_for_print(tab, 13)
  expect tab.value("Look back") == "14"
}

test "the first print can be looked at as soon as it lands" {
  tab = open_toy()
  tab.click("Nudge")
  expect tab.is_disabled("Look back")
  wait_for_print(tab, 1)
  expect tab.value("Look back") == "2" and tab.attribute("Look back", "max") == "2"
  look_at(tab, 1)
  expect (verdict(tab), verdict_detail(tab)) == ("Finding its feet", "Print 1 of 1.")
}

test "the sliders and the map are for the print, and nothing can touch the toy meanwhile" {
  set_time_limit(120s)
  tab = open_toy()
  tab.click("Nudge")
  wait_for_print(tab, 8)
  tab.type("Left leg's weight", "260")
  tab.type("Tilt", "45")
  wait_for_print(tab, 14)
  tab.click("Pause")
  (left_at, screen) = (pose(tab), tab.screen())
  expect attribute(tab, "#tilt-44", "data-gait") == "limp"

  look_at(tab, 9)
  expect tab.value("Left leg's weight") == "260" and tab.count(css(".stage .target")) == 1
  look_at(tab, 8)
  wait(1s)
  expect tab.value("Left leg's weight") == "170" and tab.value("Tilt") == "44"
  expect tab.count(css(".stage .target")) == 0
    and attribute(tab, "#tilt-44", "data-gait") == "waddle"
  for slider in sliders { expect tab.is_disabled(slider) }
  for button in ["Reset all", "Flick the tail", "Tilt for a waddle", "Tilt for a jig"] {
    expect tab.is_disabled(button)
  }

  for key in ["f", "shift+f", "d", "shift+d"] { tab.press(key) }
  wait(1s)
  expect verdict_detail(tab) == "Print 8 of 14."
  look_at_now(tab)
  wait(1s)
  expect pose(tab) == left_at and tab.screen() == screen
}

test "a nudge or a cast that's set up while looking begins a new story" {
  set_time_limit(120s)
  tab = open_toy()
  collect_at(tab, 44, :waddle, within: 10s)
  tab.click("Fast")
  tab.type("Tilt", "50")
  look_at(tab, 3)
  (button, tilt, opening) =
    each(("Nudge from the top", "50", 0), ("Set up the waddle again", "44", 6))
  tab.click(button)
  expect print_count(tab) == opening and tab.value("Tilt") == tilt and not tab.is_disabled("Tilt")
  wait(1s)
  expect print_count(tab) > opening + 3 and tab.attribute("Look back", "aria-valuetext") == "Now"
}

test "after a fall it can be taken back, to fall the same way, or to be saved by a tilt" {
  set_time_limit(120s)
  tab = open_toy()
  topple(tab, 73)
  expect tab.is_disabled("Go back to here")
  go_back_to(tab, 15)
  expect print_tally(tab) == "15 prints over 5.8 m" and verdict(tab) == "Finding its feet"
  expect joules(tab) == Joules { hand: 3.7, slope: 8.9, held: 3.7, lost: 8.9 }
  expect tab.count(css(".dent")) == 0
  expect tab.is_focused("Look back") and tab.is_disabled("Go back to here")
  wait(1s)
  expect print_count(tab) == 15
  tab.click("Resume")
  wait_for_nosedive(tab)
  expect verdict_detail(tab).starts_with("After 22 steps,")
  expect strides_up_to(tab, 22)[15..] == [411.0, 364.0, 412.0, 335.0, 395.0, 427.0, 247.0]

  go_back_to(tab, 18)
  tab.press("f")
  wait_for_nosedive(tab)
  expect verdict_detail(tab).starts_with("After 51 steps,")

  go_back_to(tab, 10)
  tab.type("Tilt", "64")
  tab.click("Resume")
  wait_for_print(tab, 60)
  expect verdict_detail(tab) == "A long step of 383 mm, then a short one of 353 mm."
  expect strides_up_to(tab, 10)
    == [407.0, 382.0, 393.0, 374.0, 405.0, 348.0, 410.0, 372.0, 407.0, 343.0]
}

test "a knob that was on its way carries on, and one that was turned later is forgotten" {
  set_time_limit(120s)
  tab = open_toy()
  tab.click("Nudge")
  wait_for_print(tab, 25)
  go_back_to(tab, 20)
  tab.type("Tilt", "64")
  tab.click("Resume")
  wait_for_print(tab, 60)
  strides = strides_up_to(tab, 60)

  go_back_to(tab, 21)
  expect tab.value("Tilt") == "64"
  expect [5.1, 5.2].has(numbers_in(attribute(tab, "#tilt", "transform"))[2])
  tab.click("Resume")
  wait_for_print(tab, 60)
  expect strides_up_to(tab, 60) == strides

  go_back_to(tab, 20)
  expect tab.value("Tilt") == "44"
  tab.click("Resume")
  wait_for_print(tab, 30)
  expect verdict_detail(tab) == "Steady steps of 323 mm."
}

test "going back isn't a touch, so a scramble is still a scramble" {
  set_time_limit(120s)
  tab = open_toy()
  nudge_at(tab, 71)
  wait_for_print(tab, 40)
  tab.click("Pause")
  go_back_to(tab, 30)
  expect verdict(tab) == "Scramble"
  tab.click("Resume")
  for number in 31..=40 {
    wait_for_print(tab, number)
    expect verdict(tab) == "Scramble"
  }
}

test "going back keeps the casts and the speed, and works in a walk that began from a cast" {
  set_time_limit(120s)
  tab = open_toy()
  collect_at(tab, 44, :waddle, within: 10s)
  tab.click("Fast")
  go_back_to(tab, 3)
  expect casts_found(tab) == "1 of 5 found" and verdict(tab) == "Finding its feet"
  expect tab.attribute("Fast", "aria-pressed") == "true"

  tab.click("Normal")
  tab.click("Set up the waddle again")
  wait_for_print(tab, 12)
  strides = strides_shown(tab)
  go_back_to(tab, 5)
  tab.click("Resume")
  wait_for_print(tab, 12)
  expect strides_shown(tab) == strides and strides.size == 12

  tab.reload()
  expect print_count(tab) == 0 and casts_found(tab) == "1 of 5 found"
}

test "the steps since the last touch count toward a cast as they did then" {
  set_time_limit(120s)
  tab = open_toy()
  tab.click("Nudge")
  wait_for_print(tab, 5)
  tab.type("Tail's bead", "241")
  wait_for_print(tab, 18)
  tab.press("f")
  wait_for_print(tab, 19)
  go_back_to(tab, 17)
  tab.click("Resume")
  wait_for_print(tab, 20)
  expect casts_found(tab) == "0 of 5 found"
  wait_for_print(tab, 21)
  expect casts_found(tab) == "1 of 5 found"
}
