import random
import test_tabs { BrowserTab, becomes_true, css, wait }
import ./helpers {
  attribute, look_at, look_at_now, nudge_at, numbers_in, open_toy, print_count, set_skeleton,
  verdict, verdict_detail, wait_for_nosedive, wait_for_print,
}
import ./rules/helpers as rule_helpers { random_setup, walk_to }
import ./rules/session { Session }

with test_tabs

const notice = "It wouldn't have got there from this walk, so it starts again from the top."

const usual_note = "This skeleton's strides at each tilt, 60 steps after a nudge."
  + " Where there are none, a nudged toy doesn't get that far."

const blank_note = "After a nudge, this skeleton doesn't last 60 steps at any tilt."
  + " Try higher weights, or rounder feet."

fn note(tab: BrowserTab) -> Text { tab.texts(css(".shortcuts + .note"))[0] }

fn tilt_drawn(tab: BrowserTab) -> F64? { numbers_in(attribute(tab, "#tilt", "transform")).last() }

test "the map shows the stride that the toy takes, under the marker for its tilt" {
  tab = open_toy()
  wait(1s)
  top = numbers_in(tab.texts(css(".tilt-map text"))[0])[0]
  y = numbers_in(attribute(tab, "#tilt-44 circle", "cy"))[0]
  expect (top * (132.0 - y) / 116.0).is_near(323.0, 0.01)
  expect numbers_in(attribute(tab, ".marker", "d"))[0]
    == numbers_in(attribute(tab, "#tilt-44", "transform"))[0]
  expect tab.count(css("#tilt-71")) == 1 and tab.count(css("#tilt-80")) == 0
}

test "the map is redrawn for new legs, and offers no stale tilt meanwhile" {
  set_time_limit(120s)
  tab = open_toy()
  wait(1s)
  expect attribute(tab, "#tilt-44", "data-gait") == "waddle"
    and not tab.is_disabled("Tilt for a jig")
  tab.type("Left leg's weight", "260")
  expect tab.is_disabled("Tilt for a jig")
  wait(1s)
  expect attribute(tab, "#tilt-44", "data-gait") == "limp"
}

test "the tilt that's offered for a jig gives one" {
  tab = open_toy()
  wait(1s)
  tab.click("Fast")
  tab.click("Nudge")
  wait(2s)
  tab.click("Tilt for a jig")
  expect tab.value("Tilt") == "69"
  expect becomes_true(15s, () => verdict(tab) == "Jig")
  expect verdict_detail(tab) == "A dance that repeats every 4 steps."
}

test "a button eases the ramp and keeps the prints, when that gives its gait" {
  set_time_limit(120s)
  tab = open_toy()
  tab.click("Nudge")
  wait(12s)
  earlier = print_count(tab)
  tab.click("Tilt for a limp")
  expect tab.value("Tilt") == "64" and tilt_drawn(tab) == 4.4
  expect not tab.is_visible(notice) and print_count(tab) == earlier > 20
  expect becomes_true(2s, () => tilt_drawn(tab) == 6.4)
  wait_for_print(tab, print_count(tab) + 60)
  expect verdict(tab) == "Limp"
  expect verdict_detail(tab) == "A long step of 383 mm, then a short one of 353 mm."
}

test "a button that would topple the toy starts it again from the top, and says so" {
  set_time_limit(120s)
  tab = open_toy()
  tab.type("Left leg's weight", "220")
  wait(1s)
  tab.click("Tilt for a waddle")
  expect tab.value("Tilt") == "13"
  tab.click("Nudge")
  wait(12s)
  tab.click("Tilt for a limp")
  expect tab.is_visible(notice) and print_count(tab) == 0
  expect tilt_drawn(tab) == 4.6
  wait_for_print(tab, 60)
  expect verdict(tab) == "Limp"
  expect verdict_detail(tab) == "A long step of 330 mm, then a short one of 325 mm."
}

test "a paused toy counts as walking, and stays paused unless it's nudged" {
  set_time_limit(120s)
  tab = open_toy()
  tab.type("Left leg's weight", "220")
  nudge_at(tab, 13)
  wait(12s)
  tab.click("Pause")
  look_at(tab, 3)
  look_at_now(tab)
  tab.click("Tilt for a waddle")
  expect tab.is_visible("Resume") and not tab.is_visible(notice) and print_count(tab) > 20
  tab.click("Tilt for a limp")
  expect tab.is_visible("Pause") and tab.is_visible(notice) and print_count(tab) == 0
  wait_for_print(tab, 5)
  expect tab.count(css(".rhythm circle")) == 5
}

test "before any nudge, a button only sets the tilt" {
  tab = open_toy()
  wait(1s)
  tab.click("Tilt for a jig")
  wait(1s)
  expect tab.value("Tilt") == "69" and tilt_drawn(tab) == 6.9
  expect verdict(tab) == "Give it a nudge" and not tab.is_visible(notice)
}

test "the slider can still topple it, and a button then only sets the tilt" {
  set_time_limit(120s)
  tab = open_toy()
  tab.click("Nudge")
  tab.type("Tilt", "80")
  wait_for_nosedive(tab, within: 20s)
  count = print_count(tab)
  tab.click("Tilt for a limp")
  wait(1s)
  expect tilt_drawn(tab) == 6.4 and print_count(tab) == count > 0
  expect verdict(tab) == "Nosedive!" and not tab.is_visible(notice)
}

test "a skeleton that can't walk at all gets advice in place of a map" {
  tab = open_toy()
  set_skeleton(tab, 320, 320, 20, 360)
  wait(1s)
  expect note(tab) == blank_note
  expect tab.is_disabled("Tilt for a waddle")
}

test "a blank map speaks only of a nudge, since a toy that's eased there may walk on" {
  set_time_limit(120s)
  tab = open_toy()
  wait(1s)
  expect note(tab) == usual_note
  set_skeleton(tab, 320, 100, 30, 357)
  nudge_at(tab, 54)
  wait_for_print(tab, 30)
  tab.type("Tail's bead", "360")
  wait_for_print(tab, 100)
  expect not tab.is_disabled("Pause") and note(tab) == blank_note
}

test "whatever the skeleton, the blanks and the note say just what a nudge on the page does" {
  set_time_limit(5m)
  var dice = random.new(each(0..4))

  // Half of these are about as tail-heavy as a skeleton can be, and still walk.
  legs = each(random_setup(edit dice), Setup {
    left_weight: 320,
    right_weight: 100,
    foot_curve: 30,
    tail_weight: 360 - dice.below(6),
  })

  tab = open_toy()
  set_skeleton(tab, legs.left_weight, legs.right_weight, legs.foot_curve, legs.tail_weight)
  tab.type("Tilt", "{legs.slope}")
  wait(1s)
  var does_any_last = false
  for slope in 0..=Knob.slope.most {
    var session = Session.nudged(Setup { ..legs, slope })
    walk_to(edit session, 60)
    expect (tab.count(css("#tilt-{slope}")) == 1) == session.is_walking()
    if session.is_walking() { does_any_last = true }
  }

  expect note(tab) == if does_any_last { usual_note } else { blank_note }
}
