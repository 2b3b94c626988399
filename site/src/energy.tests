import test_tabs { wait }
import ./helpers { attribute, collect_at, joules, nudge_at, numbers_in, open_toy }

with test_tabs

test "the slope gives the toy's weight times its drop, and the two sides agree" {
  set_time_limit(120s)
  tab = open_toy()
  tab.click("Nudge")
  at_first = joules(tab)
  wait(6s)
  now = joules(tab)

  // The toy weighs 1.24 kg, and its hip starts 0.165 m above the line.
  meters = 0.165 - numbers_in(attribute(tab, "#ground", "transform"))[0] / 1000.0
  expect now.slope.is_near(1.24 * 9.81 * meters * 4.4.to_radians().sin(), 0.1)
  expect now.hand == at_first.hand == at_first.held and now.lost > 3.0
  expect now.held.is_near(at_first.held, 0.4)
  expect (now.hand + now.slope).is_near(now.held + now.lost, 0.11)

  width = numbers_in(attribute(tab, ".share-slope", "style").replace("%", " ").replace(":", " "))[0]
  expect width.is_near(100.0 * now.slope / (now.slope + now.hand), 1.0)
}

test "on a level ramp it only runs down, until a hand lifts its weights" {
  set_time_limit(120s)
  tab = open_toy()
  nudge_at(tab, 0)
  at_first = joules(tab)
  wait(5s)
  expect joules(tab).slope == 0.0 and joules(tab).held <= at_first.held
  tab.type("Left leg's weight", "100")
  tab.type("Right leg's weight", "100")
  wait(2s)

  // Two weights of 0.3 kg have each risen by 0.07 m.
  expect (joules(tab).hand - at_first.hand).is_near(0.41, 0.1)
}

test "all of the energy that a cast is set up with on fresh clay is the hand's" {
  set_time_limit(120s)
  tab = open_toy()
  collect_at(tab, 72, :scramble)
  expect joules(tab).slope > 5.0
  tab.click("Set up the scramble again")
  at_first = joules(tab)
  expect at_first.hand == at_first.held > 3.0 and at_first.slope == 0.0 and at_first.lost == 0.0
}

test "a cast that opens under way has had the slope's energy for the steps that it has taken" {
  set_time_limit(120s)
  tab = open_toy()
  collect_at(tab, 44, :waddle, within: 5s)
  expect joules(tab).slope > 5.0
  tab.click("Fast")
  tab.click("Set up the waddle again")
  at_first = joules(tab)

  // Its 1.24 kg have come six strides of 323 mm down a slope of 4.4°, and a waddle loses it all.
  expect at_first.hand == at_first.held > 3.0
  expect at_first.slope == at_first.lost == 1.8
  wait(1s)
  expect joules(tab).hand == at_first.hand and 1.0 < joules(tab).slope - at_first.slope < 2.5
}
