import test_tabs { becomes_true, css, wait }
import ../helpers { attribute, nudge_at, numbers_in, open_toy, verdict }

with test_tabs

test "the standing foot is drawn on the clay, rolling in the newest print" {
  tab = open_toy()
  tab.click("Nudge")
  for _ in 0..4 {
    wait(700ms)
    print = numbers_in(attribute(tab, ".stage .print:last-child", "transform"))
    leg = if print[1] > 0.0 { ".leg.right" } else { ".leg.left" }
    lean = numbers_in(attribute(tab, leg, "transform"))[2].to_radians()
    hip_x = -numbers_in(attribute(tab, "#ground", "transform"))[0]
    hip_height = -numbers_in(attribute(tab, "#hip", "transform"))[1]

    // The sole's radius is 100 mm, and its center is 300 mm down the leg.
    expect numbers_in(attribute(tab, "{leg} .foot", "transform")) == [0.0, 400.0]
    expect hip_height.is_near(100.0 + 300.0 * lean.cos(), 0.01)
    expect hip_x.is_near(print[0] + 100.0 * lean + 300.0 * lean.sin(), 0.01)
  }
}

test "a tail-heavy toy on a level ramp falls back on its tail, and looks dazed" {
  set_time_limit(120s)
  tab = open_toy()
  tab.type("Tail's bead", "360")
  nudge_at(tab, 0)
  expect tab.count(css(".dazed")) == 0
  expect becomes_true(20s, () => tab.count(css(".dazed")) == 1)
  expect verdict(tab) == "Sat on its tail!"
  expect numbers_in(attribute(tab, "#body", "transform"))[0] < -10.0
}
