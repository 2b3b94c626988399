import json
import test_tabs { BrowserTab, becomes_true, css, wait }
import ./helpers {
  attribute, numbers_in, open_toy, print_count, strides_shown, verdict, wait_for_print,
}
import ./rules/cast { Stride }
import ./rules/nudge
import ./rules/setup { Setup }

with test_tabs

fn tally(tab: BrowserTab) -> Text { tab.texts(css(".cabinet header p"))[0].cut('.').0 }

test "a lasting limp is cast once, outlives a reload, and can be set up again" {
  set_time_limit(120s)
  tab = open_toy()
  expect tally(tab) == "0 of 5 found"
  tab.type("Left leg's weight", "260")
  tab.click("Fast")
  tab.click("Nudge")
  expect becomes_true(10s, () => tally(tab) == "1 of 5 found")
  wait(1s)
  expect tab.count(css(".toast")) == 1

  tab.reload()
  expect tally(tab) == "1 of 5 found" and tab.value("Left leg's weight") == "170"
  expect tab.texts(css("#shelf-limp p")) == ["Strides of 313 to 332 mm at 4.4°."]
  expect tab.count(css("#shelf-limp path")) == 8
  score = numbers_in(attribute(tab, "#shelf-limp polyline", "points"))
  expect (score[15] - score[13]).abs().is_near(1.7 * 18.0, 2.0)
  tab.click("Set up the limp again")
  expect tab.value("Left leg's weight") == "260"
  expect becomes_true(15s, () => verdict(tab) == "Limp")
}

fn saved_strides(tab: BrowserTab, gait: Gait) -> List<Stride> {
  text = tab.stored(:local, "casts") else panic("nothing is saved")
  cast = json.decode<List<Cast>>(text).first_where(cast => cast.gait == gait)
    else panic("that gait isn't saved")
  cast.strides
}

test "a jig that was found by tilting is walked again, even after a reload" {
  set_time_limit(120s)
  tab = open_toy()
  tab.type("Left leg's weight", "260")
  tab.click("Nudge")
  wait(12s)
  tab.type("Tilt", "59")
  expect becomes_true(60s, () => tab.is_visible("Set up the jig again"))
  cast = saved_strides(tab, :jig)

  tab.reload()
  tab.click("Set up the jig again")
  expect tab.value("Left leg's weight") == "260" and tab.value("Tilt") == "59"
  expect print_count(tab) == 0
  wait_for_print(tab, 10)
  laid = strides_shown(tab)
  expect laid.size == 10 and cast.size == 8
  expect any first in 0..=2 {
    every i in 0..8 { laid[first + i].is_near(F64(cast[i]), 3.0) }
  }

  // Ten prints are too few to name a jig from, so the caption has to wait for more.
  expect verdict(tab) == "Finding its feet"
  expect becomes_true(10s, () => verdict(tab) == "Jig")
}

test "a cast that was saved with no start still opens, and is set up by a nudge" {
  set_time_limit(120s)
  tab = open_toy()
  tab.store(
    :local,
    "casts",
    `[{"gait":"limp","setup":{"slope":44,"left_weight":260},"strides":[331,313,331,313,331,313,331,313]}]`,
  )
  tab.reload()
  expect tally(tab) == "1 of 5 found"
  tab.click("Set up the limp again")
  expect tab.value("Left leg's weight") == "260" and tab.value("Tilt") == "44"
  wait_for_print(tab, 3)
  var nudged = nudge.nudged(Setup { left_weight: 260 })
  for stride in strides_shown(tab) {
    expect nudged.take_step() and F64(nudged.trackway.prints.last()?.stride else 0) == stride
  }

  expect becomes_true(15s, () => verdict(tab) == "Limp")
}

test "a waddle isn't cast until the hand has left it alone" {
  set_time_limit(120s)
  tab = open_toy()
  tab.click("Fast")
  tab.click("Nudge")
  wait(2s)

  // One notch is too little to upset the strides.
  tab.type("Tail's bead", "241")
  wait(2s)
  expect verdict(tab) == "Waddle" and tally(tab) == "0 of 5 found"
  wait(1s)
  expect tally(tab) == "1 of 5 found"
}

test "a saved cast with an impossible setup is left out" {
  tab = open_toy()
  tab.store(:local, "casts", `[{"gait":"jig","setup":{"slope":68},"strides":[300]}]`)
  expect tally(tab) == "1 of 5 found"
  tab.store(:local, "casts", `[{"gait":"jig","setup":{"slope":900},"strides":[300]}]`)
  tab.reload()
  expect tally(tab) == "0 of 5 found"
}

test "a saved cast with an impossible start is left out" {
  tab = open_toy()
  for (rate, found) in [("2.0", "1 of 5 found"), ("1e300", "0 of 5 found")] {
    start = `{"motion":{"rates":{"stance":` + rate + `}},"at":0}`
    tab.store(:local, "casts", `[{"gait":"jig","setup":{},"strides":[300],"start":` + start + "}]")
    tab.reload()
    expect tally(tab) == found
  }
}

test "with no room to save, it walks on and doesn't announce a cast at every step" {
  tab = open_toy()
  tab.set_storage_full(true)
  tab.click("Fast")
  tab.click("Nudge")
  wait(6s)
  expect verdict(tab) == "Waddle" and tab.count(css(".toast")) == 1
}

test "two tabs that find gaits at the same time keep one cast of each" {
  set_time_limit(120s)
  tabs = [open_toy(), open_toy()]
  tabs[1].type("Tilt", each("0", "44"))
  for tab in tabs {
    tab.click("Fast")
    tab.click("Nudge")
  }

  wait(5s)
  count = if tabs[1].value("Tilt") == "0" { 2 } else { 1 }
  for tab in tabs { expect tally(tab) == "{count} of 5 found" }
  expect tabs.sum(tab => tab.count(css(".toast"))) == count
}
