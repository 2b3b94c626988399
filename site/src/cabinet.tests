import json
import random
import test_tabs { BrowserTab, becomes_true, css, role, wait }
import ./helpers {
  attribute, casts_found, collect_at, go_back_to, look_at, nudge_at, numbers_in, open_toy,
  print_count, stretch_labels, strides_shown, strides_up_to, topple, verdict, verdict_detail,
  wait_for_cast, wait_for_nosedive, wait_for_print,
}
import ./rules/cast { Stride }
import ./rules/helpers as rule_helpers { cast_from, first_cast, walk_to }
import ./rules/nudge
import ./rules/session { Session }
import ./rules/setup { Setup }

with test_tabs

fn shelf(tab: BrowserTab, gait: Gait) -> Text { tab.texts(css("#shelf-{gait.name} p")).join("\n") }

// Watches up to this print, which has to be the one that gives the cast.
fn expect_cast_at(tab: BrowserTab, gait: Gait, print: Int) {
  wait_for_print(tab, print - 1)
  expect not tab.is_visible("Set up the {gait.name} again")
  wait_for_print(tab, print)
  expect tab.is_visible("Set up the {gait.name} again")
}

test "the first waddle is cast at print 17, with a notice" {
  set_time_limit(120s)
  tab = open_toy()
  tab.click("Nudge")
  wait_for_print(tab, 16)
  expect shelf(tab, :waddle) == "Nudge it, and keep your hands off."
  wait_for_print(tab, 17)
  expect shelf(tab, :waddle) == "Strides of 323 mm at 4.4°."
  expect tab.is_visible("A cast of this waddle is in your cabinet.")
}

test "a second limp doesn't replace the first" {
  set_time_limit(120s)
  tab = open_toy()
  nudge_at(tab, 64)
  expect_cast_at(tab, :limp, 22)
  first = "Strides of 353 to 383 mm at 6.4°."
  expect shelf(tab, :limp) == first and tab.count(css(".toast")) == 1
  tab.click("Pause")
  expect becomes_true(20s, () => tab.count(css(".toast")) == 0)

  tab.type("Left leg's weight", "260")
  nudge_at(tab, 44)
  for print in 1..=40 {
    wait_for_print(tab, print)
    expect shelf(tab, :limp) == first and tab.count(css(".toast")) == 0
  }

  expect verdict_detail(tab) == "A long step of 331 mm, then a short one of 313 mm."
  tab.click("Set up the limp again")
  expect tab.value("Left leg's weight") == "170" and tab.value("Tilt") == "64"
}

test "a lasting limp is cast once, outlives a reload, and can be set up again" {
  set_time_limit(120s)
  tab = open_toy()
  expect casts_found(tab) == "0 of 5 found"
  tab.type("Left leg's weight", "260")
  tab.click("Fast")
  tab.click("Nudge")
  expect becomes_true(10s, () => casts_found(tab) == "1 of 5 found")
  wait(1s)
  expect tab.count(css(".toast")) == 1

  tab.reload()
  expect casts_found(tab) == "1 of 5 found" and tab.value("Left leg's weight") == "170"
  expect shelf(tab, :limp) == "Strides of 313 to 332 mm at 4.4°."
  expect tab.count(css("#shelf-limp path")) == 8
  score = numbers_in(attribute(tab, "#shelf-limp polyline", "points"))
  expect (score[15] - score[13]).abs().is_near(1.7 * 18.0, 2.0)
  tab.click("Set up the limp again")
  expect tab.value("Left leg's weight") == "260" and verdict(tab) == "Limp"
}

fn saved_strides(tab: BrowserTab, gait: Gait) -> List<Stride> {
  text = tab.stored(:local, "casts") else panic("nothing is saved")
  cast = json.decode<List<Cast>>(text).first_where(cast => cast.gait == gait)
    else panic("that gait isn't saved")
  cast.strides
}

test "a jig that was found by tilting is walked again, even after a reload" {
  set_time_limit(120s)
  tab = open_toy()
  tab.type("Left leg's weight", "260")
  tab.click("Nudge")
  wait(12s)
  tab.type("Tilt", "59")
  wait_for_cast(tab, :jig, 60s)
  cast = saved_strides(tab, :jig)

  tab.reload()
  tab.click("Set up the jig again")
  expect tab.value("Left leg's weight") == "260" and tab.value("Tilt") == "59"
  expect verdict(tab) == "Jig"
  laid = strides_up_to(tab, 10)
  expect laid.size == 10 and cast.size == 8
  expect any first in 0..=2 {
    every i in 0..8 { laid[first + i].is_near(F64(cast[i]), 3.0) }
  }
}

fn caption(tab: BrowserTab) -> List<Text> {
  [verdict(tab), verdict_detail(tab), attribute(tab, ".verdict", "data-gait")]
}

fn expect_name_up_to(tab: BrowserTab, name: Str, last: Int) {
  for number in print_count(tab)..=last {
    wait_for_print(tab, number)
    expect verdict(tab) == name
  }
}

test "a waddle that's set up again is named at once, but a nudge still has to find its feet" {
  set_time_limit(120s)
  tab = open_toy()
  collect_at(tab, 44, :waddle)
  tab.click("Pause")
  tab.click("Set up the waddle again")
  expect caption(tab) == ["Waddle", "Steady steps of 323 mm.", "waddle"]
  expect_name_up_to(tab, "Waddle", 40)

  tab.click("Nudge from the top")
  expect print_count(tab) == 0
  expect_name_up_to(tab, "Finding its feet", 9)
  wait_for_print(tab, 10)
  expect verdict(tab) == "Waddle"
}

test "a limp that's set up again is named at once, and limps on after going back" {
  set_time_limit(120s)
  tab = open_toy()
  collect_at(tab, 64, :limp)
  tab.click("Set up the limp again")
  limp: List<Text> = ["Limp", "A long step of 383 mm, then a short one of 353 mm.", "limp"]
  expect caption(tab) == limp
  wait_for_print(tab, 30)
  strides = strides_up_to(tab, 30)
  expect strides[..10] == List.filled_by(10, i => if i % 2 == 0 { 383.0 } else { 353.0 })

  go_back_to(tab, 21)
  tab.click("Resume")
  expect_name_up_to(tab, "Limp", 30)
  expect caption(tab) == limp and strides_up_to(tab, 30) == strides
}

test "a jig that's set up again after a reload is named at once" {
  set_time_limit(120s)
  tab = open_toy()
  collect_at(tab, 69, :jig)
  tab.reload()
  tab.click("Set up the jig again")
  expect caption(tab) == ["Jig", "A dance that repeats every 8 steps.", "jig"]
  expect print_count(tab) == 20
  expect_name_up_to(tab, "Jig", 60)
  expect strides_up_to(tab, 10)
    == [347.0, 400.0, 363.0, 397.0, 349.0, 400.0, 358.0, 399.0, 347.0, 400.0]
}

test "a limp that's set up while looking back at a fall walks at once, at the chosen speed" {
  set_time_limit(120s)
  tab = open_toy()
  collect_at(tab, 64, :limp)
  topple(tab, 73)
  tab.click("Slow")
  look_at(tab, 15)
  tab.click("Set up the limp again")
  expect verdict(tab) == "Limp" and tab.value("Tilt") == "64" and tab.count(css(".dent")) == 0
  expect tab.attribute("Look back", "aria-valuetext") == "Now"
  expect tab.attribute("Slow", "aria-pressed") == "true" and not tab.is_disabled("Pause")

  // A step takes about half a second, and so two on Slow.
  expect print_count(tab) == 8
  wait(5s)
  expect print_count(tab) == 10
}

test "a scramble that's set up again opens on fresh clay, and meets its end" {
  set_time_limit(120s)
  tab = open_toy()
  collect_at(tab, 72, :scramble)
  tab.click("Set up the scramble again")
  expect print_count(tab) == 0
  expect_name_up_to(tab, "Finding its feet", 23)
  wait_for_print(tab, 24)
  expect verdict(tab) == "Scramble"
  wait_for_nosedive(tab)
  expect verdict_detail(tab).starts_with("After 27 steps,")
}

test "a shuffle that's set up again opens on fresh clay, and is named at its first print" {
  set_time_limit(120s)
  tab = open_toy()
  nudge_at(tab, 0)
  expect_cast_at(tab, :shuffle, 22)
  expect shelf(tab, :shuffle) == "Strides of 53 to 63 mm at 0.0°."
  tab.click("Set up the shuffle again")
  expect print_count(tab) == 0 and verdict(tab) == "Finding its feet"
  wait_for_print(tab, 1)
  expect verdict(tab) == "Shuffle"
  wait_for_print(tab, 10)
  expect strides_up_to(tab, 10) == [63.0, 61.0, 59.0, 58.0, 56.0, 55.0, 54.0, 53.0, 51.0, 50.0]
}

test "a jig that's set up again may keep its name for only the print that it opens at" {
  set_time_limit(120s)
  tab = open_toy()
  tab.type("Left leg's weight", "200")
  nudge_at(tab, 69)
  expect_cast_at(tab, :jig, 53)
  tab.click("Set up the jig again")
  expect print_count(tab) == 12
  expect caption(tab) == ["Jig", "A dance that repeats every 4 steps.", "jig"]
  wait_for_print(tab, 30)
  expect stretch_labels(tab) == [
    "Finding its feet, prints 1 to 11",
    "Jig, print 12",
    "Finding its feet, prints 13 to 23",
    "Scramble, prints 24 to 30",
  ]
}

test "a cast that opens under way takes a flick and a knob, and goes back to before it opened" {
  set_time_limit(120s)
  tab = open_toy()
  collect_at(tab, 44, :waddle)
  tab.click("Set up the waddle again")
  expect tab.count(css(".notch")) == 0
  tab.press("f")
  wait_for_print(tab, 7)
  tab.type("Tilt", "45")
  wait_for_print(tab, 8)
  expect tab.count(css(".notch")) == 2
  for step in [7, 8] { expect tab.is_visible(role(:img, "Touched in step {step}")) }

  go_back_to(tab, 2)
  expect verdict(tab) == "Finding its feet" and tab.value("Tilt") == "44"
  tab.click("Resume")
  wait_for_print(tab, 6)
  expect caption(tab) == ["Waddle", "Steady steps of 323 mm.", "waddle"]
}

test "the prints that are skipped give the cast that they would have given if watched" {
  set_time_limit(120s)

  // Set up again, this jig passes for a limp from print 11 to print 18, and opens at print 19.
  jig = first_cast(Setup { slope: 74, foot_curve: 126 }, :jig)
  var watched = Session.at_start_of(jig)
  walk_to(edit watched, 18)
  limp = cast_from(watched.walk) else panic("the watched walk gives no cast")

  tab = open_toy()
  tab.store(:local, "casts", json.encode([jig]))
  tab.click("Set up the jig again")
  expect verdict(tab) == "Jig" and print_count(tab) == 19 and casts_found(tab) == "2 of 5 found"
  tab.click("Set up the jig again")
  expect tab.stored(:local, "casts") == json.encode([jig, limp]) and limp.gait == :limp
  expect tab.count(css(".toast")) == 1
}

test "a jig that has broken up by its twentieth print isn't called one" {
  set_time_limit(120s)
  tab = open_toy()
  tab.store(:local, "casts", json.encode([
    first_cast(Setup { slope: 67, right_weight: 192 }, :jig),
  ]))
  tab.click("Set up the jig again")
  expect print_count(tab) == 0
  expect_name_up_to(tab, "Finding its feet", 20)
}

test "a cast that was saved with no start still opens, and is set up by a nudge" {
  set_time_limit(120s)
  tab = open_toy()
  tab.store(
    :local,
    "casts",
    `[{"gait":"limp","setup":{"slope":44,"left_weight":260},"strides":[331,313,331,313,331,313,331,313]}]`,
  )
  tab.reload()
  expect casts_found(tab) == "1 of 5 found"
  tab.click("Set up the limp again")
  expect tab.value("Left leg's weight") == "260" and tab.value("Tilt") == "44"
  wait_for_print(tab, 3)
  var nudged = nudge.nudged(Setup { left_weight: 260 })
  for stride in strides_shown(tab) {
    expect nudged.take_step() and F64(nudged.trackway.prints.last()?.stride else 0) == stride
  }

  expect becomes_true(15s, () => verdict(tab) == "Limp")
}

test "a waddle isn't cast until the hand has left it alone" {
  set_time_limit(120s)
  tab = open_toy()
  tab.click("Fast")
  tab.click("Nudge")
  wait(2s)

  // One millimeter is too little to upset the strides.
  tab.type("Tail's bead", "241")
  wait(2s)
  expect verdict(tab) == "Waddle" and casts_found(tab) == "0 of 5 found"
  wait(1s)
  expect casts_found(tab) == "1 of 5 found"
}

test "a saved cast with an impossible setup is left out" {
  tab = open_toy()
  tab.store(:local, "casts", `[{"gait":"jig","setup":{"slope":68},"strides":[300]}]`)
  expect casts_found(tab) == "1 of 5 found"
  tab.store(:local, "casts", `[{"gait":"jig","setup":{"slope":900},"strides":[300]}]`)
  tab.reload()
  expect casts_found(tab) == "0 of 5 found"
}

test "a saved cast with an impossible start is left out" {
  tab = open_toy()
  for (rate, found) in [("2.0", "1 of 5 found"), ("1e300", "0 of 5 found")] {
    start = `{"motion":{"rates":{"stance":` + rate + `}},"at":0}`
    tab.store(:local, "casts", `[{"gait":"jig","setup":{},"strides":[300],"start":` + start + "}]")
    tab.reload()
    expect casts_found(tab) == found
  }
}

test "with no room to save, it walks on and doesn't announce a cast at every step" {
  tab = open_toy()
  tab.set_storage_full(true)
  tab.click("Fast")
  tab.click("Nudge")
  wait(6s)
  expect verdict(tab) == "Waddle" and tab.count(css(".toast")) == 1
}

test "two tabs that find gaits at the same time keep one cast of each" {
  set_time_limit(120s)
  tabs = [open_toy(), open_toy()]
  tabs[1].type("Tilt", each("0", "44"))
  for tab in tabs {
    tab.click("Fast")
    tab.click("Nudge")
  }

  wait(5s)
  count = if tabs[1].value("Tilt") == "0" { 2 } else { 1 }
  for tab in tabs { expect casts_found(tab) == "{count} of 5 found" }
  expect tabs.sum(tab => tab.count(css(".toast"))) == count
}

test "a scramble that only just lasts is cast at any frame rate, and going back adds nothing" {
  set_time_limit(120s)
  tab = open_toy()
  tab.set_frame_rate(each(5, 60))
  tab.type("Right leg's weight", "260")
  tab.type("Tilt", "57")
  tab.click("Fast")
  tab.click("Nudge")
  expect becomes_true(20s, () => print_count(tab) >= 45)
  tab.click("Pause")
  expect tab.is_visible(role(:button, "Scramble, prints 24 to 31"))
    and casts_found(tab) == "2 of 5 found"
  expect saved_strides(tab, :scramble) == [330, 372, 338, 372, 330, 372, 337, 373]
  expect saved_strides(tab, :jig) == [372, 337, 373, 330, 372, 337, 373, 330]

  expect becomes_true(20s, () => tab.count(css(".toast")) == 0)
  saved = tab.stored(:local, "casts")
  go_back_to(tab, 31)
  wait(1s)
  expect tab.stored(:local, "casts") == saved and tab.count(css(".toast")) == 0
}

// The first cast of each gait in a nudge's first prints, found by stopping at every one of them.
fn casts_due(setup: Setup, prints: Int) -> List<Cast> {
  var walk = nudge.nudged(setup), due = List<Cast>()
  while walk.trackway.prints.size < prints and walk.take_step() {
    found = cast_from(walk) else continue
    if due.all(cast => cast.gait != found.gait) { due.push(found) }
  }

  due
}

test "whatever the walk, the speed and the frames, the cabinet has just the casts that were due" {
  set_time_limit(120s)
  var dice = random.new(each(0..8))
  setup = Setup { slope: 50 + dice.below(20), right_weight: 170 + dice.below(100) }
  tab = open_toy()
  tab.type("Tilt", "{setup.slope}")
  tab.type("Right leg's weight", "{setup.right_weight}")
  tab.click("Nudge")
  for _ in 0..8 {
    tab.click(if dice.below(4) == 0 { "Normal" } else { "Fast" })
    tab.set_frame_rate(3 + dice.below(5))
    wait(1500ms)
    expect (tab.stored(:local, "casts") else "[]")
      == json.encode(casts_due(setup, print_count(tab)))
  }
}

test "looking back and going back add nothing, even to a cabinet that another tab has emptied" {
  set_time_limit(120s)
  tab = open_toy()
  collect_at(tab, 44, :waddle)
  wait(3s)
  tab.click("Pause")
  tab.store(:local, "casts", "[]")
  for print in reverse 15..=print_count(tab) {
    go_back_to(tab, print)
    expect casts_found(tab) == "0 of 5 found"
  }

  tab.click("Resume")
  expect becomes_true(3s, () => casts_found(tab) == "1 of 5 found")
}
