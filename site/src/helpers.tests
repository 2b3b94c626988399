import test_tabs { BrowserTab, becomes_true, css, open_tab }

// A walk is the same at any frame rate, so the tests use a low one.
pub fn open_toy() -> BrowserTab {
  tab = open_tab("/")
  tab.set_frame_rate(10)
  tab
}

pub fn verdict(tab: BrowserTab) -> Text { tab.texts(css(".verdict h2"))[0] }
pub fn verdict_detail(tab: BrowserTab) -> Text { tab.texts(css(".verdict p"))[0] }

pub fn print_count(tab: BrowserTab) -> Int {
  tab.texts(css(".tally"))[0].cut(' ').0.replace(",", "").to_int()
    else panic("the tally has no count")
}

// At the normal speed, a frame is too short for two prints.
pub fn wait_for_print(tab: BrowserTab, number: Int) {
  expect becomes_true(60s, () => print_count(tab) >= number) and print_count(tab) == number
}

pub fn strides_shown(tab: BrowserTab) -> List<F64> {
  tab.texts(css(".slab text")).flat_map(text => numbers_in(text))
}

pub fn attribute(tab: BrowserTab, selector: Str, name: Str) -> Text {
  tab.attribute(css(selector), name) else panic("the attribute is missing")
}

// Every number in a piece of text, such as a transform.
pub fn numbers_in(text: Str) -> List<F64> {
  spaced = text.replace("(", " ").replace(")", " ").replace(",", " ")
  spaced.words().list().filter_map(word => word.to_float())
}

pub fn look_at(tab: BrowserTab, print: Int) { tab.type("Look back", "{print}") }
pub fn look_at_now(tab: BrowserTab) { look_at(tab, print_count(tab) + 1) }

// Nudges it at this tilt, in tenths of a degree, and waits for the nosedive.
pub fn topple(tab: BrowserTab, tilt: Int) {
  tab.type("Tilt", "{tilt}")
  tab.press("n")
  wait_for_nosedive(tab)
}

pub fn wait_for_nosedive(tab: BrowserTab) {
  expect becomes_true(60s, () => verdict(tab) == "Nosedive!")
}

pub fn go_back_to(tab: BrowserTab, print: Int) {
  look_at(tab, print)
  tab.click("Go back to here")
}

// Each stride up to this print, worked out from where the slab has the prints as it's wound back.
pub fn strides_up_to(tab: BrowserTab, last: Int) -> List<F64> {
  var strides = List<F64>(), behind = 0.0
  for number in 1..=last {
    if tab.count(css("#print-{number}")) == 0 { look_at(tab, min(number + 8, last)) }
    at = numbers_in(attribute(tab, "#print-{number}", "transform"))[0]
    strides.push(at - behind)
    behind = at
  }

  strides
}
