import test_tabs { BrowserTab, becomes_true, css, open_blank_tab, open_tab }
import ./rules/gait { Gait }

// A walk is the same at any frame rate, so the tests use a low one.
pub fn open_toy() -> BrowserTab {
  tab = open_tab("/")
  tab.set_frame_rate(10)
  tab
}

pub fn verdict(tab: BrowserTab) -> Text { tab.texts(css(".verdict h2"))[0] }
pub fn verdict_detail(tab: BrowserTab) -> Text { tab.texts(css(".verdict p"))[0] }

pub fn print_tally(tab: BrowserTab) -> Text { tab.texts(css(".tally"))[0] }

pub fn print_count(tab: BrowserTab) -> Int {
  print_tally(tab).cut(' ').0.replace(",", "").to_int() else panic("the tally has no count")
}

// At the normal speed, a frame is too short for two prints.
pub fn wait_for_print(tab: BrowserTab, number: Int) {
  expect becomes_true(60s, () => print_count(tab) >= number) and print_count(tab) == number
}

pub fn strides_shown(tab: BrowserTab) -> List<F64> {
  tab.texts(css(".slab text")).flat_map(text => numbers_in(text))
}

pub fn stretch_labels(tab: BrowserTab) -> List<Text> {
  List.filled_by(tab.count(css(".stretch")), i => tab.name_of(css(".stretch:nth-of-type({i + 1})")))
}

pub fn casts_found(tab: BrowserTab) -> Text { tab.texts(css(".cabinet header p"))[0].cut('.').0 }

pub data Joules { hand: F64, slope: F64, held: F64, lost: F64 }

// The energy panel's four figures, each of which has to be written like "3.7 J".
pub fn joules(tab: BrowserTab) -> Joules {
  texts = tab.texts(css(".energy dd"))
  all = texts.flat_map(text => numbers_in(text))
  expect all.size == 4 and texts == all.map(figure => "{figure.to_fixed(1)} J")
  Joules { hand: all[0], slope: all[1], held: all[2], lost: all[3] }
}

pub fn attribute(tab: BrowserTab, selector: Str, name: Str) -> Text {
  tab.attribute(css(selector), name) else panic("the attribute is missing")
}

// Every number in a piece of text, such as a transform.
pub fn numbers_in(text: Str) -> List<F64> {
  spaced = text.replace("(", " ").replace(")", " ").replace(",", " ")
  spaced.words().list().filter_map(word => word.to_float())
}

pub fn look_at(tab: BrowserTab, print: Int) { tab.type("Look back", "{print}") }
pub fn look_at_now(tab: BrowserTab) { look_at(tab, print_count(tab) + 1) }

pub fn set_skeleton(tab: BrowserTab, left_weight: Int, right_weight: Int, feet: Int, tail: Int) {
  tab.type("Left leg's weight", "{left_weight}")
  tab.type("Right leg's weight", "{right_weight}")
  tab.type("Curve of the feet", "{feet}")
  tab.type("Tail's bead", "{tail}")
}

// The tilt is in tenths of a degree.
pub fn nudge_at(tab: BrowserTab, tilt: Int) {
  tab.type("Tilt", "{tilt}")
  tab.press("n")
}

// Nudges it, waits on Fast for the cast, and goes back to the normal speed.
pub fn collect_at(tab: BrowserTab, tilt: Int, gait: Gait, within: Duration = 30s) {
  tab.click("Fast")
  nudge_at(tab, tilt)
  wait_for_cast(tab, gait, within)
  tab.click("Normal")
}

pub fn wait_for_cast(tab: BrowserTab, gait: Gait, within: Duration) {
  expect becomes_true(within, () => tab.is_visible("Set up the {gait.name} again"))
}

pub fn topple(tab: BrowserTab, tilt: Int, within: Duration = 60s) {
  nudge_at(tab, tilt)
  wait_for_nosedive(tab, within: within)
}

pub fn wait_for_nosedive(tab: BrowserTab, within: Duration = 60s) {
  expect becomes_true(within, () => verdict(tab) == "Nosedive!")
}

pub fn go_back_to(tab: BrowserTab, print: Int) {
  look_at(tab, print)
  tab.click("Go back to here")
}

pub fn print_position(tab: BrowserTab, number: Int) -> F64 {
  numbers_in(attribute(tab, "#print-{number}", "transform"))[0]
}

// Each stride up to this print, worked out from where the slab has the prints as it's wound back.
pub fn strides_up_to(tab: BrowserTab, last: Int) -> List<F64> {
  var strides = List<F64>(), behind = 0.0
  for number in 1..=last {
    if tab.count(css("#print-{number}")) == 0 { look_at(tab, min(number + 8, last)) }
    at = print_position(tab, number)
    strides.push(at - behind)
    behind = at
  }

  strides
}

pub fn open_phone(width: Int, height: Int) -> BrowserTab {
  tab = open_blank_tab()
  tab.add_touch_screen()
  tab.resize(width, height)
  tab.visit("/")
  tab.set_frame_rate(10)
  tab
}

pub fn scrolled(tab: BrowserTab) -> F64 { -tab.bounding_box(css("main")).y }

// A finger that's down, and where on the page it landed.
pub data Finger { x: F64, y: F64 }

// Puts a finger on a point of the window. A step that aimed at an element would scroll it into view
// first.
pub fn put_finger(tab: BrowserTab, x: F64, y: F64) -> Finger {
  finger = Finger { x, y: scrolled(tab) + y }
  tab.finger_down(css("main"), finger.x, finger.y)
  finger
}

pub fn slide_finger(tab: BrowserTab, finger: Finger, down: F64, right: F64 = 0.0) {
  tab.finger_move(css("main"), finger.x + right, finger.y + down)
}

// The finger starts these shares of the way across an element, and down it.
pub fn swipe_on(
  tab: BrowserTab,
  selector: Str,
  down: F64,
  right: F64 = 0.0,
  across: F64 = 0.5,
  below: F64 = 0.5,
) {
  box = tab.bounding_box(css(selector))
  finger = put_finger(tab, box.x + across * box.width, box.y + below * box.height)
  slide_finger(tab, finger, down, right: right)
  tab.finger_up()
}

// All that a finger could change about a toy that isn't moving.
pub fn toy_shown(tab: BrowserTab) -> List<Text> { tab.texts(css(".slider .number, .verdict h2")) }
