import test_tabs { css }
import ./helpers { open_phone, scrolled, swipe_on }

with test_tabs

test "a swipe that begins on the Tilt slider scrolls the page, and leaves the ramp alone" {
  set_time_limit(120s)
  tab = open_phone(844, 390)
  tab.hover(css("#knob-slope"))
  at_first = scrolled(tab)
  swipe_on(tab, "#knob-slope", -40.0, across: 0.9)
  expect scrolled(tab) > at_first and tab.value("Tilt") == "44"
}
