import test_tabs { css, wait }
import ./helpers { attribute, numbers_in, open_phone, put_finger, scrolled, slide_finger, swipe_on }
import ./rules/setup { Knob }

with test_tabs

test "a swipe that begins on the Tilt slider scrolls the page, and leaves the ramp alone" {
  set_time_limit(120s)
  tab = open_phone(844, 390)
  tab.hover(css("#knob-slope"))
  at_first = scrolled(tab)
  swipe_on(tab, "#knob-slope", -40.0, across: 0.9)
  expect scrolled(tab) > at_first and tab.value("Tilt") == "44"
}

test "on every slider, a swipe that scrolls changes nothing, and a slide or a tap moves it" {
  set_time_limit(5m)
  tab = open_phone(844, 390)
  tab.click("Nudge")
  wait(5s)
  tab.click("Pause")

  // "Look back" comes last, since it disables the others.
  ids = Knob.all.map(knob => "knob-{knob.name}") + ["look-back"]
  expect tab.count(css("input")) == ids.size
  for id in ids {
    slider = css("#{id}")

    // In the middle of the window, a swipe either way has room.
    tab.hover(slider)
    tab.scroll_by(slider, 0.0, tab.bounding_box(slider).y - 180.0)
    for (share, right, down) in [(0.1, 0.0, -40.0), (0.8, -25.0, 40.0)] {
      (top, before) = (scrolled(tab), tab.screen())
      swipe_on(tab, "#{id}", down, right: right, across: share)
      expect scrolled(tab) != top and tab.screen() == before
    }

    // The page follows a sliding finger before it's lifted.
    (box, top) = (tab.bounding_box(slider), scrolled(tab))
    finger = put_finger(tab, box.x + 0.7 * box.width, box.y + box.height / 2.0)
    slide_finger(tab, finger, 10.0, right: -0.7 * box.width)
    least = attribute(tab, "#{id}", "min")
    expect tab.value(slider) == least and scrolled(tab) == top
    said_at_least = tab.attribute(slider, "aria-valuetext")
    tab.finger_up()
    expect tab.value(slider) == least and tab.attribute(slider, "aria-valuetext") == said_at_least
    tab.tap(slider)
    (low, high) = (numbers_in(least)[0], numbers_in(attribute(tab, "#{id}", "max"))[0])
    expect numbers_in(tab.value(slider))[0].is_near((low + high) / 2.0, 1.0)
    expect tab.attribute(slider, "aria-valuetext") != said_at_least
  }
}
