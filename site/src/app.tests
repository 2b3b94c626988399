import test_tabs { css, open_tab, wait }

with test_tabs

test "the clay is smooth until the dinosaur is nudged" {
  tab = open_tab("/")
  wait(2s)
  expect tab.count(css(".stage .print")) == 0
  tab.click("Nudge")
  wait(1700ms)
  expect tab.count(css(".stage .print")) == 3
}
