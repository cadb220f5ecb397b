import test_tabs { css, open_tab }

with test_tabs

test "the stall draws every orange of its stack, even the hidden ones" {
  tab = open_tab("/")
  expect tab.count(css(".layer")) == 6
  expect tab.count(css(".orange")) == 36 + 25 + 16 + 9 + 4 + 1
}
