import test_tabs { css, open_tab }

with test_tabs

test "the page opens with an example patron's slip" {
  tab = open_tab("/")
  expect tab.count(css(".slip li")) == 5
}
