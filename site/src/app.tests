import test_tabs { css, open_tab }

with test_tabs

test "the map has every place and trail" {
  tab = open_tab("/")
  expect tab.count(css(".signpost")) == 9
  expect tab.count(css(".trail")) == 11
}
