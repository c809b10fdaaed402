import test_tabs { css }
import ./browsing { click_all, open_hut }
import ./playing { lived, perfect_day }

with test_tabs

test "the hut and a climb both fit a phone" {
  set_time_limit(120s)
  tab = open_hut(lived(perfect_day))
  tab.resize(360, 740)
  expect not tab.overflows_horizontally(css("html"))
  click_all(tab, ["Live Matteo's climb again"])
  expect not tab.overflows_horizontally(css("html"))
}
