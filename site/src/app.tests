import test_tabs { css, open_tab, wait }
import ./browsing { begin, click_through, open_story, options, time_shown }
import ./playing { played }
import ./stories { perfect_day }

with test_tabs

test "the hut and a climb both fit a phone" {
  set_time_limit(120s)
  tab = open_story(played(perfect_day))
  tab.resize(360, 740)
  expect not tab.overflows_horizontally(css("html"))
  click_through(tab, "Live Matteo's climb again")
  expect not tab.overflows_horizontally(css("html"))
}

test "two tabs share one story" {
  first = begin()
  second = open_tab("/")
  first.click("Take the rope")
  second.click("Make for the Footbridge")
  wait(1s)
  for tab in [first, second] {
    expect options(tab) == ["Use the rope", "Inch along", "Take it at a run"]
    expect time_shown(tab) == "8:30"
  }
}

test "clicking about at random breaks nothing" {
  set_time_limit(120s)
  tab = open_story(played(perfect_day))
  tab.run_random_steps(60)
  expect tab.count(css(".map")) > 0
}

test "the first screen says borrow, as the options do" {
  expect open_tab("/").has_text(css(".welcome"), "Help them, borrow from them or get in their way")
}

test "on a phone, the clock covers no sign, and nothing that lies beside one" {
  set_time_limit(120s)
  tab = begin()
  for (width, height) in [(320, 570), (390, 800), (740, 360)] {
    tab.resize(width, height)
    clock = tab.bounding_box(css(".watch"))
    signs = tab.bounding_boxes(css(".signpost"))
    expect signs.size == 9 and not signs.any(sign => sign.overlaps(clock))
  }
}
