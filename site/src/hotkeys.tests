import test_tabs { css, wait }
import ./browsing { begin, open_story, options, saved_story, time_shown }
import ./playing { played }
import ./stories { perfect_day }

with test_tabs

test "a number picks an option, but not while the last one is playing out" {
  tab = begin()
  tab.press("2")
  tab.press("1")
  tab.press("s")
  expect tab.texts(css(".report")) == ["I took the blanket from the shed."]

  tab.press("9")
  tab.press("u")
  expect options(tab).has("Take the blanket")
}

test "a key that's held down makes one choice" {
  tab = begin()
  tab.key_down("1")
  wait(1s)
  tab.key_repeat("1")
  wait(1s)
  expect tab.texts(css(".report")) == ["I took the rope from the shed."]
}

test "each new question gets the focus" {
  tab = begin()
  tab.click("Take nothing")
  wait(1s)
  expect tab.is_focused(css(".turn"))
}

test "no first climb can be carried on" {
  story = played(perfect_day[..each(0..5)].list() + [""])
  tab = open_story(story)
  tab.press("c")
  expect not tab.is_visible("Carry on as before") and not options(tab).is_empty()
  expect saved_story(tab) == story
}

test "C carries on from a question, but not while the day is playing out" {
  tab = open_story(played(perfect_day))
  tab.click("Live Ilse's climb again")
  tab.press("c")
  tab.press("s")
  expect tab.is_visible("Carry on as before")

  tab.press("c")
  expect time_shown(tab) == "7:40"
  wait(6s)
  expect tab.is_visible("Open the guest book") and tab.is_focused(css(".turn"))
}
