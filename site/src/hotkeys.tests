import test_tabs { css, wait }
import ./browsing { begin, options }

with test_tabs

test "a number picks an option, but not while the last one is playing out" {
  tab = begin()
  tab.press("2")
  tab.press("1")
  tab.press("s")
  expect tab.texts(css(".report")) == ["I took the blanket from the shed."]

  tab.press("9")
  tab.press("u")
  expect options(tab).has("Take the blanket")
}

test "a key that's held down makes one choice" {
  tab = begin()
  tab.key_down("1")
  wait(1s)
  tab.key_repeat("1")
  wait(1s)
  expect tab.texts(css(".report")) == ["I took the rope from the shed."]
}

test "each new question gets the focus" {
  tab = begin()
  tab.click("Take nothing")
  wait(1s)
  expect tab.is_focused(css(".turn"))
}
