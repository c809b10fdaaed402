import json
import test_tabs { BrowserTab, css, open_tab, wait }
import ./browsing { ask_the_warden, click_through, open_story, options, saved_story, time_shown }
import ./stories { four_delivered, only_the_mirror, only_the_stove }

with test_tabs

fn answer(tab: BrowserTab) -> List<Text> { tab.texts(css(".warden :is(p, li)")) }

test "the warden says what to change and what will come of it, and asking changes nothing" {
  tab = open_story(four_delivered())
  ask_the_warden(tab)
  expect answer(tab) == [
    "Forty years I've watched that trail. If I were Ilse, I'd do one thing differently.",
    "At 8:30 at the Dairy, “Sit for a while” in place of “Press on”.",
    "Do that, and I promise you 4 delivered, 4 without a dent.",
    "Matteo's mirror would be here without a dent. Today it's here with 1 dent.",
  ]

  tab.reload()
  expect saved_story(tab) == four_delivered() and answer(tab) == []
  expect tab.texts(css("h1")) == ["4 of 5 delivered, 3 without a dent"]
}

test "Show me plays from the change, and asking again leads to a perfect day" {
  tab = open_story(four_delivered())
  ask_the_warden(tab)
  tab.click("Show me")
  expect time_shown(tab) == "8:30" and tab.texts(css("h2")) == ["Ilse and the stove"]
  wait(6s)
  expect tab.texts(css(".fate"))[2..4] == [
    "Ilse reached the hut at 17:00 without a dent.",
    "Matteo reached the hut at 17:00 without a dent.",
  ]

  tab.click("Open the guest book")
  expect tab.texts(css("h1")) == ["4 of 5 delivered, 4 without a dent"] and answer(tab) == []
  ask_the_warden(tab)
  expect answer(tab) == [
    "Forty years I've watched that trail. If I were Berta, I'd do two things differently.",
    "At 9:50 at the Dairy, “Press on” in place of “Sit for a while”.",
    "At 10:00 at the Dairy, “Make for the Gully” in place of “Make for the Larch Wood”.",
    "Do that, and I promise you 5 delivered, 5 without a dent.",
    "Berta's sofa would be here without a dent. Today it's out on the mountain, unharmed.",
  ]

  tab.click("Show me")
  expect time_shown(tab) == "9:50"
  tab.click("Skip")
  expect tab.texts(css(".fate"))[0] == "Berta reached the hut at 17:10 without a dent."
  tab.click("Open the guest book")
  expect tab.texts(css("h1")) == ["5 of 5 delivered, 5 without a dent"]
  expect not tab.is_visible("Ask the warden")
}

test "he names everyone who'd fare differently, and says when he can't see a way" {
  tab = open_story(only_the_stove())
  expect tab.texts(css("h1")) == ["1 of 5 delivered, 1 without a dent"]
  ask_the_warden(tab)
  expect answer(tab)[..3] == [
    "Forty years I've watched that trail. If I were Anselm, I'd do one thing differently.",
    "At 9:50 at the Dairy, “Make for the Gully” in place of “Make for the Larch Wood”.",
    "Do that, and I promise you 4 delivered, 4 without a dent.",
  ]
  expect tab.texts(css(".difference")).map(text => Text(text.cut('\'').0))
    == ["Anselm", "Matteo", "Odile"]

  click_through(tab, "Show me, Open the guest book")
  ask_the_warden(tab)
  expect tab.has_text(css(".warden"), "I can't see a way") and not tab.is_visible("Show me")
}

test "when he says in place of, the porter doesn't do both" {
  by_hand = open_story(only_the_mirror())
  click_through(
    by_hand,
    "Go back to here: Odile on the Footbridge, Edge around Ilse, Carry on as before",
  )
  edged_around = saved_story(by_hand) else never
  by_hand.close()

  tab = open_story(only_the_mirror())
  ask_the_warden(tab)
  expect answer(tab) == [
    "Forty years I've watched that trail. If I were Odile, I'd do one thing differently.",
    "At 8:20 on the Footbridge, “Edge around Ilse” in place of “Climb over Ilse”.",
    "Do that, and I promise you 1 delivered, 1 without a dent.",
    "Ilse's stove would be out on the mountain, unharmed. Today it's out on the mountain with 1 dent.",
  ]

  tab.click("Show me")
  expect saved_story(tab) == edged_around
}

test "after Show me, I can undo or keep the old climb, and the advice doesn't come back" {
  tab = open_story(four_delivered())
  book = tab.texts(css(".account"))
  ask_the_warden(tab)
  click_through(tab, "Show me, Undo")
  expect options(tab) == ["Make for the Hut"]

  click_through(tab, "Keep the old climb instead, Give it up")
  expect tab.texts(css(".account")) == book
  expect answer(tab) == [] and tab.is_visible("Ask the warden")
}

test "the advice goes when another tab changes the story, even while he's thinking" {
  tab = open_story(four_delivered())
  tab.click("Ask the warden")
  wait(each(0s, 3s))
  for story in [only_the_stove(), four_delivered()] {
    tab.store(:local, "story", json.encode(story))
    wait(3s)
    expect answer(tab) == [] and tab.is_visible("Ask the warden")
  }
}

test "in a tab that has fallen behind, Show me only catches up" {
  other = open_story(four_delivered())
  click_through(other, "Go back to here: Odile at the Chapel")
  newer = saved_story(other) else never
  other.close()

  tab = open_story(four_delivered())
  ask_the_warden(tab)
  tab.store(:local, "story", json.encode(newer), is_heard: false)
  tab.click("Show me")
  expect tab.texts(css("h2")) == ["Odile and the bathtub"]
  expect time_shown(tab) == "14:00" and tab.has_text(css(".turn h3"), "Chapel")
  expect saved_story(tab) == newer and newer.records[2] == four_delivered().records[2]
}

test "he can be asked and followed by keyboard" {
  tab = open_story(four_delivered())
  tab.press("tab")
  expect tab.is_focused("Ask the warden")
  tab.press("enter")
  wait(3s)
  expect tab.is_focused(css(".warden"))
  tab.press("tab")
  tab.press("enter")
  wait(6s)
  expect tab.is_focused(css(".turn")) and tab.is_visible("Open the guest book")
}

test "his advice fits a phone, and Show me brings the mountain into view" {
  set_time_limit(120s)
  tab = open_story(only_the_stove())
  tab.resize(320, 570)
  ask_the_warden(tab)
  expect not tab.overflows_horizontally(css("html"))
  tab.click("Show me")
  wait(1s)
  expect tab.bounding_box(css(".stage")).y == 0.0
}
