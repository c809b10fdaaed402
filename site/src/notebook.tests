import test_tabs { css }
import ./browsing { begin, click_through, open_story, time_shown }
import ./playing { played }
import ./stories { anselm_at_the_dairy, kind_berta, perfect_day, with_a_late_gesture }

with test_tabs

test "the notebook tells of a meeting, and of what the rescued porter improvises" {
  tab = begin()
  click_through(tab, kind_berta)
  click_through(tab, "Wake up as Anselm")
  click_through(tab, "{anselm_at_the_dairy}, Greet Berta, Sit for a while")
  expect tab.texts(css(".surprise")) == ["“Berta had me carry the rope as well.”"]

  click_through(tab, "Gully")
  expect tab.count(css(".surprise")) == 0
  expect tab.texts(css(".report"))[0] == "In the Gully I found Berta, stuck fast with the sofa."
  expect tab.texts(css(".notebook time"))[0] == "11:20"

  click_through(tab, "Help Berta through")
  expect tab.texts(css(".notebook time"))[..3] == ["11:40", "11:20", "11:20"]
  expect tab.texts(css(".excuse"))[0] == "Improvised: this never came up when you were Berta."
}

test "the notebook says which choice an earlier porter was denied, once the clock gets there" {
  tab = open_story(played(perfect_day))
  click_through(tab, "Live Odile's climb again, Take the blanket")
  tab.click("Take the ferry and send it back")
  expect tab.count(css(".excuse")) == 0

  tab.click("Skip")
  expect tab.texts(css(".report")).has("Ilse took the rope from the shed.")
  expect tab.texts(css(".excuse")).last()
    == "Improvised: “Take the blanket” was no longer possible."
}

test "the notebook doesn't say that a meeting never came up, when I answered it another way" {
  tab = open_story(played(with_a_late_gesture))
  expect time_shown(tab) == "10:00"

  times = tab.texts(css(".notebook li:has(.excuse) time"))
  reports = tab.texts(css(".notebook li:has(.excuse) .report"))
  excuses = tab.texts(css(".notebook .excuse"))
  lines = List.filled_by(times.size, row => "{times[row]} {reports[row]} {excuses[row]}")
  expect lines.has("9:40 Anselm blocked Berta's way. Improvised.")
  expect lines.has(
    "8:20 Anselm borrowed the crampons from Berta. Improvised: this never came up when you were Anselm."
  )
}
