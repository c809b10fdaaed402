import test_tabs { css }
import ./browsing { begin, click_all, follow_berta, wedge_berta }

with test_tabs

test "a rescue on the second climb changes how the first one ended" {
  tab = begin()
  click_all(tab, wedge_berta)
  expect tab.texts(css(".fate")) == ["Berta spent the night in the Gully."]
  expect tab.count(css(".former-fate")) == 0

  click_all(tab, ["Wake up as Anselm"])
  expect tab.texts(css(".hindsight p"))
    == ["Berta got stuck in the Gully at 10:50, and spent the night in the Gully."]

  // Berta hangs the bell from 12:50, and then creeps over the Glacier from 15:30 to 16:30.
  click_all(tab, follow_berta)
  click_all(tab, [
    "Help Berta through",
    "Go straight through",
    "Make for the Chapel",
    "Greet Berta",
    "Press on",
    "Make for the Ridge",
    "Use the rope",
    "Keep the rope",
    "Make for the Hut",
  ])
  expect tab.texts(css(".fate")) == [
    "Berta reached the hut at 17:20 without a dent.",
    "Anselm reached the hut at 15:40 with 1 dent.",
  ]
  expect tab.texts(css(".former-fate")) == ["Last time: spent the night in the Gully."]
}
