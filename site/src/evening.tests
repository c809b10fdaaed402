import test_tabs { css }
import ./browsing { begin, click_through, open_story, time_shown }
import ./playing { played }
import ./stories { after_kind_berta, kind_berta }

with test_tabs

// This is the example in README.md.
test "a rescue on the second climb changes how the first one ended" {
  tab = begin()
  click_through(tab, kind_berta)
  expect tab.texts(css(".fate")) == ["Berta spent the night in the Gully."]
  expect tab.count(css(".former-fate")) == 0

  click_through(tab, "Wake up as Anselm")
  expect tab.texts(css(".hindsight p"))
    == ["Berta got stuck in the Gully at 10:50, and spent the night in the Gully."]

  // Berta hangs the bell from 12:50, and then creeps over the Glacier from 15:30 to 16:30.
  click_through(tab, after_kind_berta)
  expect time_shown(tab) == "11:20"
  click_through(
    tab,
    "Help Berta through, Go straight through, Chapel, Greet Berta, Press on, Ridge, Use the rope, Keep the rope, Hut",
  )
  expect tab.texts(css(".fate")) == [
    "Berta reached the hut at 17:20 without a dent.",
    "Anselm reached the hut at 15:40 with 1 dent.",
  ]
  expect tab.texts(css(".former-fate")) == ["Last time: spent the night in the Gully."]
}

test "what happened last time names each place where a porter got stuck" {
  tab = open_story(played([
    "Take nothing, Take the ferry and leave it, Press on, Gully, Try it anyway, Force it, Chapel, Press on, Ridge, Try it anyway, Wait for help",
    "",
  ]))
  expect tab.texts(css(".hindsight p")) == [
    "Berta got stuck in the Gully at 10:00 and on the Ridge at 14:50, and spent the night on the Ridge.",
  ]
}
