// The hints under the options, as the player reads them.
import test_tabs { BrowserTab, css }
import ./browsing { click_all, open_story, options }
import ./cases { clicked_through }

with test_tabs

const night_here = "Without the lantern, you'll spend the night here."

fn time(tab: BrowserTab) -> Text { tab.texts(css(".watch time"))[0] }

fn hint(tab: BrowserTab, option: Str) -> Text {
  tab.texts(css(".advice"))[options(tab).find(option) else panic("the option isn't on offer")]
}

test "a route that ends after dark says so, and so does forcing a way out" {
  tab = open_story(clicked_through([
    "Take the crampons, Take the ferry and send it back, Sit for a while, Larch Wood, Inch along, Chapel, Press on",
  ]))
  expect time(tab) == "14:40"
  expect hint(tab, "Make for the Glacier")
    == "Without the lantern, you'll spend the night on the Glacier."
  expect hint(tab, "Make for the Ridge")
    == "You'll stick without the rope, or help. Then 40 min to the Hut."

  click_all(tab, ["Make for the Ridge", "Try it anyway"])
  expect time(tab) == "16:10"
  expect hint(tab, "Force it") == "Dents the sofa. {night_here}"
  expect hint(tab, "Wait for help")
    == "Until dusk, if need be. Someone you have yet to be may come by."
}

test "sitting down at the Chapel until dark is warned of, and so is going on without the lantern" {
  tab = open_story(clicked_through([
    "Sit for a while, Footbridge, Inch along, Dairy, Catch the goat, Larch Wood, Inch along, Chapel",
  ]))
  expect time(tab) == "16:00"
  expect options(tab) == ["Hang the bell", "Pocket the lantern", "Press on", "Sit for a while"]
  expect tab.texts(css(".advice")) == [
    "Earns the lantern. Nobody can set off after dark without it.",
    "Nobody can set off after dark without it.",
    "",
    night_here,
  ]

  click_all(tab, ["Press on"])
  expect tab.texts(css(".advice")) == [
    "Without the lantern, you'll spend the night on the Ridge.",
    "Without the lantern, you'll spend the night on the Glacier.",
  ]

  click_all(tab, ["Undo", "Pocket the lantern"])
  expect tab.texts(css(".advice")) == [
    "You'll stick without the rope, or help. Then 40 min to the Hut.",
    "Awkward without the crampons. Then 50 min to the Hut.",
  ]
}

test "a late walk to the Chapel is only warned of if the lantern has gone" {
  (berta_goes_on, expected) = each(
    (
      "Pocket the lantern, Glacier, Inch along, Hut",
      "Without the lantern, you'll spend the night at the Chapel.",
    ),
    ("Press on, Glacier, Inch along", ""),
  )
  tab = open_story(clicked_through([
    "Take nothing, Take the ferry and send it back, Press on, Larch Wood, Inch along, Chapel, {berta_goes_on}",
    "Sit for a while, Footbridge, Inch along, Dairy, Sit for a while, Larch Wood, Try it anyway, Force it",
  ]))
  expect time(tab) == "15:20"
  expect hint(tab, "Make for the Chapel") == expected
}
