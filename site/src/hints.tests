// The hints under the options, as the player reads them.
import test_tabs { BrowserTab, css }
import ./browsing { click_through, hint_for, hints_shown, open_story, options, time_shown }
import ./playing { answer, played }
import ./stories { anselm_at_the_dairy, greedy_berta, greedy_berta_wedged }
import ./story { Story }

with test_tabs

const night_here = "Without the lantern, you'll spend the night here."

test "a route that ends after dark says so, and so does forcing a way out" {
  tab = open_story(played([
    "Take the crampons, Take the ferry and send it back, Sit for a while, Larch Wood, Inch along, Chapel, Press on",
  ]))
  expect time_shown(tab) == "14:40"
  expect hint_for(tab, "Make for the Glacier")
    == "Without the lantern, you'll spend the night on the Glacier."
  expect hint_for(tab, "Make for the Ridge")
    == "You'll stick without the rope, or help. Then 40 min to the Hut."

  click_through(tab, "Ridge, Try it anyway")
  expect time_shown(tab) == "16:10"
  expect hint_for(tab, "Force it") == "Dents the sofa. {night_here}"
  expect hint_for(tab, "Wait for help")
    == "Until dusk, if need be. Someone you have yet to be may come by."
}

test "sitting down at the Chapel until dark is warned of, and so is going on without the lantern" {
  tab = open_story(played([
    "Sit for a while, Footbridge, Inch along, Dairy, Catch the goat, Larch Wood, Inch along, Chapel",
  ]))
  expect time_shown(tab) == "16:00"
  expect options(tab) == ["Hang the bell", "Pocket the lantern", "Press on", "Sit for a while"]
  expect hints_shown(tab) == [
    "Earns the lantern. Nobody can set off after dark without it.",
    "Nobody can set off after dark without it.",
    "",
    night_here,
  ]

  click_through(tab, "Press on")
  expect hints_shown(tab) == [
    "Without the lantern, you'll spend the night on the Ridge.",
    "Without the lantern, you'll spend the night on the Glacier.",
  ]

  click_through(tab, "Undo, Pocket the lantern")
  expect hints_shown(tab) == [
    "You'll stick without the rope, or help. Then 40 min to the Hut.",
    "Awkward without the crampons. Then 50 min to the Hut.",
  ]
}

test "a late walk to the Chapel is only warned of if the lantern has gone" {
  (berta_goes_on, expected) = each(
    (
      "Pocket the lantern, Glacier, Inch along, Hut",
      "Without the lantern, you'll spend the night at the Chapel.",
    ),
    ("Press on, Glacier, Inch along", ""),
  )
  tab = open_story(played([
    "Take nothing, Take the ferry and send it back, Press on, Larch Wood, Inch along, Chapel, {berta_goes_on}",
    "Sit for a while, Footbridge, Inch along, Dairy, Sit for a while, Larch Wood, Try it anyway, Force it",
  ]))
  expect time_shown(tab) == "15:20"
  expect hint_for(tab, "Make for the Chapel") == expected
}

// At 10:10 at the Dairy, Anselm can lend Berta the rope.
fn before_the_loan(berta_goes_on: Str) -> Story {
  played([
    "Sit for a while, Footbridge, Take it at a run, Dairy, {berta_goes_on}",
    "Greet Berta, Take the rope, Footbridge, Inch along, Dairy",
  ])
}

const to_the_lantern = "Catch the goat, Larch Wood, Take it at a run, Chapel, Pocket the lantern"
const stuck_on_the_ridge = "{to_the_lantern}, Ridge, Try it anyway, Wait for help"

test "a loan's hint says if I chose, as the borrower, to do without the tool" {
  (berta_goes_on, expected) = each(
    (
      stuck_on_the_ridge,
      "Would help the sofa on the Ridge, but as Berta you chose “Try it anyway”.",
    ),
    (
      "{to_the_lantern}, Glacier, Inch along, Hut",
      "Would help the sofa on the Ridge, but as Berta you chose “Make for the Glacier”.",
    ),
    ("Sit for a while, Gully, Try it anyway, Wait for help", "Helps the sofa on the Ridge."),
  )
  tab = open_story(before_the_loan(berta_goes_on))
  expect time_shown(tab) == "10:10"
  expect hint_for(tab, "Lend Berta the rope") == expected
}

test "the borrower still repeats my old choice, and spends the night holding the rope" {
  var story = before_the_loan(stuck_on_the_ridge)
  answer(
    edit story,
    "Lend Berta the rope, Press on, Larch Wood, Greet Berta, Try it anyway, Wait for help",
  )
  tab = open_story(story)
  expect tab.texts(css(".fate"))[0] == "Berta spent the night on the Ridge."
  expect tab.count(css(".roster [data-porter=berta] [data-gear=rope]")) == 1
}

test "crampons that are no more use are called them, and keeping them at dusk warns of the night" {
  tab = open_story(played([
    "Take the crampons, Take the ferry and send it back, Press on, Larch Wood, Inch along, Chapel, Press on, Glacier, Use the crampons",
  ]))
  expect time_shown(tab) == "16:30"
  expect hint_for(tab, "Keep the crampons") == "The sofa won't need them. {night_here}"
  expect hint_for(tab, "Leave the crampons") == night_here
}

test "no tool gets a sofa up the Gully, so its hint names none" {
  tab = open_story(played([greedy_berta]))
  expect time_shown(tab) == "8:40"
  expect hint_for(tab, "Make for the Gully")
    == "It looks very nearly wide enough for a sofa. Then 1 h 10 to the Chapel."
}

test "a favor whose reward has gone says so, and an easy route says that it's easy" {
  tab = open_story(played([greedy_berta_wedged, anselm_at_the_dairy]))
  expect time_shown(tab) == "9:20"
  expect hint_for(tab, "Catch the goat") == "There's nothing left to pay you with."

  click_through(tab, "Catch the goat")
  expect tab.texts(css(".report")).has("I caught the dairymaid's goat, for nothing.")
  expect hint_for(tab, "Make for the Gully") == "Easy with a clock. Then 1 h 10 to the Chapel."
}

test "a route's hint tells of a tool that was left there, and the tool is then on offer" {
  tab = open_story(played([
    "Take the rope, Footbridge, Use the rope, Leave the rope, Dairy, Press on, Gully, Try it anyway, Wait for help",
    "Sit for a while",
  ]))
  expect time_shown(tab) == "9:00"
  expect hint_for(tab, "Make for the Footbridge")
    == "Someone has left the rope there. Then 20 min to the Dairy."

  click_through(tab, "Footbridge")
  expect options(tab).has("Use the rope")
}
