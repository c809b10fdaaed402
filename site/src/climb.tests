import ./browsing { begin, click_through, hints_shown, open_story, options, time_shown }
import ./playing { played }
import ./stories {
  anselm_at_the_dairy, anselm_by_lantern, benighted_berta, four_delivered, greedy_berta_wedged,
  kind_berta, late_anselm, perfect_day,
}
import test_tabs { BrowserTab, css, wait }

with test_tabs

test "each option shows what it costs and what it's good for" {
  tab = begin()
  expect options(tab)
    == ["Take the rope", "Take the blanket", "Take the crampons", "Take nothing", "Sit for a while"]
  expect hints_shown(tab)[0] == "Helps the sofa on the Footbridge and on the Ridge."

  click_through(tab, "Take the rope")
  expect tab.texts(css(".cost")) == ["40 min", "20 min", "20 min"]
  expect tab.texts(css(".option .trait")) == ["kind", "selfish"]
  expect hints_shown(tab) == [
    "It will be back by 8:50.",
    "Everyone after you will have to walk.",
    "Your rope will see you through. Then 20 min to the Dairy.",
  ]
}

test "Undo takes back one choice, even after a reload" {
  tab = begin()
  expect tab.is_disabled("Undo")
  click_through(tab, "Take the rope, Footbridge")
  tab.reload()
  expect options(tab) == ["Use the rope", "Inch along", "Take it at a run"]
  tab.click("Undo")
  expect options(tab).has("Make for the Footbridge")
}

test "the story can be thrown away in the middle of a walk" {
  tab = begin()
  click_through(tab, "Take nothing, Take the ferry and leave it, Press on")
  tab.click("Make for the Larch Wood")
  tab.click("Start a new story")
  tab.click("Tear them out")
  click_through(tab, "Pick up the sofa")
  expect time_shown(tab) == "8:00" and tab.count(css(".report")) == 0
}

test "a double click makes one choice" {
  tab = begin()
  tab.double_click("Take the rope")
  wait(1s)
  expect tab.texts(css(".report")) == ["I took the rope from the shed."]
}

test "the story can be played when the browser won't save it" {
  tab = begin()
  tab.set_storage_full(true)
  click_through(tab, "Take the rope, Footbridge")
  expect options(tab).has("Use the rope")
}

test "after dark, the page doesn't promise a rescue" {
  tab = begin()
  click_through(
    tab,
    "Sit for a while, Take the ferry and send it back, Catch the goat, Larch Wood, Inch along, Chapel, Hang the bell, Ridge, Try it anyway",
  )
  expect time_shown(tab) == "17:10" and tab.is_visible("Night has fallen")
  expect hints_shown(tab)[0] == "Nobody is rescued after dark, so this ends your day."
}

test "a fork says how each way will treat the load" {
  tab = begin()
  click_through(
    tab,
    "Take nothing, Take the ferry and leave it, Press on, Larch Wood, Inch along, Chapel, Press on",
  )
  expect tab.texts(css(".cost")) == ["1 h 30", "2 h"]
  expect hints_shown(tab) == [
    "You'll stick without the rope, or help. Then 40 min to the Hut.",
    "Awkward without the crampons. Then 50 min to the Hut.",
  ]
}

test "once the ferry has been left on the far shore, the only way is on foot" {
  tab = open_story(played([greedy_berta_wedged, "Take nothing"]))
  expect time_shown(tab) == "8:30"
  expect tab.texts(css(".situation")) == ["The pier is empty. Somebody has taken the ferry."]
  expect options(tab) == ["Make for the Footbridge"]
}

test "the goat can only be caught once" {
  tab = begin()
  click_through(tab, kind_berta)
  click_through(tab, "Wake up as Anselm")
  click_through(tab, "{anselm_at_the_dairy}, Greet Berta")
  expect tab.is_visible("The dairy is quiet. Somebody has already got the goat down.")
  expect options(tab) == ["Press on", "Sit for a while"]
}

test "after dusk the lantern can still be picked up, and the other options warn of the night" {
  tab = open_story(played([benighted_berta, late_anselm]))
  expect time_shown(tab) == "17:20"
  expect options(tab) == ["Hang the bell", "Pocket the lantern", "Press on", "Sit for a while"]
  expect hints_shown(tab) == [
    "Earns the lantern. Nobody can set off after dark without it.",
    "Nobody can set off after dark without it.",
    "Without the lantern, you'll spend the night here.",
    "Without the lantern, you'll spend the night here.",
  ]

  click_through(tab, "Press on")
  expect time_shown(tab) == "17:30"
  expect tab.texts(css(".fate")).last() == "Anselm spent the night at the Chapel."

  click_through(tab, "Undo, Hang the bell")
  expect options(tab) == ["Make for the Ridge", "Make for the Glacier"]
}

test "a porter who's stuck for the night can be wished good night, which isn't selfish" {
  tab = open_story(played([benighted_berta, anselm_by_lantern]))
  expect time_shown(tab) == "19:00"
  expect options(tab) == ["Wish Berta good night", "Edge around Berta", "Climb over Berta"]
  expect tab.texts(css(".cost"))[..2] == ["10 min", "10 min"]
  expect tab.texts(css(".option .trait")) == ["selfish", "bold", "selfish"]

  traits_before = tab.texts(css(".roster .trait"))
  click_through(tab, "Wish Berta good night")
  expect tab.texts(css(".roster .trait")) == traits_before
  expect time_shown(tab) == "19:10"
  expect options(tab) == ["Inch along", "Take it at a run"]
}

fn heading(tab: BrowserTab) -> List<Text> { tab.texts(css(".climb header .eyebrow")) }

test "a climb that I've gone back into isn't headed as if the story had begun again" {
  tab = open_story(four_delivered())
  click_through(tab, "Go back to here: Berta at the Dairy")
  expect heading(tab) == ["Living it again"]

  click_through(tab, "Start a new story, Tear them out, Pick up the sofa")
  expect heading(tab) == ["Climb 1 of 5"]
}

test "each first climb is numbered, and no relived one is, from its start to its evening" {
  index = each(0..5)
  first = open_story(played(perfect_day[..index].list() + [""]))
  expect heading(first) == ["Climb {index + 1} of 5"]
  first.close()

  tab = open_story(played(perfect_day))
  for button in ["Live {Porter.all[index].title}'s climb again", "Carry on as before"] {
    click_through(tab, button)
    expect heading(tab) == ["Living it again"]
  }
}
