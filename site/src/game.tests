// A tab that's frozen, or in the browser's back/forward cache, doesn't hear what other tabs save.
import json
import test_tabs { BrowserTab, css, open_tab }
import ./browsing { begin, click_all, open_story, options, saved_story }
import ./playing { kind_berta, perfect_day, played }

with test_tabs

fn save_unheard(tab: BrowserTab, story: Story) {
  tab.store(:local, "story", json.encode(story), is_heard: false)
}

test "an answer for Berta, in a tab that has fallen behind, isn't recorded for Anselm" {
  tab = begin()
  click_all(tab, ["Take the rope", "Take the ferry and send it back"])
  newer = played([kind_berta])
  save_unheard(tab, newer)
  tab.click("Press on")
  expect saved_story(tab) == newer
  expect tab.texts(css("h2")) == ["Anselm and the clock"]
}

test "Undo for Berta, in a tab that has fallen behind, doesn't erase a choice of Anselm's" {
  tab = begin()
  click_all(tab, ["Take the rope"])
  newer = played([kind_berta, [:halt(:rest)]])
  save_unheard(tab, newer)
  tab.click("Undo")
  expect saved_story(tab) == newer
}

fn reliving(porter: Porter, choices: [Choice]) -> Story {
  var story = played(perfect_day)
  story.relive(porter)
  for choice in choices { story.choose(choice) }

  story
}

// Each kind of button that changes a story, with a story that shows it.
const buttons: List<(Text, Story)> = [
  ("Keep the old climb instead", reliving(:ilse, [])),
  ("Open the guest book", reliving(:odile, perfect_day[4])),
  ("Pick up the sofa", Story()),
  ("Take nothing", played([])),
  ("Undo", played([kind_berta, [:halt(:rest)]])),
  ("Live Ilse's climb again", played(perfect_day)),
  ("Carry on as before", reliving(:anselm, [])),
  ("Go back to here: Ilse at the Dairy", played(perfect_day)),
]

test "a button changes the story that's on show, and if another is saved it only catches up" {
  set_time_limit(120s)
  (button, shown) = buttons[each(0..buttons.size)]
  (_, newest) = buttons[each(0..buttons.size)]
  tab = open_story(shown)
  save_unheard(tab, newest)
  tab.click(button)
  expect (saved_story(tab) != newest) == (shown == newest)

  if shown != newest {
    caught_up = tab.screen()
    tab.reload()
    expect tab.screen() == caught_up
  }
}

test "if another tab changes the story while the question is open, giving up only catches up" {
  tab = open_story(reliving(:odile, perfect_day[4][..1]))
  tab.click("Keep the old climb instead")
  newest = each(
    reliving(:odile, perfect_day[4][..2]),
    reliving(:ilse, perfect_day[2][..1]),
    played(perfect_day),
  )
  tab.store(:local, "story", json.encode(newest), is_heard: each(false, true))
  tab.click("Give it up")
  expect saved_story(tab) == newest

  caught_up = tab.screen()
  tab.reload()
  expect tab.screen() == caught_up
}

test "tearing out the pages doesn't erase a story that was finished in another tab" {
  finished = played(perfect_day)
  tab = begin()
  if each(false, true) {
    save_unheard(tab, finished)
    tab.click("Start a new story")
  } else {
    tab.click("Start a new story")
    tab.store(:local, "story", json.encode(finished), is_heard: each(false, true))
  }

  tab.click("Tear them out")
  expect saved_story(tab) == finished and tab.is_visible("The guest book")

  click_all(tab, ["Start a new story", "Tear them out"])
  expect saved_story(tab) == Story() and tab.is_visible("Pick up the sofa")
}

const unreadable = "Your saved story couldn't be read. Beginning a new one will replace it."

fn cut_off_save() -> Text {
  whole = json.encode(played([kind_berta]))
  whole.first_bytes(whole.size / 2)
}

test "a save that can't be read is owned up to, and left alone until the player begins" {
  tab = open_tab("/")
  expect tab.is_visible("Pick up the sofa") and not tab.is_visible(unreadable)

  text = each(cut_off_save(), `{"records":[],"player":"odile"}`)
  tab.store(:local, "story", text)
  for _ in 0..2 {
    tab.reload()
    for key in ["1", "u", "s"] { tab.press(key) }
    expect tab.is_visible(unreadable) and tab.stored(:local, "story") == text
  }

  click_all(tab, ["Pick up the sofa"])
  expect saved_story(tab) == played([]) and not tab.is_visible(unreadable)
  click_all(tab, ["Start a new story", "Tear them out"])
  expect tab.is_visible("Pick up the sofa") and not tab.is_visible(unreadable)
}

test "a tab that has fallen behind doesn't write over a save that it can't read" {
  (button, shown) = buttons.filter(((_, story)) => story != Story())[each(0..buttons.size - 1)]
  tab = open_story(shown)
  tab.store(:local, "story", cut_off_save(), is_heard: false)
  tab.click(button)
  expect tab.stored(:local, "story") == cut_off_save() and tab.is_visible(unreadable)

  tab.click("Pick up the sofa")
  expect saved_story(tab) == played([])
}

test "nor does giving up a climb, if such a save comes while the question is open" {
  tab = open_story(reliving(:odile, perfect_day[4][..1]))
  tab.click("Keep the old climb instead")
  tab.store(:local, "story", cut_off_save(), is_heard: each(false, true))
  tab.click("Give it up")
  expect tab.stored(:local, "story") == cut_off_save() and tab.is_visible(unreadable)
}

test "a story can be begun and played when the unreadable save can't be replaced" {
  tab = open_tab("/")
  tab.store(:local, "story", "\{")
  tab.reload()
  tab.set_storage_full(true)
  click_all(tab, ["Pick up the sofa", "Take the rope", "Make for the Footbridge"])
  expect options(tab).has("Use the rope")
}
