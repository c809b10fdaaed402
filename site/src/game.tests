// A tab that's frozen, or in the browser's back/forward cache, doesn't hear what other tabs save.
import json
import test_tabs { BrowserTab, css }
import ./browsing { begin, click_all, open_story }
import ./playing { kind_berta, perfect_day, played }

with test_tabs

fn save_unheard(tab: BrowserTab, story: Story) {
  tab.store(:local, "story", json.encode(story), is_heard: false)
}

fn saved_story(tab: BrowserTab) -> Story? {
  json.try_decode<Story>(try tab.stored(:local, "story"))
}

test "an answer for Berta, in a tab that has fallen behind, isn't recorded for Anselm" {
  tab = begin()
  click_all(tab, ["Take the rope", "Take the ferry and send it back"])
  newer = played([kind_berta])
  save_unheard(tab, newer)
  tab.click("Press on")
  expect saved_story(tab) == newer
  expect tab.texts(css("h2")) == ["Anselm and the clock"]
}

test "Undo for Berta, in a tab that has fallen behind, doesn't erase a choice of Anselm's" {
  tab = begin()
  click_all(tab, ["Take the rope"])
  newer = played([kind_berta, [:halt(:rest)]])
  save_unheard(tab, newer)
  tab.click("Undo")
  expect saved_story(tab) == newer
}

fn reliving(porter: Porter, choices: [Choice]) -> Story {
  var story = played(perfect_day)
  story.relive(porter)
  for choice in choices { story.choose(choice) }

  story
}

// Each kind of button that changes a story, with a story that shows it.
const buttons: List<(Text, Story)> = [
  ("Keep the old climb instead", reliving(:ilse, [])),
  ("Open the guest book", reliving(:odile, perfect_day[4])),
  ("Pick up the sofa", Story()),
  ("Take nothing", played([])),
  ("Undo", played([kind_berta, [:halt(:rest)]])),
  ("Live Ilse's climb again", played(perfect_day)),
]

test "a button changes the story that's on show, and if another is saved it only catches up" {
  set_time_limit(120s)
  (button, shown) = buttons[each(0..buttons.size)]
  (_, newest) = buttons[each(0..buttons.size)]
  tab = open_story(shown)
  save_unheard(tab, newest)
  tab.click(button)
  expect (saved_story(tab) != newest) == (shown == newest)

  if shown != newest {
    caught_up = tab.screen()
    tab.reload()
    expect tab.screen() == caught_up
  }
}

test "if another tab changes the story while the question is open, giving up only catches up" {
  tab = open_story(reliving(:odile, perfect_day[4][..1]))
  tab.click("Keep the old climb instead")
  newest = each(
    reliving(:odile, perfect_day[4][..2]),
    reliving(:ilse, perfect_day[2][..1]),
    played(perfect_day),
  )
  tab.store(:local, "story", json.encode(newest), is_heard: each(false, true))
  tab.click("Give it up")
  expect saved_story(tab) == newest

  caught_up = tab.screen()
  tab.reload()
  expect tab.screen() == caught_up
}
