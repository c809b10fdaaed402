// A tab that's frozen, or in the browser's back/forward cache, doesn't hear what other tabs save.
import json
import test_tabs { BrowserTab, css }
import ./browsing { begin, click_all }
import ./playing { kind_berta, played }

with test_tabs

fn save_unheard(tab: BrowserTab, story: Story) {
  tab.store(:local, "story", json.encode(story), is_heard: false)
}

fn saved_story(tab: BrowserTab) -> Story? {
  json.try_decode<Story>(try tab.stored(:local, "story"))
}

test "an answer for Berta, in a tab that has fallen behind, isn't recorded for Anselm" {
  tab = begin()
  click_all(tab, ["Take the rope", "Take the ferry and send it back"])
  newer = played([kind_berta])
  save_unheard(tab, newer)
  tab.click("Press on")
  expect saved_story(tab) == newer
  expect tab.texts(css("h2")) == ["Anselm and the clock"]
}

test "Undo for Berta, in a tab that has fallen behind, doesn't erase a choice of Anselm's" {
  tab = begin()
  click_all(tab, ["Take the rope"])
  newer = played([kind_berta, [:halt(:rest)]])
  save_unheard(tab, newer)
  tab.click("Undo")
  expect saved_story(tab) == newer
}
