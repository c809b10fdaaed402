// A tab that's frozen, or in the browser's back/forward cache, doesn't hear what other tabs save.
import json
import test_tabs { BrowserTab, css, open_tab }
import ./browsing { begin, click_through, open_story, options, saved_story }
import ./playing { answer, played }
import ./stories { four_delivered, kind_berta, perfect_day }

with test_tabs

fn save_unheard(tab: BrowserTab, story: Story) {
  tab.store(:local, "story", json.encode(story), is_heard: false)
}

test "an answer for Berta, in a tab that has fallen behind, isn't recorded for Anselm" {
  tab = begin()
  click_through(tab, "Take the rope, Take the ferry and send it back")
  newer = played([kind_berta, ""])
  save_unheard(tab, newer)
  tab.click("Press on")
  expect saved_story(tab) == newer
  expect tab.texts(css("h2")) == ["Anselm and the clock"]
}

test "Undo for Berta, in a tab that has fallen behind, doesn't erase a choice of Anselm's" {
  tab = begin()
  click_through(tab, "Take the rope")
  newer = played([kind_berta, "Sit for a while"])
  save_unheard(tab, newer)
  tab.click("Undo")
  expect saved_story(tab) == newer
}

fn reliving(porter: Porter, choices: Str) -> Story {
  var story = played(perfect_day)
  story.relive(porter)
  answer(edit story, choices)
  story
}

// Each kind of button that changes a story.
table Button     | label: Str {
  keep_old_climb | "Keep the old climb instead"
  open_the_book  | "Open the guest book"
  begin          | "Pick up the sofa"
  choose         | "Take nothing"
  undo           | "Undo"
  relive         | "Live Ilse's climb again"
  carry_on       | "Carry on as before"
  go_back        | "Go back to here: Ilse at the Dairy"
}

table story_showing(button: Button) -> Story {
  :keep_old_climb     => reliving(:ilse, "")
  :open_the_book      => reliving(:odile, perfect_day[4])
  :begin              => Story()
  :choose             => played([""])
  :undo               => played([kind_berta, "Sit for a while"])
  :relive or :go_back => played(perfect_day)
  :carry_on           => reliving(:anselm, "")
}

test "a button changes the story that's on show, and if another is saved it only catches up" {
  set_time_limit(120s)
  button = Button.all[each(0..Button.all.size)]
  (shown, newest) = (story_showing(button), story_showing(Button.all[each(0..Button.all.size)]))
  tab = open_story(shown)
  save_unheard(tab, newest)
  tab.click(button.label)
  expect (saved_story(tab) != newest) == (shown == newest)

  if shown != newest {
    caught_up = tab.screen()
    tab.reload()
    expect tab.screen() == caught_up
  }
}

// Each button that asks first, the answer that goes ahead, and a story that shows it.
fn questions() -> List<(Text, Text, Story)> {
  begun = reliving(:odile, "Take the blanket")
  [
    ("Keep the old climb instead", "Give it up", begun),
    ("Start a new story", "Tear them out", begun),
    ("Start a new story", "Tear them out", four_delivered()),
  ]
}

type Timing = missed_before_asking | missed_while_asking | heard_while_asking

test "going ahead after a question only catches up, if anything else has been saved" {
  set_time_limit(120s)
  (button, go_ahead, shown) = questions()[each(0..questions().size)]
  newest = each(
    json.encode(reliving(:odile, "Take the blanket, Take the ferry and send it back")),
    json.encode(reliving(:ilse, "")),
    json.encode(played(perfect_day)),
    cut_off_save(),
  )
  timing = Timing.all[each(0..Timing.all.size)]
  tab = open_story(shown)
  if timing != :missed_before_asking { tab.click(button) }
  tab.store(:local, "story", newest, is_heard: timing == :heard_while_asking)
  if timing == :missed_before_asking { tab.click(button) }
  tab.click(go_ahead)
  expect tab.stored(:local, "story") == newest
  expect tab.is_visible(unreadable) == (newest == cut_off_save())

  caught_up = tab.screen()
  tab.reload()
  expect tab.screen() == caught_up
}

test "tearing out the pages doesn't erase a story that was finished in another tab" {
  finished = played(perfect_day)
  tab = begin()
  if each(false, true) {
    save_unheard(tab, finished)
    tab.click("Start a new story")
  } else {
    tab.click("Start a new story")
    tab.store(:local, "story", json.encode(finished), is_heard: each(false, true))
  }

  tab.click("Tear them out")
  expect saved_story(tab) == finished and tab.is_visible("The guest book")

  click_through(tab, "Start a new story, Tear them out")
  expect saved_story(tab) == Story() and tab.is_visible("Pick up the sofa")
}

const unreadable = "Your saved story couldn't be read. Beginning a new one will replace it."

fn cut_off_save() -> Text {
  whole = json.encode(played([kind_berta, ""]))
  whole.first_bytes(whole.size / 2)
}

test "a save that can't be read is owned up to, and left alone until the player begins" {
  tab = open_tab("/")
  expect tab.is_visible("Pick up the sofa") and not tab.is_visible(unreadable)

  text = each(cut_off_save(), `{"records":[],"player":"odile"}`)
  tab.store(:local, "story", text)
  for _ in 0..2 {
    tab.reload()
    for key in ["1", "u", "s"] { tab.press(key) }
    expect tab.is_visible(unreadable) and tab.stored(:local, "story") == text
  }

  click_through(tab, "Pick up the sofa")
  expect saved_story(tab) == played([""]) and not tab.is_visible(unreadable)
  click_through(tab, "Start a new story, Tear them out")
  expect tab.is_visible("Pick up the sofa") and not tab.is_visible(unreadable)
}

test "a tab that has fallen behind doesn't write over a save that it can't read" {
  button = Button.all[each(0..Button.all.size)]
  tab = open_story(story_showing(button))
  tab.store(:local, "story", cut_off_save(), is_heard: false)
  tab.click(button.label)
  expect tab.stored(:local, "story") == cut_off_save() and tab.is_visible(unreadable)

  tab.click("Pick up the sofa")
  expect saved_story(tab) == played([""])
}

test "a tab whose own save has failed doesn't tear out what another has saved since" {
  tab = begin()
  tab.set_storage_full(true)
  click_through(tab, "Take the rope")
  tab.set_storage_full(false)
  newest = each(json.encode(played(perfect_day)), cut_off_save())
  tab.store(:local, "story", newest, is_heard: each(false, true))
  click_through(tab, "Start a new story, Tear them out, Pick up the sofa")
  expect tab.stored(:local, "story") == newest
}

test "a story can be begun and played when the unreadable save can't be replaced" {
  tab = open_tab("/")
  tab.store(:local, "story", "\{")
  tab.reload()
  tab.set_storage_full(true)
  click_through(tab, "Pick up the sofa, Take the rope, Footbridge")
  expect options(tab).has("Use the rope")
}
