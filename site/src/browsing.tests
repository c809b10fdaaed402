// Ways for a page test to reach a point in the story, by clicking as a player would.
import json
import test_tabs { BrowserTab, css, open_blank_tab, open_tab, wait }
import ./playing { full_label, names_in }
import ./story { Story }

// Clicks some buttons, which are written as a climb is in playing.tests, and skips each walk.
pub fn click_through(tab: BrowserTab, buttons: Str) {
  for name in names_in(buttons) {
    tab.click(full_label(name))
    if tab.is_visible("Skip") and not tab.is_disabled("Skip") { tab.click("Skip") }
  }
}

pub fn begin() -> BrowserTab {
  tab = open_tab("/")
  click_through(tab, "Pick up the sofa")
  tab
}

// He has three seconds to answer.
pub fn ask_the_warden(tab: BrowserTab) {
  tab.click("Ask the warden")
  wait(3s)
}

pub fn options(tab: BrowserTab) -> List<Text> { tab.texts(css(".option strong")) }

pub fn hints_shown(tab: BrowserTab) -> List<Text> { tab.texts(css(".hint")) }

pub fn hint_for(tab: BrowserTab, option: Str) -> Text {
  hints_shown(tab)[options(tab).find(option) else panic("the option isn't on offer")]
}

// The time on the page's clock.
pub fn time_shown(tab: BrowserTab) -> Text {
  [time] = tab.texts(css(".watch time")) else panic("the page doesn't have just one clock")
  time
}

pub fn saved_story(tab: BrowserTab) -> Story? {
  json.try_decode<Story>(try tab.stored(:local, "story"))
}

// Opens the page with this story saved.
pub fn open_story(story: Story) -> BrowserTab {
  tab = open_blank_tab()
  tab.store(:local, "story", json.encode(story))
  tab.visit("/")
  tab
}
