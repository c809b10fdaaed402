// Ways for a page test to reach a point in the story, by clicking as a player would.
import test_tabs { BrowserTab, css, open_tab }

pub fn click_all(tab: BrowserTab, labels: [Str]) {
  for label in labels {
    tab.click(label)
    if tab.is_visible("Skip") and not tab.is_disabled("Skip") { tab.click("Skip") }
  }
}

pub fn begin() -> BrowserTab {
  tab = open_tab("/")
  click_all(tab, ["Pick up the sofa"])
  tab
}

pub fn options(tab: BrowserTab) -> List<Text> { tab.texts(css(".option strong")) }
