import test_tabs { css }
import ./browsing { begin, click_all, follow_berta, wedge_berta }

with test_tabs

test "the notebook tells of a meeting, and of what the rescued porter improvises" {
  tab = begin()
  click_all(tab, wedge_berta)
  click_all(tab, ["Wake up as Anselm"])
  click_all(tab, follow_berta[..6])
  expect tab.texts(css(".surprise")) == ["“Berta had me carry the rope as well.”"]

  click_all(tab, follow_berta[6..])
  expect tab.count(css(".surprise")) == 0
  expect tab.texts(css(".report"))[0]
    == "At 11:20 in the Gully I found Berta, stuck fast with the sofa."

  click_all(tab, ["Help Berta through"])
  expect tab.texts(css(".notebook time"))[..3] == ["11:40", "11:20", "11:20"]
  expect tab.texts(css(".excuse"))[0] == "Improvised: this never came up when you were Berta."
}
