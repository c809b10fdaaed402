import test_tabs { css }
import ./browsing { begin, click_all, follow_berta, wedge_berta }

with test_tabs

test "the cards show where each porter is, and the temperament that they were given" {
  tab = begin()
  click_all(tab, wedge_berta)
  click_all(tab, ["Wake up as Anselm"])
  click_all(tab, follow_berta)
  expect tab.texts(css(".doing"))[..3] == ["stuck in the Gully", "in the Gully", "not yet lived"]
  expect tab.texts(css(".roster [data-porter=berta] .trait")) == ["careful", "kind"]
  expect tab.texts(css(".roster [data-porter=anselm] .trait")) == ["bold"]
}

test "a borrowed rope moves from one card to the other" {
  tab = begin()
  click_all(tab, wedge_berta)
  click_all(tab, ["Wake up as Anselm"])
  click_all(tab, follow_berta[..4])
  expect tab.count(css(".roster [data-porter=berta] [data-gear=rope]")) == 1

  click_all(tab, ["Borrow Berta's rope"])
  expect tab.count(css(".roster [data-porter=anselm] [data-gear=rope]")) == 1
  expect tab.count(css("[data-gear=rope]")) == 1 and tab.count(css("[data-gear]")) == 5
}
