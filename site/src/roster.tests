import test_tabs { css, wait }
import ./browsing { begin, click_through, open_story, options, time_shown }
import ./playing { played }
import ./stories { after_kind_berta, anselm_at_the_dairy, kind_berta }

with test_tabs

test "the cards show where each porter is, and the temperament that they were given" {
  tab = begin()
  click_through(tab, kind_berta)
  click_through(tab, "Wake up as Anselm")
  click_through(tab, after_kind_berta)
  expect tab.texts(css(".doing"))[..3] == ["stuck in the Gully", "in the Gully", "not yet lived"]
  expect tab.texts(css(".roster [data-porter=berta] .trait")) == ["careful", "kind"]
  expect tab.texts(css(".roster [data-porter=anselm] .trait")) == ["bold"]
}

test "a borrowed rope moves from one card to the other" {
  tab = begin()
  click_through(tab, kind_berta)
  click_through(tab, "Wake up as Anselm")
  click_through(tab, anselm_at_the_dairy)
  expect tab.count(css(".roster [data-porter=berta] [data-gear=rope]")) == 1

  click_through(tab, "Borrow Berta's rope")
  expect tab.count(css(".roster [data-porter=anselm] [data-gear=rope]")) == 1
  expect tab.count(css("[data-gear=rope]")) == 1 and tab.count(css("[data-gear]")) == 5
}

test "while the day plays out, the cards keep in step with the map, so each piece is drawn once" {
  tab = begin()
  click_through(tab, kind_berta)
  click_through(tab, "Wake up as Anselm")

  // Anselm sits from 8:20 to 9:00, and Berta earns the butter at 8:50.
  tab.click("Sit for a while")
  expect tab.count(css("[data-place=dairy] [data-gear=butter]")) == 1
  always(() => tab.count(css("[data-gear=butter]")) == 1, () => wait(1s))
  expect tab.count(css(".roster [data-porter=berta] [data-gear=butter]")) == 1
}

test "leaving a porter who could be freed shows on the card as selfish" {
  berta = "Take the rope, Footbridge, Take it at a run, Dairy, Press on, Larch Wood, Take it at a run, Chapel, Press on, Ridge, Try it anyway, Wait for help"
  anselm = "Take the blanket, Footbridge, Inch along, Dairy, Press on, Gully, Go straight through, Chapel, Press on, Ridge, Inch along"
  tab = open_story(played([berta, anselm]))
  expect time_shown(tab) == "15:40"
  expect options(tab) == ["Help Berta through", "Leave Berta to it"]
  expect tab.count(css(".roster [data-porter=anselm] .trait")) == 0

  click_through(tab, "Leave Berta to it")
  expect tab.texts(css(".roster [data-porter=anselm] .trait")) == ["selfish"]
}
