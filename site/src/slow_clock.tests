import test_tabs { BrowserTab, css }
import ./browsing { ask_the_warden, click_through, open_story, saved_story, time_shown }
import ./playing { answer, played }
import ./stories {
  after_hasty_berta, battered_clock, four_delivered, hasty_berta, only_the_clock, trodden_clock,
}
import ./story { story_of }

with test_tabs

fn headings(tab: BrowserTab, porter: Porter) -> Text {
  tab.texts(css(".account[data-porter={porter.name}] h4")).join(", ").replace(" ·", "")
}

fn notes(tab: BrowserTab) -> List<Text> { tab.texts(css(".pencil")) }

test "each dent sets Anselm's later headings back, and nobody else's" {
  tab = open_story(only_the_clock())
  expect Porter.all.map(porter => headings(tab, porter)) == [
    "8:00 Station, 8:50 Dairy, 11:00 Larch Wood, 14:00 Chapel, 15:40 Ridge",
    "8:20 Station, 9:10 Footbridge, 9:25 Dairy, 10:55 Gully, 12:15 Chapel, 14:25 Glacier, 15:10 Hut",
    "7:40 Station, 10:00 Footbridge",
    "8:40 Station, 10:00 Dairy, 12:40 Larch Wood, 14:50 Chapel, 17:00 Glacier",
    "7:20 Station, 8:10 Dairy, 10:50 Larch Wood, 13:50 Chapel, 16:00 Glacier",
  ]

  // From 7:00 to 19:00, a minute is 5/6 of a unit, so the chart has him at the hut from 15:40.
  line = tab.attribute(css(".chart [data-porter=anselm]"), "points") else ""
  expect line.ends_with(" 523,22 690,22")
  expect saved_story(tab) == only_the_clock()
}

test "Anselm never notices, and the warden adds a note under his closing line" {
  tab = open_story(only_the_clock())
  expect tab.texts(css(".account[data-porter=anselm] .remark")) == [
    "The times below are exact. I had them on my back.",
    "It now strikes thirteen. Please don't write to my uncle.",
    "This clock ended the day 30 minutes slow. The warden",
  ]
  expect tab.count(css(".pencil")) == 1
}

test "the note fits under the closing line, on a phone and in a narrow column" {
  set_time_limit(120s)
  tab = open_story(only_the_clock())
  for width in [360, 1200] {
    tab.resize(width, 740)
    account = tab.bounding_box(css(".account[data-porter=anselm]"))
    closing = tab.bounding_box(css(".account[data-porter=anselm] .closing"))
    note = tab.bounding_box(css(".pencil"))
    expect account.x < note.x and note.x + note.width < account.x + account.width
    expect closing.y + closing.height < note.y and note.y + note.height < account.y + account.height
    expect not tab.overflows_horizontally(css(".pencil"))
    expect not tab.overflows_horizontally(css("html"))
  }
}

test "going back, the notebook and the evening keep true time" {
  tab = open_story(only_the_clock())
  click_through(tab, "Go back to here: Anselm on the Glacier")
  expect time_shown(tab) == "14:40"

  click_through(tab, "Inch along")
  expect tab.texts(css(".notebook time")).first() == "14:40"

  click_through(tab, "Carry on as before")
  expect tab.texts(css(".fate"))[1] == "Anselm reached the hut at 16:30 with 1 dent."

  click_through(tab, "Open the guest book")
  expect headings(tab, :anselm).ends_with(", 14:25 Glacier, 16:15 Hut")
  expect notes(tab) == ["This clock ended the day 15 minutes slow. The warden"]
}

test "the clock is right until its first dent, and the warden's advice keeps true time" {
  tab = open_story(only_the_clock())
  click_through(
    tab,
    "Go back to here: Anselm on the Footbridge, Inch along, Carry on as before, Open the guest book",
  )
  expect headings(tab, :anselm)
    == "8:20 Station, 9:10 Footbridge, 10:30 Dairy, 12:10 Gully, 13:30 Chapel, 15:40 Glacier, 16:25 Hut"
  expect notes(tab) == ["This clock ended the day 15 minutes slow. The warden"]

  ask_the_warden(tab)
  expect tab.has_text(css(".warden"), "If I were Anselm")
  expect tab.texts(css(".warden li"))
    == ["At 15:40 on the Glacier, “Inch along” in place of “Take it at a run”."]

  click_through(tab, "Show me, Open the guest book")
  expect headings(tab, :anselm).ends_with(", 17:10 Hut")
  expect notes(tab) == []
}

test "a dent doesn't change the heading of the place where it was made" {
  tab = open_story(trodden_clock())
  expect tab.texts(css("h1")) == ["2 of 5 delivered, 1 without a dent"]
  expect headings(tab, :anselm) == "8:20 Station, 8:50 Dairy, 11:30 Larch Wood"
  expect notes(tab) == ["This clock ended the day 15 minutes slow. The warden"]
}

test "another porter's boots slow the clock as much as Anselm's own haste" {
  var story = trodden_clock()
  story.go_back(:anselm, :station)
  answer(
    edit story,
    "Greet Berta, Take nothing, Take the ferry and send it back, Sit for a while, Borrow Ilse's crampons, Borrow Matteo's rope, Larch Wood, Greet Matteo, Try it anyway, Force it",
  )

  tab = open_story(story)
  click_through(tab, "Carry on as before, Open the guest book")
  expect tab.has_text(css(".account[data-porter=anselm]"), "Matteo walked over my clock")
  expect headings(tab, :anselm) == "8:20 Station, 9:10 Dairy, 11:50 Larch Wood, 15:20 Chapel"
  expect notes(tab) == ["This clock ended the day 30 minutes slow. The warden"]

  walker = (saved_story(tab) else never).day().scene.walker(:anselm)
  expect (walker.place, walker.arrived_at, walker.stage) == (:chapel, 15 * 60 + 50, :camped(false))
}

test "a clock that's over an hour slow is noted in minutes, and doesn't put off the night" {
  tab = open_story(battered_clock())
  expect headings(tab, :anselm)
    == "8:20 Station, 10:10 Footbridge, 10:25 Dairy, 12:35 Larch Wood, 15:35 Chapel"
  expect tab.has_text(css(".account[data-porter=anselm]"), "Night fell, and I stayed at the Chapel")
  expect notes(tab) == ["This clock ended the day 75 minutes slow. The warden"]
}

test "a dent in the mirror changes no heading, and gets no note" {
  tab = open_story(four_delivered())
  expect Porter.all.map(porter => headings(tab, porter)) == [
    "8:00 Station, 8:30 Footbridge, 9:50 Dairy, 12:30 Larch Wood, 15:30 Chapel, 17:40 Glacier",
    "8:20 Station, 8:50 Footbridge, 9:50 Dairy, 11:20 Gully, 12:40 Chapel, 15:20 Glacier, 17:10 Hut",
    "7:40 Station, 8:30 Dairy, 10:40 Larch Wood, 12:50 Chapel, 14:30 Ridge, 16:30 Hut",
    "8:40 Station, 9:30 Dairy, 11:40 Larch Wood, 13:50 Chapel, 15:30 Ridge, 16:50 Hut",
    "7:20 Station, 7:50 Footbridge, 8:20 Dairy, 11:00 Larch Wood, 14:00 Chapel, 15:40 Ridge, 16:50 Hut",
  ]
  expect notes(tab) == []
}

test "under a slow heading, Anselm still agrees with Berta on when they met" {
  tab = open_story(story_of(played([hasty_berta, after_hasty_berta, "", "", ""]).records))
  expect headings(tab, :anselm).contains("10:55 Gully")
  expect tab.texts(css(".account[data-porter=anselm] [data-with=berta]"))
    == ["At 11:10 in the Gully I found Berta."]

  tab.click(css(".account[data-porter=berta] [data-with=anselm]"))
  expect tab.texts(css("dialog p")) == [
    "Anselm: “At 11:10 in the Gully I found Berta.”",
    "Berta: “At 11:10 in the Gully Anselm found me.”",
  ]
}
