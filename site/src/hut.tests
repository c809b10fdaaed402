import test_tabs { css, open_tab, wait }
import ./browsing { click_through, open_story, options, saved_story, time_shown }
import ./choices { Decision }
import ./playing { played, spelled_out, timetable }
import ./porters { Porter }
import ./stories { four_delivered, none_delivered, only_the_mirror, perfect_day }
import ./story { story_of }

with test_tabs

// Odile keeps to her old climb as far as the Glacier, but then forces the bathtub out.
const impatient_odile = "Live Odile's climb again, Take the blanket, Take the ferry and send it back, Pocket the butter, Gully, Use the butter, Leave the butter, Chapel, Pocket the lantern, Glacier, Try it anyway, Force it, Help Matteo through, Hut"

test "a perfect day furnishes the whole room" {
  tab = open_story(played(perfect_day))
  expect tab.texts(css("h1")) == ["5 of 5 delivered, 5 without a dent"]
  expect tab.count(css(".parlor .missing")) == 0 and tab.count(css(".parlor .plaster")) == 0
}

test "a load that never came is only an outline" {
  // The others all go through the Larch Wood, so nobody finds Berta.
  berta: List<Decision> = [
    Decision { place: :dairy, choice: :walk(:to_gully) },
    Decision { place: :gully, choice: :wait_for_help },
  ]
  others: List<Decision> = [Decision { place: :dairy, choice: :walk(:to_larches) }]
  tab = open_story(story_of([berta, others, others, others, others]))
  expect tab.count(css(".parlor .missing[data-load=sofa]")) == 1

  arrived = tab.texts(css(".account h4")).count(heading => heading.ends_with("Hut"))
  expect tab.count(css(".parlor .missing")) == 5 - arrived
  expect tab.texts(css("h1"))[0].starts_with("{arrived} of 5 delivered")
}

test "a day on which nobody arrives leaves five outlines, and still has its accounts" {
  tab = open_story(none_delivered())
  expect tab.texts(css("h1")) == ["0 of 5 delivered, 0 without a dent"]
  expect tab.count(css(".parlor .missing")) == 5
  expect tab.texts(css(".verdict"))
    == ["The warden spends another evening on the floor. Any climb can be lived again."]
  expect tab.texts(css(".account[data-porter=ilse] .closing")) == ["Had a stove. Had no matches."]
  expect tab.has_text(
    css(".account[data-porter=odile]"),
    "I ignored the bridge, and sailed the bathtub across.",
  )
}

test "the line under the heading fits the day" {
  short = open_story(four_delivered())
  expect short.texts(css(".verdict"))
    == ["The warden leaves a lamp in the window. Live a climb again, and bring the rest home."]
  short.close()

  tab = open_story(played(perfect_day))
  expect tab.texts(css(".verdict"))
    == ["A perfect day. The warden wipes away a tear, and mentions a piano."]

  click_through(tab, "{impatient_odile}, Open the guest book")
  expect tab.texts(css(".verdict"))
    == ["The warden turns the dents to the wall. There is a way to do it with none."]
}

test "living a climb again rewrites the book" {
  tab = open_story(played(perfect_day))
  click_through(tab, impatient_odile)
  tab.click("Open the guest book")
  expect tab.texts(css("h1")) == ["5 of 5 delivered, 4 without a dent"]
  expect tab.count(css(".parlor [data-load=bathtub] .plaster")) == 1
  expect tab.texts(css(".closing")).last() == "She leaks, but outward, which makes a change."
}

test "a worse climb can be thrown away" {
  tab = open_story(played(perfect_day))
  click_through(tab, impatient_odile)
  click_through(tab, "Keep the old climb instead, Give it up")
  expect tab.texts(css("h1")) == ["5 of 5 delivered, 5 without a dent"]
}

test "keeping the old climb asks first, once the new one has a choice in it" {
  tab = open_story(played(perfect_day))
  book = tab.texts(css(".account"))
  click_through(tab, "Live Matteo's climb again, Keep the old climb instead")
  expect not tab.is_visible("Give up this climb?") and tab.texts(css(".account")) == book

  click_through(tab, "Live Matteo's climb again, Sit for a while")
  (screen, saved) = (tab.screen(), tab.stored(:local, "story"))
  tab.click("Keep the old climb instead")
  expect tab.is_visible("Give up this climb?")
  tab.press("u")
  tab.press("1")
  tab.click("Cancel")
  expect tab.screen() == screen and tab.stored(:local, "story") == saved

  click_through(tab, "Keep the old climb instead, Give it up")
  expect tab.texts(css(".account")) == book
}

test "starting over asks first" {
  tab = open_story(played(perfect_day))
  click_through(tab, "Start a new story, Cancel")
  expect tab.count(css(".account")) == 5
  click_through(tab, "Start a new story, Tear them out")
  expect tab.is_visible("Pick up the sofa")
}

test "each porter has their own face, in the hut and on the mountain" {
  tab = open_story(played(perfect_day))
  for porter in Porter.all {
    face = "[data-face={porter.name}]"
    expect tab.count(css(".parlor [data-load={porter.load.name}] {face}")) == 1
    expect tab.count(css(".figure[data-porter={porter.name}] {face}")) == 1
  }

  outlines = Porter.all.map(porter => {
    tab.attribute(css(".parlor [data-face={porter.name}] path:nth-of-type(2)"), "d") else never
  })

  expect Set.of(outlines).size == 5
}

const berta_at_the_dairy = "Go back to here: Berta at the Dairy"

test "going back begins a new climb with the earlier choices, as the book told them" {
  tab = open_story(four_delivered())
  expect tab.texts(css("h1")) == ["4 of 5 delivered, 3 without a dent"]
  (book, italics) = (tab.texts(css(".account")), tab.texts(css(".account .improvised")))
  expect italics.has("I made for the Footbridge.")

  click_through(tab, berta_at_the_dairy)
  expect time_shown(tab) == "9:50"
  expect options(tab) == ["Greet Anselm", "Borrow Anselm's blanket"]
  expect spelled_out((saved_story(tab) else never).records[0])
    == "Take nothing, Footbridge, Inch along, Help Anselm through, Dairy"

  tab.click("Undo")
  expect time_shown(tab) == "9:30" and options(tab) == ["Make for the Dairy"]

  click_through(tab, "Keep the old climb instead, Give it up")
  expect tab.texts(css(".account")) == book and tab.texts(css(".account .improvised")) == italics
}

test "the book can only go back to a place where the porter chose something" {
  tab = open_story(four_delivered())
  expect tab.texts(css("[data-porter=berta] h4")).last() == "17:40 · Glacier"
  expect tab.texts(css("[data-porter=berta] .go-back")) == List.filled(5, "Go back to here")
  expect tab.is_visible("Go back to here: Berta at the Chapel")
  expect not tab.is_visible("Go back to here: Berta on the Glacier")
  for porter in Porter.all {
    expect not tab.is_visible("Go back to here: {porter.title} at the Hut")
  }
}

test "going back by keyboard sets the clock at once, and then gives the question the focus" {
  tab = open_story(four_delivered())
  tab.press_in(berta_at_the_dairy, "enter")
  expect time_shown(tab) == "9:50" and options(tab) == []
  wait(1s)
  expect tab.is_focused(css(".turn")) and options(tab).size == 2
}

test "going back and carrying on at once tells the same day, with that porter's choices as mine" {
  tab = open_story(four_delivered())
  others = css(".account:not([data-porter=berta]) .improvised")
  (book, italics) = (tab.texts(css(".account")), tab.texts(others))
  expect tab.count(css("[data-porter=berta] .improvised")) > 0 and not italics.is_empty()

  click_through(tab, berta_at_the_dairy)
  tab.press("c")
  tab.press("s")
  tab.click("Open the guest book")
  expect tab.texts(css(".account")) == book and tab.texts(others) == italics
  expect tab.count(css("[data-porter=berta] .improvised")) == 0
}

test "a porter who carries on improvises from the old climb's temperament" {
  tab = open_story(four_delivered())
  click_through(tab, "Go back to here: Matteo at the Dairy")
  expect time_shown(tab) == "9:30"
  click_through(tab, "Sit for a while")

  // The new climb isn't bold, but the old one was.
  expect tab.texts(css(".roster [data-porter=matteo] .trait")) == ["kind"]

  click_through(tab, "Carry on as before")
  day = (saved_story(tab) else never).day()
  expect timetable(day, :matteo, :dairy).map(((_, choice)) => choice).has(:toward(:berta, :greet))
  expect timetable(day, :matteo, :larches)[0] == ("12:10", :cross(:rush))
  expect timetable(day, :matteo, :ridge).map(((_, choice)) => choice)
    == [:toward(:odile, :help), :cross(:attempt), :force]
  expect day.scene.walker(:matteo).dents == 2
  expect tab.texts(css(".fate"))[3] == "Matteo spent the night on the Ridge."
  expect not tab.is_visible("Carry on as before")

  tab.click("Undo")
  expect time_shown(tab) == "16:20"
  expect options(tab) == ["Wait for help", "Force it"]

  click_through(tab, "Carry on as before, Open the guest book")
  expect tab.texts(css("h1")) == ["3 of 5 delivered, 3 without a dent"]
}

test "a climb that's lived again from dawn can be carried on from its first question" {
  tab = open_story(four_delivered())
  book = tab.texts(css(".account"))
  click_through(tab, "Live Odile's climb again, Carry on as before, Open the guest book")
  expect tab.texts(css(".account")) == book
}

const edge_around_ilse = "Go back to here: Odile on the Footbridge, Edge around Ilse"

test "carrying on doesn't do what I went back to undo, even after a reload or in another tab" {
  first = open_story(only_the_mirror())
  expect first.texts(css("h1")) == ["1 of 5 delivered, 1 without a dent"]
  expect first.has_text(css(".account[data-porter=odile]"), "I stepped lightly over Ilse")

  click_through(first, edge_around_ilse)
  if each(false, true) { first.reload() }
  tab = if each(false, true) { open_tab("/") } else { first }
  click_through(tab, "Carry on as before, Open the guest book")
  day = (saved_story(tab) else never).day()
  expect timetable(day, :odile, :footbridge) == [
    ("8:20", :toward(:ilse, :go_around)),
    ("8:30", :cross(:stroll)),
    ("8:40", :walk(:from_footbridge)),
  ]
  expect day.scene.walker(:ilse).dents == 0
  expect tab.has_text(css(".account[data-porter=odile]"), "I went around Ilse")
  expect not tab.has_text(css(".account[data-porter=odile]"), "I stepped lightly over Ilse")
}

test "undoing my answer lets the old choice stand again" {
  tab = open_story(only_the_mirror())
  book = tab.texts(css(".account"))
  click_through(tab, edge_around_ilse)
  click_through(tab, "Undo, Carry on as before, Open the guest book")
  day = (saved_story(tab) else never).day()
  expect timetable(day, :odile, :footbridge)[0] == ("8:20", :toward(:ilse, :climb_over))
  expect day.log == only_the_mirror().day().log and tab.texts(css(".account")) == book
}
