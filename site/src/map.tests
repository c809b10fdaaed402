import test_tabs { BrowserTab, css, open_tab, wait }
import ./browsing { begin, click_through, open_story, options, time_shown }
import ./crowds { crowd_at }
import ./mountain { Place }
import ./narration { sentence }
import ./playing { answer }
import ./stories { crowded_larches, four_delivered, kind_berta }

with test_tabs

test "the map has every place and trail" {
  tab = open_tab("/")
  expect tab.count(css(".signpost")) == 9
  expect tab.count(css(".trail")) == 11
}

test "the signposts warn about the player's own load" {
  expect begin().texts(css(".fit")) == ["awkward", "awkward", "hopeless", "awkward", "hopeless"]
}

test "equipment is drawn where it was left" {
  tab = begin()
  expect tab.count(css("[data-place=station] [data-gear=rope]")) == 1
  click_through(tab, "Take the rope, Footbridge, Use the rope")
  expect tab.count(css(".map [data-gear=rope]")) == 0
  click_through(tab, "Leave the rope")
  expect tab.count(css("[data-place=footbridge] [data-gear=rope]")) == 1
}

test "a walk plays out on the map before the next question comes" {
  tab = begin()
  berta = css(".figure[data-porter=berta]")
  click_through(tab, "Take nothing, Take the ferry and leave it, Press on")
  tab.click("Make for the Gully")
  wait(900ms)
  expect options(tab) == [] and tab.is_visible("You are bound for the Gully…")
  expect time_shown(tab) == "9:20"

  wait(1s)
  expect time_shown(tab) == "10:00"
  expect tab.attribute(berta, "transform") == "translate(455.0 478.0)"
  click_through(tab, "Try it anyway")
  expect tab.count(css(".figure.stuck")) == 1
  click_through(tab, "Force it")
  expect tab.count(css(".figure.stuck")) == 0 and tab.count(css(".figure .plaster")) == 1
}

test "Undo in the middle of a walk goes back to the fork, and stays there" {
  tab = begin()
  click_through(tab, "Take nothing, Take the ferry and leave it, Press on")
  tab.click("Make for the Gully")
  wait(500ms)
  tab.click("Undo")
  wait(200ms)
  expect time_shown(tab) == "8:40"
  expect options(tab) == ["Make for the Gully", "Make for the Larch Wood"]
}

test "someone who asks for less motion sees the porter arrive at once" {
  tab = begin()
  tab.set_reduced_motion(true)
  click_through(tab, "Take nothing")
  tab.click("Make for the Footbridge")
  expect time_shown(tab) == "8:30"
}

test "between climbs the day runs backward, and then the next porter is asked" {
  tab = begin()
  click_through(tab, kind_berta)
  tab.click("Wake up as Anselm")
  wait(500ms)
  expect tab.is_visible("The same morning begins again…") and options(tab) == []
  expect tab.count(css(".figure.stuck")) == 1

  wait(2s)
  expect time_shown(tab) == "8:20"
  expect tab.count(css(".figure.stuck")) == 0
  expect options(tab)
    == ["Take the blanket", "Take the crampons", "Take nothing", "Sit for a while"]
}

const desktop_and_phone = [(1280, 800), (360, 740)]

// The pointer can't be put on a point of some words if anything is drawn over them there.
fn point_all_over(tab: BrowserTab, words: Str) {
  box = tab.bounding_box(words)
  for step in 1..10 {
    tab.point_at(words, box.width * F64(step) / 10.0, box.height / 2.0)
  }
}

test "porters who are bound for the Larch Wood hide neither its sign nor its warning" {
  set_time_limit(120s)
  tab = open_story(four_delivered())
  click_through(tab, "Go back to here: Berta at the Dairy")
  for name in ["ilse", "matteo", "odile"] {
    expect tab.has_text(css(".roster [data-porter={name}]"), "bound for the Larch Wood")
  }

  for (width, height) in desktop_and_phone {
    tab.resize(width, height)
    point_all_over(tab, css("[data-place=larches] .name", text: "Larch Wood"))
    point_all_over(tab, css("[data-place=larches] .fit text", text: "awkward"))
  }
}

// Points at some words on each of these places' signs wherever a porter overlaps them, and says how
// often that was.
fn point_past_porters(tab: BrowserTab, places: [Place], words: Str) -> Int {
  porters = tab.bounding_boxes(css(".figure"))
  var overlaps = 0
  for index, box in tab.bounding_boxes(css(".signpost {words}")) {
    for porter in porters.filter(porter => porter.overlaps(box)) {
      from = max(porter.x - box.x, 0.0)
      to = min(porter.x + porter.width - box.x, box.width)
      target = css("[data-place={places[index].name}] {words}")
      tab.point_at(target, (from + to) / 2.0, box.height / 2.0)
      overlaps += 1
    }
  }

  overlaps
}

test "wherever the porters are at a question, every sign and warning can be read" {
  set_time_limit(120s)
  tab = open_story(four_delivered())
  (width, height) = desktop_and_phone[each(0..2)]
  tab.resize(width, height)
  click_through(tab, "Live {each("Berta", "Odile")}'s climb again, Carry on as before")
  var overlaps = 0
  while not tab.is_disabled("Undo") {
    tab.click("Undo")
    overlaps += point_past_porters(tab, Place.all, ".name")
    overlaps += point_past_porters(tab, Place.all.filter(place => place.is_obstacle), ".fit text")
  }

  expect overlaps > 0
}

// A figure is a porter with their load, and whatever they're saying.
fn expect_five_whole(tab: BrowserTab, map: Str) {
  picture = tab.bounding_box(css(map))
  figures = tab.bounding_boxes(css("{map} .figure"))
  expect figures.size == 5
  for figure in figures {
    expect picture.x <= figure.x and figure.x + figure.width <= picture.x + picture.width
    expect picture.y <= figure.y and figure.y + figure.height <= picture.y + picture.height
  }
}

test "with all five in the Larch Wood, I can see myself and the others" {
  set_time_limit(120s)
  tab = open_story(crowded_larches())
  (width, height) = each((360, 740), (1024, 768))
  tab.resize(width, height)
  expect time_shown(tab) == "14:00"
  expect tab.texts(css(".figure[data-porter=odile] .bubble")) == ["You"]
  expect_five_whole(tab, ".map")
  point_all_over(tab, css(".bubble text", text: "You"))
}

test "all five are in the picture of a meeting in that crowd" {
  set_time_limit(120s)
  var story = crowded_larches()
  answer(
    edit story,
    "Block Berta's way, Greet Anselm, Greet Ilse, Block Matteo's way, Chapel, Greet Anselm, Greet Ilse, Press on",
  )
  tab = open_story(story)
  (width, height) = each((360, 740), (1024, 768))
  tab.resize(width, height)
  tab.click("Open the guest book")
  tab.click(
    css(".account[data-porter=odile] .meeting", text: "At 14:00 in the Larch Wood Berta found me.")
  )
  expect_five_whole(tab, "dialog .map")
}

// Porters are drawn largest up to 576 wide, and the map is at its narrowest in a tall window.
const windows = [(360, 740), (576, 900), (577, 900), (740, 360), (1024, 768), (1024, 1366)]

test "at every place and in any window, a crowd of five is whole on the map and in a close-up" {
  set_time_limit(120s)
  place = Place.all.filter(place => place != :hut)[each(0..Place.all.size - 1)]
  story = crowd_at(place)
  meeting = story.day().log.first_where(
    entry => entry.deed is :met(_)
      and entry.place() == place
      and entry.scene.company(entry.porter).size == 4
  ) else never
  tab = open_story(story)
  tab.type("Time of day", "{meeting.scene.now}")
  tab.click(
    css(
      ".account[data-porter={meeting.porter.name}] .meeting",
      text: sentence(meeting, meeting.porter),
    )
  )
  for (width, height) in windows {
    tab.resize(width, height)
    expect_five_whole(tab, ".replay .map")
    expect_five_whole(tab, "dialog .map")
  }
}

test "the page's clock covers nobody on the Ridge, which is the place nearest to it" {
  set_time_limit(120s)
  var story = crowd_at(:ridge)
  story.go_back(:odile, :ridge)
  tab = open_story(story)
  expect tab.has_text(css(".situation"), "Here is Berta")
  for (width, height) in windows.list() + [(412, 900), (833, 480), (900, 580)] {
    tab.resize(width, height)
    clock = tab.bounding_box(css(".watch"))
    expect not tab.bounding_boxes(css(".figure")).any(figure => figure.overlaps(clock))
  }
}
