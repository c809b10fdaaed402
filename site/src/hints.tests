import test_tabs { BrowserTab, css }
import ./browsing { click_through, hint_for, hints_shown, open_story, options, time_shown }
import ./carrying_on { play_out }
import ./choices { Pause }
import ./cues { cue_for }
import ./day { tell }
import ./effects { perform }
import ./log { Entry }
import ./memory { Memory }
import ./playing { answer, first_choices, patchworks, played, questions_of }
import ./scene { dawn }
import ./stories { anselm_at_the_dairy, greedy_berta, greedy_berta_wedged, perfect_day }
import ./story { Story }

test "the last porter isn't told to wait for someone whom the player has yet to be" {
  day = played(perfect_day[..4].list() + [first_choices(10, perfect_day[4])]).day()
  prompt = day.prompt else never
  expect prompt.topic == :jam
  expect hint(:wait_for_help, prompt, day.scene, day.records)
    == "Until dusk, if need be. One of the others may come by."
}

test "a wait only holds out hope of a later porter while there's one left to live" {
  cast = Porter.all[..=each(0..Porter.all.size)]
  prompt = Prompt { porter: cast[each(0..cast.size)], place: :gully, topic: :jam, options: [] }
  expect hint(:wait_for_help, prompt, dawn(cast), []).contains("yet to be") == (cast.size < 5)
}

test "a halt warns of the night if it lasts until 16:30, unless the lantern is already in hand" {
  var scene = dawn([:berta])
  (pause, minutes) = each((Pause.press_on, 10), (Pause.rest, 40))
  ends_at = each(16 * 60 + 20, 16 * 60 + 30, 16 * 60 + 40, 19 * 60)
  scene.now = ends_at - minutes
  has_lantern = each(false, true)
  if has_lantern { scene.kit.hand(:lantern, :porter(:berta)) }

  prompt = Prompt { porter: :berta, place: :chapel, topic: :halt, options: [] }
  expect hint(:halt(pause), prompt, scene, []).contains("spend the night")
    == (ends_at != 16 * 60 + 20 and not has_lantern)
}

// Plays a choice out by the day's own rules, with everyone else standing still, and says where the
// porter camps if that comes before they can do anything about it.
fn camp_after(choice: Choice, prompt: Prompt, take scene: Scene) -> Place? {
  porter = prompt.porter
  perform(edit scene, porter, :chose(prompt.topic, choice))
  while scene.walker(porter).is_climbing() {
    scene.now = scene.walker(porter).busy_until
    match cue_for(scene, porter) {
      :arrive => perform(edit scene, porter, :arrived)
      :get_through => perform(edit scene, porter, :got_through)
      :ask(:packing(gear)) => perform(edit scene, porter, :chose(:packing(gear), :keep(gear)))
      :ask(_) => return none
      :camp => return scene.walker(porter).place
    }
  }

  none
}

test "an option warns of the night just when the porter would have to camp after it" (seed: u64) {
  for records in patchworks(seed) {
    for (prompt, scene) in questions_of(tell(records, none)) {
      for choice in prompt.options {
        words = hint(choice, prompt, scene, records)
        camp = if choice == :wait_for_help { none } else { camp_after(choice, prompt, scene) }
        expect words.contains("spend the night") == (camp is not none)

        place = camp else continue
        if prompt.topic == :route {
          expect words == "Without the lantern, you'll spend the night {at(place)}."
        } else {
          by_daylight = if choice == :halt(:rest) {
            ""
          } else {
            hint(choice, prompt, at_noon(scene), records)
          }

          expect words == "{by_daylight} Without the lantern, you'll spend the night here.".trim()
        }
      }
    }
  }
}

fn at_noon(take scene: Scene) -> Scene {
  scene.now = 12 * 60
  for edit walker in scene.walkers { walker.busy_until = scene.now }

  scene
}

// The hint for lending Berta the rope, where she's yet to halt or to cross.
fn rope_hint(place: Place, record: List<Decision>) -> Text {
  var scene = dawn([:berta, :anselm])
  scene.walkers[Int(Porter.berta)].place = place
  scene.begin(:berta, if place.is_obstacle { :facing } else { :halting }, 0)
  prompt = Prompt { porter: :anselm, place, topic: :meeting(:berta), options: [] }
  hint(:toward(:berta, :lend(:rope)), prompt, scene, [record])
}

test "if a loan would be wasted anywhere, each place gets its own sentence, from the lowest up" {
  ferry = Decision { place: :station, choice: :ferry(false) }
  roped = Decision { place: :footbridge, choice: :cross(:use_tool(:rope)) }
  pinned = Decision { place: :ridge, choice: :cross(:attempt) }
  by_ferry =
    "Would help the sofa on the Footbridge, but as Berta you chose “Take the ferry and leave it”."
  on_the_ridge = "Would help the sofa on the Ridge, but as Berta you chose “Try it anyway”."
  expect rope_hint(:station, [roped]) == "Helps the sofa on the Footbridge and on the Ridge."
  expect rope_hint(:station, [ferry]) == "{by_ferry} Helps the sofa on the Ridge."
  expect rope_hint(:station, [roped, pinned]) == "Helps the sofa on the Footbridge. {on_the_ridge}"
  expect rope_hint(:station, [ferry, pinned]) == "{by_ferry} {on_the_ridge}"

  // She has had to walk, and that fork is behind her.
  expect rope_hint(:footbridge, [ferry]) == "Helps the sofa on the Footbridge and on the Ridge."
}

// Whether this deed gets past the place, or turns away from it, with no use for a tool.
fn does_without(entry: Entry, place: Place) -> Bool {
  is_at_the_fork = Trail.all.any(trail => trail.from == entry.place() and trail.to == place)
  match entry.deed {
    :chose(_, :cross(crossing)) => entry.place() == place and crossing is not :use_tool(_)
    :chose(_, :walk(trail)) => is_at_the_fork and trail.to != place
    :chose(_, :ferry(_)) => is_at_the_fork
    else => false
  }
}

test "a loan's hint names each old choice that goes on to waste it, and cries no wolf" (seed: u64) {
  for records in patchworks(seed) {
    for (prompt, scene) in questions_of(tell(records, none)) {
      for choice in prompt.options {
        :toward(borrower, :lend(tool)) = choice else continue
        words = hint(choice, prompt, scene, records)
        var lent = copy scene
        perform(edit lent, prompt.porter, :chose(prompt.topic, choice))
        memory = Memory.whole(records[Int(borrower)])
        later =
          play_out(lent, records, borrower, memory).deeds.filter(entry => entry.porter == borrower)
        for place in Place.all.filter(place => tool.helps(borrower.load, place)) {
          caveat =
            "Would help the {borrower.load.name} {at(place)}, but as {borrower.title} you chose"
          for entry in later.filter(entry => does_without(entry, place)) {
            :chose(_, made) = entry.deed else never
            expect entry.is_improvised(records)
              or words.contains("{caveat} “{label(made, entry.place())}”.")
          }

          // The hint goes by the record alone, so it can't know that the ferry will have gone.
          if later.any(
            entry => entry.place() == place and entry.deed is :chose(_, :cross(:use_tool(_)))
          ) {
            expect not words.contains(caveat) or words.contains("{caveat} “Take the ferry")
          }
        }
      }
    }
  }
}

// The rest read the hints on the page.

const night_here = "Without the lantern, you'll spend the night here."

test "a route that ends after dark says so, and so does forcing a way out" with test_tabs {
  tab = open_story(played([
    "Take the crampons, Take the ferry and send it back, Sit for a while, Larch Wood, Inch along, Chapel, Press on",
  ]))
  expect time_shown(tab) == "14:40"
  expect hint_for(tab, "Make for the Glacier")
    == "Without the lantern, you'll spend the night on the Glacier."
  expect hint_for(tab, "Make for the Ridge")
    == "You'll stick without the rope, or help. Then 40 min to the Hut."

  click_through(tab, "Ridge, Try it anyway")
  expect time_shown(tab) == "16:10"
  expect hint_for(tab, "Force it") == "Dents the sofa. {night_here}"
  expect hint_for(tab, "Wait for help")
    == "Until dusk, if need be. Someone you have yet to be may come by."
}

test "sitting down at the Chapel until dark is warned of, and so is going on without the lantern"
    with test_tabs {
  tab = open_story(played([
    "Sit for a while, Footbridge, Inch along, Dairy, Catch the goat, Larch Wood, Inch along, Chapel",
  ]))
  expect time_shown(tab) == "16:00"
  expect options(tab) == ["Hang the bell", "Pocket the lantern", "Press on", "Sit for a while"]
  expect hints_shown(tab) == [
    "Earns the lantern. Nobody can set off after dark without it.",
    "Nobody can set off after dark without it.",
    "",
    night_here,
  ]

  click_through(tab, "Press on")
  expect hints_shown(tab) == [
    "Without the lantern, you'll spend the night on the Ridge.",
    "Without the lantern, you'll spend the night on the Glacier.",
  ]

  click_through(tab, "Undo, Pocket the lantern")
  expect hints_shown(tab) == [
    "You'll stick without the rope, or help. Then 40 min to the Hut.",
    "Awkward without the crampons. Then 50 min to the Hut.",
  ]
}

test "a late walk to the Chapel is only warned of if the lantern has gone" with test_tabs {
  (berta_goes_on, expected) = each(
    (
      "Pocket the lantern, Glacier, Inch along, Hut",
      "Without the lantern, you'll spend the night at the Chapel.",
    ),
    ("Press on, Glacier, Inch along", ""),
  )
  tab = open_story(played([
    "Take nothing, Take the ferry and send it back, Press on, Larch Wood, Inch along, Chapel, {berta_goes_on}",
    "Sit for a while, Footbridge, Inch along, Dairy, Sit for a while, Larch Wood, Try it anyway, Force it",
  ]))
  expect time_shown(tab) == "15:20"
  expect hint_for(tab, "Make for the Chapel") == expected
}

// At 10:10 at the Dairy, Anselm can lend Berta the rope.
fn before_the_loan(berta_goes_on: Str) -> Story {
  played([
    "Sit for a while, Footbridge, Take it at a run, Dairy, {berta_goes_on}",
    "Greet Berta, Take the rope, Footbridge, Inch along, Dairy",
  ])
}

const to_the_lantern = "Catch the goat, Larch Wood, Take it at a run, Chapel, Pocket the lantern"
const stuck_on_the_ridge = "{to_the_lantern}, Ridge, Try it anyway, Wait for help"

test "a loan's hint says if I chose, as the borrower, to do without the tool" with test_tabs {
  (berta_goes_on, expected) = each(
    (
      stuck_on_the_ridge,
      "Would help the sofa on the Ridge, but as Berta you chose “Try it anyway”.",
    ),
    (
      "{to_the_lantern}, Glacier, Inch along, Hut",
      "Would help the sofa on the Ridge, but as Berta you chose “Make for the Glacier”.",
    ),
    ("Sit for a while, Gully, Try it anyway, Wait for help", "Helps the sofa on the Ridge."),
  )
  tab = open_story(before_the_loan(berta_goes_on))
  expect time_shown(tab) == "10:10"
  expect hint_for(tab, "Lend Berta the rope") == expected
}

test "the borrower still repeats my old choice, and spends the night holding the rope"
    with test_tabs {
  var story = before_the_loan(stuck_on_the_ridge)
  answer(
    edit story,
    "Lend Berta the rope, Press on, Larch Wood, Greet Berta, Try it anyway, Wait for help",
  )
  tab = open_story(story)
  expect tab.texts(css(".fate"))[0] == "Berta spent the night on the Ridge."
  expect tab.count(css(".roster [data-porter=berta] [data-gear=rope]")) == 1
}

test "crampons that are no more use are called them, and keeping them at dusk warns of the night"
    with test_tabs {
  tab = open_story(played([
    "Take the crampons, Take the ferry and send it back, Press on, Larch Wood, Inch along, Chapel, Press on, Glacier, Use the crampons",
  ]))
  expect time_shown(tab) == "16:30"
  expect hint_for(tab, "Keep the crampons") == "The sofa won't need them. {night_here}"
  expect hint_for(tab, "Leave the crampons") == night_here
}

test "no tool gets a sofa up the Gully, so its hint names none" with test_tabs {
  tab = open_story(played([greedy_berta]))
  expect time_shown(tab) == "8:40"
  expect hint_for(tab, "Make for the Gully")
    == "It looks very nearly wide enough for a sofa. Then 1 h 10 to the Chapel."
}

test "a favor whose reward has gone says so, and an easy route says that it's easy" with test_tabs {
  tab = open_story(played([greedy_berta_wedged, anselm_at_the_dairy]))
  expect time_shown(tab) == "9:20"
  expect hint_for(tab, "Catch the goat") == "There's nothing left to pay you with."

  click_through(tab, "Catch the goat")
  expect tab.texts(css(".report")).has("I caught the dairymaid's goat, for nothing.")
  expect hint_for(tab, "Make for the Gully") == "Easy with a clock. Then 1 h 10 to the Chapel."
}

test "a route's hint tells of a tool that was left there, and the tool is then on offer"
    with test_tabs {
  tab = open_story(played([
    "Take the rope, Footbridge, Use the rope, Leave the rope, Dairy, Press on, Gully, Try it anyway, Wait for help",
    "Sit for a while",
  ]))
  expect time_shown(tab) == "9:00"
  expect hint_for(tab, "Make for the Footbridge")
    == "Someone has left the rope there. Then 20 min to the Dairy."

  click_through(tab, "Footbridge")
  expect options(tab).has("Use the rope")
}
