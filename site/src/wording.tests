import ./cues { cue_for }
import ./day { Day, Entry, perform, play_out, tell }
import ./narration { sentence }
import ./playing { first_choices, lived_either_way, patchworks, played, questions_of }
import ./scene { dawn }
import ./stories { perfect_day }

test "the last porter isn't told to wait for someone whom the player has yet to be" {
  day = played(perfect_day[..4].list() + [first_choices(10, perfect_day[4])]).day()
  prompt = day.prompt else never
  expect prompt.topic == :jam
  expect advice(:wait_for_help, prompt, day.scene, day.records)
    == "Until dusk, if need be. One of the others may come by."
}

test "a wait only holds out hope of a later porter while there's one left to live" {
  cast = Porter.all[..=each(0..Porter.all.size)]
  prompt = Prompt { porter: cast[each(0..cast.size)], place: :gully, topic: :jam, options: [] }
  expect advice(:wait_for_help, prompt, dawn(cast), []).contains("yet to be") == (cast.size < 5)
}

test "a halt warns of the night if it lasts until 16:30, unless the lantern is already in hand" {
  var scene = dawn([:berta])
  (pause, minutes) = each((Pause.press_on, 10), (Pause.rest, 40))
  ends_at = each(16 * 60 + 20, 16 * 60 + 30, 16 * 60 + 40, 19 * 60)
  scene.now = ends_at - minutes
  has_lantern = each(false, true)
  if has_lantern { scene.kit.hand(:lantern, :porter(:berta)) }

  prompt = Prompt { porter: :berta, place: :chapel, topic: :halt, options: [] }
  expect advice(:halt(pause), prompt, scene, []).contains("spend the night")
    == (ends_at != 16 * 60 + 20 and not has_lantern)
}

// Plays a choice out by the day's own rules, with everyone else standing still, and says where the
// porter camps if that comes before they can do anything about it.
fn camp_after(choice: Choice, prompt: Prompt, take scene: Scene) -> Place? {
  porter = prompt.porter
  perform(edit scene, porter, :chose(prompt.topic, choice))
  while scene.walker(porter).is_climbing() {
    scene.now = scene.walker(porter).busy_until
    match cue_for(scene, porter) {
      :arrive => perform(edit scene, porter, :arrived)
      :get_through => perform(edit scene, porter, :got_through)
      :ask(:packing(gear)) => perform(edit scene, porter, :chose(:packing(gear), :keep(gear)))
      :ask(_) => return none
      :camp => return scene.walker(porter).place
    }
  }

  none
}

test "an option warns of the night just when the porter would have to camp after it" (seed: u64) {
  for records in patchworks(seed) {
    for (prompt, scene) in questions_of(tell(records, none)) {
      for choice in prompt.options {
        hint = advice(choice, prompt, scene, records)
        camp = if choice == :wait_for_help { none } else { camp_after(choice, prompt, scene) }
        expect hint.contains("spend the night") == (camp is not none)

        place = camp else continue
        if prompt.topic == :route {
          expect hint == "Without the lantern, you'll spend the night {at(place)}."
        } else {
          by_daylight = if choice == :halt(:rest) {
            ""
          } else {
            advice(choice, prompt, at_noon(scene), records)
          }

          expect hint == "{by_daylight} Without the lantern, you'll spend the night here.".trim()
        }
      }
    }
  }
}

fn at_noon(take scene: Scene) -> Scene {
  scene.now = 12 * 60
  for edit walker in scene.walkers { walker.busy_until = scene.now }

  scene
}

// The hint for lending Berta the rope, where she's yet to halt or to cross.
fn rope_hint(place: Place, record: List<Decision>) -> Text {
  var scene = dawn([:berta, :anselm])
  scene.walkers[Int(Porter.berta)].place = place
  scene.begin(:berta, if place.is_obstacle { :facing } else { :halting }, 0)
  prompt = Prompt { porter: :anselm, place, topic: :meeting(:berta), options: [] }
  advice(:toward(:berta, :lend(:rope)), prompt, scene, [record])
}

test "if a loan would be wasted anywhere, each place gets its own sentence, from the lowest up" {
  ferry = Decision { place: :station, choice: :ferry(false) }
  roped = Decision { place: :footbridge, choice: :cross(:use_tool(:rope)) }
  pinned = Decision { place: :ridge, choice: :cross(:attempt) }
  by_ferry =
    "Would help the sofa on the Footbridge, but as Berta you chose “Take the ferry and leave it”."
  on_the_ridge = "Would help the sofa on the Ridge, but as Berta you chose “Try it anyway”."
  expect rope_hint(:station, [roped]) == "Helps the sofa on the Footbridge and on the Ridge."
  expect rope_hint(:station, [ferry]) == "{by_ferry} Helps the sofa on the Ridge."
  expect rope_hint(:station, [roped, pinned]) == "Helps the sofa on the Footbridge. {on_the_ridge}"
  expect rope_hint(:station, [ferry, pinned]) == "{by_ferry} {on_the_ridge}"

  // She has had to walk, and that fork is behind her.
  expect rope_hint(:footbridge, [ferry]) == "Helps the sofa on the Footbridge and on the Ridge."
}

// Whether this deed gets past the place, or turns away from it, with no use for a tool.
fn does_without(entry: Entry, place: Place) -> Bool {
  is_at_the_fork = Trail.all.any(trail => trail.from == entry.place() and trail.to == place)
  match entry.deed {
    :chose(_, :cross(crossing)) => entry.place() == place and crossing is not :use_tool(_)
    :chose(_, :walk(trail)) => is_at_the_fork and trail.to != place
    :chose(_, :ferry(_)) => is_at_the_fork
    else => false
  }
}

test "a loan's hint names each old choice that goes on to waste it, and cries no wolf" (seed: u64) {
  for records in patchworks(seed) {
    for (prompt, scene) in questions_of(tell(records, none)) {
      for choice in prompt.options {
        :toward(borrower, :lend(tool)) = choice else continue
        hint = advice(choice, prompt, scene, records)
        var lent = copy scene
        perform(edit lent, prompt.porter, :chose(prompt.topic, choice))
        later = play_out(lent, records, records).deeds.filter(entry => entry.porter == borrower)
        for place in Place.all.filter(place => tool.helps(borrower.load, place)) {
          caveat =
            "Would help the {borrower.load.name} {at(place)}, but as {borrower.title} you chose"
          for entry in later.filter(entry => does_without(entry, place)) {
            :chose(_, made) = entry.deed else never
            expect entry.is_improvised(records)
              or hint.contains("{caveat} “{label(made, entry.place())}”.")
          }

          // The hint goes by the record alone, so it can't know that the ferry will have gone.
          if later.any(
            entry => entry.place() == place and entry.deed is :chose(_, :cross(:use_tool(_)))
          ) {
            expect not hint.contains(caveat) or hint.contains("{caveat} “Take the ferry")
          }
        }
      }
    }
  }
}

// Every question and option of a day, and every deed as each porter would tell it.
fn all_that_is_said(day: Day) -> List<Text> {
  var said = List<Text>()
  for (prompt, scene) in questions_of(day) {
    said.push(situation(prompt, scene))
    for choice in prompt.options {
      said.push("{label(choice, prompt.place)}. {advice(choice, prompt, scene, day.records)}")
    }
  }

  said + day.log.flat_map(entry => Porter.all.filter_map(teller => sentence(entry, teller)))
}

test "nothing that's said of the crampons has \"it\", nor of other equipment \"them\"" (
  seed: u64,
  is_crowded: Bool,
) {
  for text in all_that_is_said(tell(lived_either_way(seed, is_crowded), none)) {
    // A loan's hint may end by quoting a choice, such as “Try it anyway”.
    words = text.cut_text("“").0.lower_ascii().replace(".", "").replace(",", "").words().list()
    if words.has("crampons") {
      expect not words.has("it") and not words.has("its")
    } else if Gear.all.any(gear => words.has(gear.name)) {
      expect not words.has("them") and not words.has("their")
    }
  }
}
