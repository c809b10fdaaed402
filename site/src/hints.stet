// The hint under each option. To warn of the night, it plays the choice out on a copy of the scene,
// and to say whether a loan would be wasted, it searches the borrower's record.
import ./choices { Choice, Decision }
import ./clock { duration_text, dusk, time_text }
import ./cues { is_benighted }
import ./effects { arrive, carry_out, minutes_for }
import ./equipment { Gear, tool_for }
import ./meetings { block_minutes }
import ./memory { recorded_answer }
import ./mountain { Place, Trail, fit, trails_from }
import ./narration { at }
import ./porters { Load, Porter }
import ./records { Records, record_of }
import ./scene { Scene, Walker }
import ./turns { Prompt }
import ./wording { label }

// What the player should know before they choose this.
pub fn hint(choice: Choice, prompt: Prompt, scene: Scene, records: Records) -> Text {
  usual = usual_hint(choice, prompt, scene, records)
  if choice == :wait_for_help { return usual }

  camp = camp_ahead(choice, prompt.porter, scene) else return usual
  if prompt.topic == :route { return night_warning(at(camp)) }
  if choice == :halt(:rest) or usual.is_empty() { return night_warning("here") }
  "{usual} {night_warning("here")}"
}

fn night_warning(whereabouts: Str) -> Text {
  "Without the lantern, you'll spend the night {whereabouts}."
}

// Where the dark would stop the porter at the end of this choice, if nobody else did anything.
fn camp_ahead(choice: Choice, porter: Porter, take scene: Scene) -> Place? {
  carry_out(edit scene, porter, choice)
  if scene.walker(porter).stage is :walking(_, _) {
    scene.now = scene.walker(porter).busy_until
    arrive(edit scene, porter)
  }

  walker = scene.walker(porter)
  if walker.place != :hut and is_benighted(scene, porter) { walker.place } else { none }
}

fn usual_hint(choice: Choice, prompt: Prompt, scene: Scene, records: Records) -> Text {
  (load, place) = (prompt.porter.load, prompt.place)
  match choice {
    :halt(:pack(gear) | :pocket(gear)) | :keep(gear) | :toward(_, :borrow(gear)) =>
      usefulness(gear, prompt.porter, scene)
    :toward(other, :lend(gear)) => loan_hint(gear, other, scene, record_of(records, other))
    :halt(:favor) => match scene.kit.held_by(:place(place)).first() {
      some(gear) => "Earns the {gear.name}. {usefulness(gear, prompt.porter, scene)}"
      none => "There's nothing left to pay you with."
    }
    :toward(_, :greet) => "You both carry on as you were."
    :toward(other, :help) => "Gets the {other.load.name} past here safely."
    :halt(:rest) => "Lets the others catch up, or get ahead."
    :walk(trail) if trail.to.is_obstacle => forecast(trail, prompt.porter, scene)
    :ferry(true) => "It will be back by {time_text(scene.now + minutes_for(choice, :ready))}."
    :ferry(false) => "Everyone after you will have to walk."
    :cross(:rush) | :force => "Dents the {load.name}."
    :cross(:attempt) => "You will get stuck."
    :wait_for_help if scene.now >= dusk => "Nobody is rescued after dark, so this ends your day."
    :wait_for_help if scene.walkers.any(walker => walker.stage == :untold) =>
      "Until dusk, if need be. Someone you have yet to be may come by."
    :wait_for_help => "Until dusk, if need be. One of the others may come by."
    :toward(other, :block) => "Holds {other.title} up for {duration_text(block_minutes)}."
    :toward(other, :climb_over) => "Dents the {other.load.name}."
    else => ""
  }
}

fn usefulness(gear: Gear, porter: Porter, scene: Scene) -> Text {
  if gear == :lantern { return "Nobody can set off after dark without it." }

  load = porter.load
  helped = places_helped(gear, porter, scene)
  if helped.is_empty() { "The {load.name} won't need {gear.pronoun}." } else { helps(load, helped) }
}

// These come from the lowest up.
fn places_helped(gear: Gear, porter: Porter, scene: Scene) -> List<Place> {
  scene.walker(porter).places_ahead().filter(place => gear.helps(porter.load, place))
}

fn helps(load: Load, places: [Place]) -> Text {
  "Helps the {load.name} {places.map(at).join(" and ")}."
}

// A borrower repeats their recorded choices, tool or no tool.
fn loan_hint(gear: Gear, borrower: Porter, scene: Scene, record: [Decision]) -> Text {
  walker = scene.walker(borrower)
  helped = places_helped(gear, borrower, scene)
  if helped.all(place => choice_without_tool(place, walker, record) is none) {
    return usefulness(gear, borrower, scene)
  }

  sentences = helped.map(place => {
    chosen = choice_without_tool(place, walker, record) else return helps(borrower.load, [place])
    "Would help the {borrower.load.name} {at(place)}, but as {borrower.title} you chose “{label(chosen, place)}”."
  })

  sentences.join(" ")
}

// The recorded choice that takes a porter around an obstacle ahead, or over it without its tool.
fn choice_without_tool(obstacle: Place, walker: Walker, record: [Decision]) -> Choice? {
  approach = Trail.all.first_where(trail => trail.to == obstacle) else never
  has_left_the_fork = walker.place == obstacle
  if not has_left_the_fork
      and recorded_answer(record, approach.from, :route) is some(route)
      and route != :walk(approach) {
    return route
  }

  crossing = try recorded_answer(record, obstacle, :crossing)
  if crossing is :cross(:use_tool(_)) { none } else { crossing }
}

fn forecast(trail: Trail, porter: Porter, scene: Scene) -> Text {
  onward = trails_from(trail.to)[0]
  "{prospects(trail.to, porter, scene)} Then {duration_text(onward.minutes)} to the {onward.to.title}."
}

fn prospects(place: Place, porter: Porter, scene: Scene) -> Text {
  load = porter.load
  if fit(load, place) == :easy { return "Easy with a {load.name}." }

  tool = tool_for(load, place) else return "It looks very nearly wide enough for a {load.name}."
  if scene.kit.holds(porter, tool) { return "Your {tool.name} will see you through." }
  if scene.kit.lies_at(place, tool) { return "Someone has left the {tool.name} there." }
  if fit(load, place) == :awkward {
    "Awkward without the {tool.name}."
  } else {
    "You'll stick without the {tool.name}, or help."
  }
}
