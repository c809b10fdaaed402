// How a question and its options are put to the player.
import ./choices { Choice, Crossing, Decision, Gesture, Pause }
import ./clock { duration_text, dusk, time_text }
import ./cues { is_benighted }
import ./day { Prompt, Records, record_of }
import ./effects { arrive, carry_out, minutes_for }
import ./equipment { Gear, tool_for }
import ./meetings { block_minutes }
import ./memory { recorded_answer }
import ./mountain { Place, Trail, fit, trails_from }
import ./narration { at }
import ./porters { Load, Porter }
import ./scene { Scene, Stage, Walker }
import ./temperament { Conduct }

pub fn situation(prompt: Prompt, scene: Scene) -> Text {
  load = prompt.porter.load.name
  match prompt.topic {
    :halt => halt_text(prompt.place, scene.favors_done.has(prompt.place))
    :route => route_text(prompt.place, scene.is_ferry_in())
    :crossing => "{obstacle_text(prompt.place)} " + match fit(prompt.porter.load, prompt.place) {
      :easy => "For a {load}, it's no trouble at all."
      :awkward => "The {load} will go, but not gladly."
      :hopeless => "It was not made for a {load}."
    }
    :jam => "The {load} is stuck, and so are you. Another pair of hands would do it."
    :packing(gear) => "You're through. Someone else may need the {gear.name} here."
    :meeting(other) =>
      "Here is {other.title} with the {other.load.name}, {activity(scene.walker(other).stage)}."
  }
}

table halt_text(place: Place, is_favor_done: Bool) -> Str {
  :station | _     => "The stationmaster unlocks the shed. One thing each, he says."
  :dairy   | false => "There's a goat on the dairy roof, and a dairymaid shouting at it."
  :dairy   | true  => "The dairy is quiet. Somebody has already got the goat down."
  _        | false => "The sexton has a new bell, a ladder and a bad back."
  _        | true  => "The new bell is up, and the sexton is asleep under it."
}

table route_text(place: Place, is_ferry_in: Bool) -> Text {
  :station | true  => "The lake lies between you and the Dairy. There is just one ferry."
  :station | false => "The pier is empty. Somebody has taken the ferry."
  :dairy   | _     => "A cliff bars the way. The Gully goes straight up it, and the Larch Wood goes around."
  :chapel  | _     => "You can see the hut's flag from here, and two ways to reach it."
  _        | _     => "The {place.title} is behind you."
}

table obstacle_text(place: Place) -> Str {
  :footbridge => "The bridge is forty planks long, and has thirty of them."
  :gully      => "The walls close in until you can touch them both."
  :larches    => "The branches hang low, and snatch at everything."
  :glacier    => "The ice is blue, steep and full of cracks."
  else        => "The ridge is a boot wide, and the wind is getting up."
}

pub table activity(stage: Stage) -> Text {
  :untold             => "not yet lived"
  :asleep             => "still in bed"
  :walking(:ferry, _) => "crossing the lake"
  :walking(trail, _)  => "bound for the {trail.to.title}"
  :halting or :ready  => "stopping for breath"
  :facing             => "sizing things up"
  :creeping           => "inching along"
  :using(gear)        => "busy with the {gear.name}"
  :jammed or :waiting => "stuck fast and waiting for help"
  :forcing            => "stuck fast and trying brute force"
  :camped(true)       => "stuck, asleep and past helping until morning"
  :camped(false)      => "camped for the night"
  :home               => "in the hut"
}

// A shorter way to say what a porter is doing.
pub fn status(walker: Walker) -> Text {
  if walker.is_stuck() { return "stuck {at(walker.place)}" }

  match walker.stage {
    :halting | :facing | :ready => at(walker.place)
    :camped(_) => "camped {at(walker.place)}"
    else => activity(walker.stage)
  }
}

pub table label(choice: Choice, place: Place) -> Text {
  :halt(:pack(gear))      | _        => "Take the {gear.name}"
  :halt(:pocket(gear))    | _        => "Pocket the {gear.name}"
  :halt(:favor)           | :dairy   => "Catch the goat"
  :halt(:favor)           | _        => "Hang the bell"
  :halt(:rest)            | _        => "Sit for a while"
  :halt(:press_on)        | :station => "Take nothing"
  :halt(:press_on)        | _        => "Press on"
  :walk(trail)            | _        => "Make for the {trail.to.title}"
  :ferry(true)            | _        => "Take the ferry and send it back"
  :ferry(false)           | _        => "Take the ferry and leave it"
  :cross(:stroll)         | _        => "Go straight through"
  :cross(:use_tool(gear)) | _        => "Use the {gear.name}"
  :cross(:creep)          | _        => "Inch along"
  :cross(:rush)           | _        => "Take it at a run"
  :cross(:attempt)        | _        => "Try it anyway"
  :wait_for_help          | _        => "Wait for help"
  :force                  | _        => "Force it"
  :leave(gear)            | _        => "Leave the {gear.name}"
  :keep(gear)             | _        => "Keep the {gear.name}"
  :toward(other, gesture) | _        => gesture_label(gesture, other.title)
}

table gesture_label(gesture: Gesture, name: Str) -> Text {
  :help         | _ => "Help {name} through"
  :greet        | _ => "Greet {name}"
  :lend(gear)   | _ => "Lend {name} the {gear.name}"
  :borrow(gear) | _ => "Borrow {name}'s {gear.name}"
  :block        | _ => "Block {name}'s way"
  :go_around    | _ => "Edge around {name}"
  :climb_over   | _ => "Climb over {name}"
  :abandon      | _ => "Leave {name} to it"
  :good_night   | _ => "Wish {name} good night"
}

// What the player should know before they choose this.
pub fn advice(choice: Choice, prompt: Prompt, scene: Scene, records: Records) -> Text {
  hint = usual_hint(choice, prompt, scene, records)
  if choice == :wait_for_help { return hint }

  camp = camp_ahead(choice, prompt.porter, scene) else return hint
  if prompt.topic == :route { return night_warning(at(camp)) }
  if choice == :halt(:rest) or hint.is_empty() { return night_warning("here") }
  "{hint} {night_warning("here")}"
}

fn night_warning(whereabouts: Str) -> Text {
  "Without the lantern, you'll spend the night {whereabouts}."
}

// Where the dark would stop the porter at the end of this choice, if nobody else did anything.
fn camp_ahead(choice: Choice, porter: Porter, take scene: Scene) -> Place? {
  carry_out(edit scene, porter, choice)
  if scene.walker(porter).stage is :walking(_, _) {
    scene.now = scene.walker(porter).busy_until
    arrive(edit scene, porter)
  }

  walker = scene.walker(porter)
  if walker.place != :hut and is_benighted(scene, porter) { walker.place } else { none }
}

fn usual_hint(choice: Choice, prompt: Prompt, scene: Scene, records: Records) -> Text {
  (load, place) = (prompt.porter.load, prompt.place)
  match choice {
    :halt(:pack(gear) | :pocket(gear)) | :keep(gear) | :toward(_, :borrow(gear)) =>
      usefulness(gear, prompt.porter, scene)
    :toward(other, :lend(gear)) => loan_hint(gear, other, scene, record_of(records, other))
    :halt(:favor) => match scene.kit.held_by(:place(place)).first() {
      some(gear) => "Earns the {gear.name}. {usefulness(gear, prompt.porter, scene)}"
      none => "There's nothing left to pay you with."
    }
    :toward(_, :greet) => "You both carry on as you were."
    :toward(other, :help) => "Gets the {other.load.name} past here safely."
    :halt(:rest) => "Lets the others catch up, or get ahead."
    :walk(trail) if trail.to.is_obstacle => forecast(trail, prompt.porter, scene)
    :ferry(true) => "It will be back by {time_text(scene.now + minutes_for(choice, :ready))}."
    :ferry(false) => "Everyone after you will have to walk."
    :cross(:rush) | :force => "Dents the {load.name}."
    :cross(:attempt) => "You will get stuck."
    :wait_for_help if scene.now >= dusk => "Nobody is rescued after dark, so this ends your day."
    :wait_for_help if scene.walkers.any(walker => walker.stage == :untold) =>
      "Until dusk, if need be. Someone you have yet to be may come by."
    :wait_for_help => "Until dusk, if need be. One of the others may come by."
    :toward(other, :block) => "Holds {other.title} up for {duration_text(block_minutes)}."
    :toward(other, :climb_over) => "Dents the {other.load.name}."
    else => ""
  }
}

fn usefulness(gear: Gear, porter: Porter, scene: Scene) -> Text {
  if gear == :lantern { return "Nobody can set off after dark without it." }

  load = porter.load
  helped = places_helped(gear, porter, scene)
  if helped.is_empty() { "The {load.name} won't need {gear.pronoun}." } else { helps(load, helped) }
}

// These come from the lowest up.
fn places_helped(gear: Gear, porter: Porter, scene: Scene) -> List<Place> {
  scene.walker(porter).places_ahead().filter(place => gear.helps(porter.load, place))
}

fn helps(load: Load, places: [Place]) -> Text {
  "Helps the {load.name} {places.map(at).join(" and ")}."
}

// A borrower repeats their recorded choices, tool or no tool.
fn loan_hint(gear: Gear, borrower: Porter, scene: Scene, record: [Decision]) -> Text {
  walker = scene.walker(borrower)
  helped = places_helped(gear, borrower, scene)
  if helped.all(place => choice_without_tool(place, walker, record) is none) {
    return usefulness(gear, borrower, scene)
  }

  sentences = helped.map(place => {
    chosen = choice_without_tool(place, walker, record) else return helps(borrower.load, [place])
    "Would help the {borrower.load.name} {at(place)}, but as {borrower.title} you chose “{label(chosen, place)}”."
  })

  sentences.join(" ")
}

// The recorded choice that takes a porter around an obstacle ahead, or over it without its tool.
fn choice_without_tool(obstacle: Place, walker: Walker, record: [Decision]) -> Choice? {
  approach = Trail.all.first_where(trail => trail.to == obstacle) else never
  has_left_the_fork = walker.place == obstacle
  if not has_left_the_fork
      and recorded_answer(record, approach.from, :route) is some(route)
      and route != :walk(approach) {
    return route
  }

  crossing = try recorded_answer(record, obstacle, :crossing)
  if crossing is :cross(:use_tool(_)) { none } else { crossing }
}

fn forecast(trail: Trail, porter: Porter, scene: Scene) -> Text {
  onward = trails_from(trail.to)[0]
  "{prospects(trail.to, porter, scene)} Then {duration_text(onward.minutes)} to the {onward.to.title}."
}

fn prospects(place: Place, porter: Porter, scene: Scene) -> Text {
  load = porter.load
  if fit(load, place) == :easy { return "Easy with a {load.name}." }

  tool = tool_for(load, place) else return "It looks very nearly wide enough for a {load.name}."
  if scene.kit.holds(porter, tool) { return "Your {tool.name} will see you through." }
  if scene.kit.lies_at(place, tool) { return "Someone has left the {tool.name} there." }
  if fit(load, place) == :awkward {
    "Awkward without the {tool.name}."
  } else {
    "You'll stick without the {tool.name}, or help."
  }
}

pub fn cost(choice: Choice, prompt: Prompt, scene: Scene) -> Text {
  minutes = minutes_for(choice, scene.walker(prompt.porter).stage)
  if minutes == 0 { "" } else { duration_text(minutes) }
}

// The words for the traits that stand out in some conduct.
pub fn traits(conduct: Conduct) -> List<Literal> {
  var words = List<Literal>()
  if conduct.daring != 0 {
    words.push(if conduct.daring > 0 { "bold" } else { "careful" })
  }

  if conduct.kindness != 0 {
    words.push(if conduct.kindness > 0 { "kind" } else { "selfish" })
  }

  words
}
