// The words for a question, its options and what a porter is doing. Hints are in hints.stet.
import ./choices { Choice, Gesture }
import ./clock { duration_text }
import ./effects { minutes_for }
import ./mountain { Place, fit }
import ./narration { at }
import ./scene { Scene, Stage, Walker }
import ./temperament { Conduct }
import ./turns { Prompt }

pub fn situation(prompt: Prompt, scene: Scene) -> Text {
  load = prompt.porter.load.name
  match prompt.topic {
    :halt => halt_text(prompt.place, scene.favors_done.has(prompt.place))
    :route => route_text(prompt.place, scene.is_ferry_in())
    :crossing => "{obstacle_text(prompt.place)} " + match fit(prompt.porter.load, prompt.place) {
      :easy => "For a {load}, it's no trouble at all."
      :awkward => "The {load} will go, but not gladly."
      :hopeless => "It was not made for a {load}."
    }
    :jam => "The {load} is stuck, and so are you. Another pair of hands would do it."
    :packing(gear) => "You're through. Someone else may need the {gear.name} here."
    :meeting(other) =>
      "Here is {other.title} with the {other.load.name}, {activity(scene.walker(other).stage)}."
  }
}

table halt_text(place: Place, is_favor_done: Bool) -> Str {
  :station | _     => "The stationmaster unlocks the shed. One thing each, he says."
  :dairy   | false => "There's a goat on the dairy roof, and a dairymaid shouting at it."
  :dairy   | true  => "The dairy is quiet. Somebody has already got the goat down."
  _        | false => "The sexton has a new bell, a ladder and a bad back."
  _        | true  => "The new bell is up, and the sexton is asleep under it."
}

table route_text(place: Place, is_ferry_in: Bool) -> Text {
  :station | true  => "The lake lies between you and the Dairy. There is just one ferry."
  :station | false => "The pier is empty. Somebody has taken the ferry."
  :dairy   | _     => "A cliff bars the way. The Gully goes straight up it, and the Larch Wood goes around."
  :chapel  | _     => "You can see the hut's flag from here, and two ways to reach it."
  _        | _     => "The {place.title} is behind you."
}

table obstacle_text(place: Place) -> Str {
  :footbridge => "The bridge is forty planks long, and has thirty of them."
  :gully      => "The walls close in until you can touch them both."
  :larches    => "The branches hang low, and snatch at everything."
  :glacier    => "The ice is blue, steep and full of cracks."
  else        => "The ridge is a boot wide, and the wind is getting up."
}

pub table activity(stage: Stage) -> Text {
  :untold             => "not yet lived"
  :asleep             => "still in bed"
  :walking(:ferry, _) => "crossing the lake"
  :walking(trail, _)  => "bound for the {trail.to.title}"
  :halting or :ready  => "stopping for breath"
  :facing             => "sizing things up"
  :creeping           => "inching along"
  :using(gear)        => "busy with the {gear.name}"
  :jammed or :waiting => "stuck fast and waiting for help"
  :forcing            => "stuck fast and trying brute force"
  :camped(true)       => "stuck, asleep and past helping until morning"
  :camped(false)      => "camped for the night"
  :home               => "in the hut"
}

// A shorter way to say what a porter is doing.
pub fn status(walker: Walker) -> Text {
  if walker.is_stuck() { return "stuck {at(walker.place)}" }

  match walker.stage {
    :halting | :facing | :ready => at(walker.place)
    :camped(_) => "camped {at(walker.place)}"
    else => activity(walker.stage)
  }
}

pub table label(choice: Choice, place: Place) -> Text {
  :halt(:pack(gear))      | _        => "Take the {gear.name}"
  :halt(:pocket(gear))    | _        => "Pocket the {gear.name}"
  :halt(:favor)           | :dairy   => "Catch the goat"
  :halt(:favor)           | _        => "Hang the bell"
  :halt(:rest)            | _        => "Sit for a while"
  :halt(:press_on)        | :station => "Take nothing"
  :halt(:press_on)        | _        => "Press on"
  :walk(trail)            | _        => "Make for the {trail.to.title}"
  :ferry(true)            | _        => "Take the ferry and send it back"
  :ferry(false)           | _        => "Take the ferry and leave it"
  :cross(:stroll)         | _        => "Go straight through"
  :cross(:use_tool(gear)) | _        => "Use the {gear.name}"
  :cross(:creep)          | _        => "Inch along"
  :cross(:rush)           | _        => "Take it at a run"
  :cross(:attempt)        | _        => "Try it anyway"
  :wait_for_help          | _        => "Wait for help"
  :force                  | _        => "Force it"
  :leave(gear)            | _        => "Leave the {gear.name}"
  :keep(gear)             | _        => "Keep the {gear.name}"
  :toward(other, gesture) | _        => gesture_label(gesture, other.title)
}

table gesture_label(gesture: Gesture, name: Str) -> Text {
  :help         | _ => "Help {name} through"
  :greet        | _ => "Greet {name}"
  :lend(gear)   | _ => "Lend {name} the {gear.name}"
  :borrow(gear) | _ => "Borrow {name}'s {gear.name}"
  :block        | _ => "Block {name}'s way"
  :go_around    | _ => "Edge around {name}"
  :climb_over   | _ => "Climb over {name}"
  :abandon      | _ => "Leave {name} to it"
  :good_night   | _ => "Wish {name} good night"
}

pub fn cost(choice: Choice, prompt: Prompt, scene: Scene) -> Text {
  minutes = minutes_for(choice, scene.walker(prompt.porter).stage)
  if minutes == 0 { "" } else { duration_text(minutes) }
}

// The words for the traits that stand out in some conduct.
pub fn traits(conduct: Conduct) -> List<Literal> {
  var words = List<Literal>()
  if conduct.daring != 0 {
    words.push(if conduct.daring > 0 { "bold" } else { "careful" })
  }

  if conduct.kindness != 0 {
    words.push(if conduct.kindness > 0 { "kind" } else { "selfish" })
  }

  words
}
