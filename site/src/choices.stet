// What a porter can be asked, and what they can answer. These are saved in the browser.
import json { Json }
import ./equipment { Gear }
import ./mountain { Place, Trail }
import ./porters { Porter }

pub type Topic = halt | route | crossing | jam | packing(Gear) | meeting(Porter)

pub type Choice =
  | halt(Pause)
  | walk(Trail)
  | ferry(sends_back: Bool)
  | cross(Crossing)
  | wait_for_help
  | force
  | leave(Gear)
  | keep(Gear)
  | toward(Porter, Gesture)

pub type Pause = pack(Gear) | favor | pocket(Gear) | rest | press_on
pub type Crossing = stroll | use_tool(Gear) | creep | rush | attempt

pub type Gesture =
  | help
  | greet
  | lend(Gear)
  | borrow(Gear)
  | block
  | go_around
  | climb_over
  | abandon
  | good_night

pub table topic_of(choice: Choice) -> Topic {
  :halt(_)                    => :halt
  :walk(_) or :ferry(_)       => :route
  :cross(_)                   => :crossing
  :wait_for_help or :force    => :jam
  :leave(gear) or :keep(gear) => :packing(gear)
  :toward(other, _)           => :meeting(other)
}

// Every gesture toward one porter answers the same question.
claim every other: Porter {
  every gesture: Gesture { topic_of(:toward(other, gesture)) == :meeting(other) }
}

// A decision has no time in it, so it's still remembered when the porter gets there earlier or
// later than before.
pub data Decision { place: Place, choice: Choice }
Decision is Json
