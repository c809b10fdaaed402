// What "still possible" means. options.stet is proved against this, so nothing here may call it.
import ./choices { Choice, Crossing, Gesture, Pause, Topic, topic_of }
import ./equipment { Gear, tool_for }
import ./log { Deed }
import ./mountain { Place, fit }
import ./porters { Porter }
import ./scene { Scene }

pub spec fn is_possible(scene: Scene, porter: Porter, deed: Deed) -> Bool {
  stage = scene.walker(porter).stage
  match deed {
    :arrived => stage is :asleep | :walking(_, _)
    :met(other) => stage is :halting | :facing
      and other != porter
      and scene.is_at(other, scene.walker(porter).place)
    :chose(_, choice) => is_an_answer(scene, porter, choice)
      and (can_be_asked(scene, porter, topic_of(choice))
        or (stage is :halting | :facing | :ready and has_late_chance(scene, porter, choice)))
    :got_through => stage is :creeping | :forcing
    :camped => stage is :halting | :facing | :waiting | :ready
  }
}

pub spec fn can_be_asked(scene: Scene, porter: Porter, topic: Topic) -> Bool {
  walker = scene.walker(porter)
  match topic {
    :halt => walker.stage == :halting
    :route => walker.stage == :ready
    :crossing => walker.stage == :facing
    :jam => walker.stage == :jammed
    :packing(gear) => walker.stage == :using(gear)
    :meeting(other) => walker.stage is :halting | :facing | :ready
      and other != porter
      and scene.is_at(other, walker.place)
      and scene.has_say(porter, other)
  }
}

// At these questions a porter gets on with their climb, having had their says.
pub spec fn gets_on_with_climb(topic: Topic) -> Bool { topic is :halt | :crossing | :route }

// The rule of the late gesture. When a porter is about to get on with their climb, a recorded
// gesture may come before their answer to the question that's due.
pub spec fn is_late_gesture(scene: Scene, porter: Porter, due: Topic, choice: Choice) -> Bool {
  gets_on_with_climb(due) and has_late_chance(scene, porter, choice)
}

// Even with no say left, a gesture can be made to a porter who's there, unless it has been already.
pub spec fn has_late_chance(scene: Scene, porter: Porter, choice: Choice) -> Bool {
  :toward(other, gesture) = choice else return false
  other != porter
    and scene.is_at(other, scene.walker(porter).place)
    and not scene.walker(porter).gestures_made.has((other, gesture))
}

pub spec fn is_an_answer(scene: Scene, porter: Porter, choice: Choice) -> Bool {
  place = scene.walker(porter).place
  match choice {
    :halt(pause) => can_pause(scene, place, pause)
    :walk(trail) => trail.from == place and trail != :ferry
    :ferry(_) => place == :station and scene.is_ferry_in()
    :cross(crossing) => can_cross(scene, porter, crossing)
    :toward(other, gesture) => can_make(scene, porter, other, gesture)
    :wait_for_help | :force | :leave(_) | :keep(_) => true
  }
}

pub spec fn can_pause(scene: Scene, place: Place, pause: Pause) -> Bool {
  match pause {
    :pack(gear) => place == :station and scene.kit.lies_at(place, gear)
    :pocket(gear) => place != :station and scene.kit.lies_at(place, gear)
    :favor => place != :station and not scene.favors_done.has(place)
    :rest | :press_on => true
  }
}

pub spec fn can_cross(scene: Scene, porter: Porter, crossing: Crossing) -> Bool {
  place = scene.walker(porter).place
  match crossing {
    :stroll => fit(porter.load, place) == :easy
    :creep | :rush => fit(porter.load, place) == :awkward
    :attempt => fit(porter.load, place) == :hopeless
    :use_tool(gear) => fit(porter.load, place) != :easy
      and tool_for(porter.load, place) == gear
      and (scene.kit.holds(porter, gear) or scene.kit.lies_at(place, gear))
  }
}

pub spec fn can_make(scene: Scene, porter: Porter, other: Porter, gesture: Gesture) -> Bool {
  (ours, theirs) = (scene.walker(porter), scene.walker(other))
  match gesture {
    :help => (theirs.is_stuck() and theirs.is_climbing())
      or (theirs.stage == :facing and fit(other.load, theirs.place) != :easy)
      or (theirs.stage == :creeping and theirs.busy_until > scene.now + 20)
    :greet => not theirs.is_stuck()
    :lend(gear) => not theirs.is_stuck() and can_pass(scene, gear, porter, other)
    :borrow(gear) => can_pass(scene, gear, other, porter)
    :block => not theirs.is_stuck() and theirs.is_climbing() and not ours.helped_by.has(other)
    :go_around | :climb_over => theirs.is_stuck() and ours.stage == :facing
    :abandon => theirs.is_stuck() and ours.stage != :facing
    :good_night => theirs.is_stuck() and not theirs.is_climbing()
  }
}

pub spec fn can_pass(scene: Scene, gear: Gear, giver: Porter, taker: Porter) -> Bool {
  scene.kit.holds(giver, gear)
    and scene.walker(giver).stage != :using(gear)
    and not scene.handed_over.has((gear, scene.walker(giver).place))
    and scene.walker(taker).is_climbing()
    and gear.is_of_use(taker.load, scene.walker(taker).places_ahead())
}
