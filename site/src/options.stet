// What a porter can do. An improviser who is torn takes the earlier option, so order matters.
import ./choices { Choice, Crossing, Decision, Pause, Topic, topic_of }
import ./equipment { tool_for }
import ./meetings { gestures }
import ./mountain { Place, Trail, fit, trails_from }
import ./porters { Porter }
import ./possibilities {
  can_cross, can_pause, has_late_chance, is_an_answer, is_late_gesture, is_possible,
}
import ./scene { Scene }

pub fn options_for(scene: Scene, porter: Porter, topic: Topic) -> List<Choice> {
  spec holds_what_they_used = if topic is :packing(gear) {
    scene.kit.holds(porter, gear)
  } else {
    true
  }

  claim if holds_what_they_used {
    every option in result { is_within_reach(scene, porter, option) }
  }

  // No question is left without an answer. Nobody is asked the way on from the hut.
  claim result.size > 0 or scene.walker(porter).place == :hut

  // All that's possible is offered, or a recorded choice could be dropped for no reason.
  claim every option in result {
    topic_of(option) == topic and is_an_answer(scene, porter, option)
  }

  claim every choice: Choice {
    if topic_of(choice) == topic and is_an_answer(scene, porter, choice) { result.has(choice) }
  }

  place = scene.walker(porter).place
  match topic {
    :halt => pauses(scene, place).map(pause => Choice.halt(pause))
    :route => routes(scene, place)
    :crossing => crossings(scene, porter, place).map(crossing => Choice.cross(crossing))
    :jam => [:wait_for_help, :force]
    :packing(gear) => [:leave(gear), :keep(gear)]
    :meeting(other) => gestures(scene, porter, other).map(gesture => Choice.toward(other, gesture))
  }
}

// The answers to this question, and any late gestures. Those are gestures in the porter's record
// that have only become possible since they had their say.
pub fn on_offer(scene: Scene, porter: Porter, topic: Topic, record: [Decision]) -> List<Choice> {
  claim every choice: Choice {
    comes_late = record.has(Decision { place: scene.walker(porter).place, choice })
      and is_late_gesture(scene, porter, topic, choice)
    result.has(choice)
      == (is_an_answer(scene, porter, choice) and (topic_of(choice) == topic or comes_late))
  }

  options = options_for(scene, porter, topic)
  if not allows_late_gesture(topic) { return options }

  place = scene.walker(porter).place
  late = record
    .filter(decision => decision.place == place and can_still_make(scene, porter, decision.choice))
    .map(decision => decision.choice)
  options + late
}

// A porter who's about to get on with their climb has a last chance. This is the code's own list,
// which the claim above checks against `gets_on_with_climb`.
fn allows_late_gesture(topic: Topic) -> Bool { topic is :halt | :crossing | :route }

fn can_still_make(scene: Scene, porter: Porter, choice: Choice) -> Bool {
  claim result == (has_late_chance(scene, porter, choice) and is_an_answer(scene, porter, choice))

  :toward(other, gesture) = choice else return false
  scene.company(porter).has(other)
    and not scene.walker(porter).gestures_made.has((other, gesture))
    and gestures(scene, porter, other).has(gesture)
}

// Nobody is offered a piece to take, use, lend, leave or keep that's in someone else's hands or
// somewhere else, and a piece can only be borrowed from its holder. A favor earns whatever lies at
// its place, so there's none at the shed, and just one anywhere else.
pub spec fn is_within_reach(scene: Scene, porter: Porter, choice: Choice) -> Bool {
  place = scene.walker(porter).place
  match choice {
    :halt(:pack(gear) | :pocket(gear)) => scene.kit.lies_at(place, gear)
    :cross(:use_tool(gear)) => scene.kit.holds(porter, gear) or scene.kit.lies_at(place, gear)
    :halt(:favor) => place != :station and not scene.favors_done.has(place)
    :toward(_, :lend(gear)) | :leave(gear) | :keep(gear) => scene.kit.holds(porter, gear)
    :toward(other, :borrow(gear)) => scene.kit.holds(other, gear)
    else => true
  }
}

fn pauses(scene: Scene, place: Place) -> List<Pause> {
  claim every pause: Pause { result.has(pause) == can_pause(scene, place, pause) }

  var found = List<Pause>()
  if place != :station and not scene.favors_done.has(place) { found.push(:favor) }
  for gear in scene.kit.held_by(:place(place)) {
    found.push(if place == :station { :pack(gear) } else { :pocket(gear) })
  }

  found + [:press_on, :rest]
}

fn routes(scene: Scene, place: Place) -> List<Choice> {
  claim every route in result { route is :walk(_) | :ferry(_) }
  claim every trail: Trail {
    result.has(:walk(trail)) == (trail.from == place and trail != :ferry)
  }

  claim every back: Bool {
    result.has(:ferry(back)) == (place == :station and scene.is_ferry_in())
  }

  var found = List<Choice>()
  for trail in trails_from(place) {
    if trail != :ferry {
      found.push(:walk(trail))
    } else if scene.is_ferry_in() {
      found += [:ferry(sends_back: true), :ferry(sends_back: false)]
    }
  }

  found
}

fn crossings(scene: Scene, porter: Porter, place: Place) -> List<Crossing> {
  claim if place == scene.walker(porter).place {
    every crossing: Crossing { result.has(crossing) == can_cross(scene, porter, crossing) }
  }

  if fit(porter.load, place) == :easy { return [:stroll] }

  var found = List<Crossing>()
  if tool_for(porter.load, place) is some(tool) {
    if scene.kit.holds(porter, tool) or scene.kit.lies_at(place, tool) {
      found.push(:use_tool(tool))
    }
  }

  if fit(porter.load, place) == :awkward { found + [:creep, :rush] } else { found + [:attempt] }
}

pub proof fn possible_is_within_reach(scene: Scene, porter: Porter, topic: Topic, choice: Choice) {
  require scene.are_tools_in_hand() and is_possible(scene, porter, :chose(topic, choice))
  claim is_within_reach(scene, porter, choice)
}
