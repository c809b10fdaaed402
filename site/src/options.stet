// What a porter can do. An improviser who is torn takes the earlier option, so order matters.
import ./choices { Choice, Crossing, Pause, Topic }
import ./equipment { tool_for }
import ./meetings { gestures }
import ./mountain { Place, fit, trails_from }
import ./porters { Porter }
import ./scene { Scene }

pub fn options_for(scene: Scene, porter: Porter, topic: Topic) -> List<Choice> {
  claim every option in result { is_within_reach(scene, porter, option) }

  place = scene.walker(porter).place
  match topic {
    :halt => pauses(scene, place).map(pause => Choice.halt(pause))
    :route => routes(scene, place)
    :crossing => crossings(scene, porter, place).map(crossing => Choice.cross(crossing))
    :jam => [:wait_for_help, :force]
    :packing(gear) => [:leave(gear), :keep(gear)]
    :meeting(other) => gestures(scene, porter, other).map(gesture => Choice.toward(other, gesture))
  }
}

// Nobody is offered a piece to take, use or lend that's in someone else's hands or somewhere else,
// and a piece can only be borrowed from its holder.
spec fn is_within_reach(scene: Scene, porter: Porter, choice: Choice) -> Bool {
  place = scene.walker(porter).place
  match choice {
    :halt(:pack(gear) | :pocket(gear)) => scene.kit.lies_at(place, gear)
    :cross(:use_tool(gear)) => scene.kit.holds(porter, gear) or scene.kit.lies_at(place, gear)
    :toward(_, :lend(gear)) => scene.kit.holds(porter, gear)
    :toward(other, :borrow(gear)) => scene.kit.holds(other, gear)
    else => true
  }
}

fn pauses(scene: Scene, place: Place) -> List<Pause> {
  claim every pause in result {
    if pause is :pack(gear) | :pocket(gear) { scene.kit.lies_at(place, gear) }
  }

  var found = List<Pause>()
  if place != :station and not scene.favors_done.has(place) { found.push(:favor) }
  for gear in scene.kit.held_by(:place(place)) {
    found.push(if place == :station { :pack(gear) } else { :pocket(gear) })
  }

  found + [:press_on, :rest]
}

fn routes(scene: Scene, place: Place) -> List<Choice> {
  claim every route in result { route is :walk(_) | :ferry(_) }

  var found = List<Choice>()
  for trail in trails_from(place) {
    if trail != :ferry {
      found.push(:walk(trail))
    } else if scene.is_ferry_in() {
      found += [:ferry(sends_back: true), :ferry(sends_back: false)]
    }
  }

  found
}

fn crossings(scene: Scene, porter: Porter, place: Place) -> List<Crossing> {
  if fit(porter.load, place) == :easy { return [:stroll] }

  var found = List<Crossing>()
  if tool_for(porter.load, place) is some(tool) {
    if scene.kit.holds(porter, tool) or scene.kit.lies_at(place, tool) {
      found.push(:use_tool(tool))
    }
  }

  if fit(porter.load, place) == :awkward { found + [:creep, :rush] } else { found + [:attempt] }
}
