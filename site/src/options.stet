// What a porter can do. An improviser who is torn takes the earlier option, so order matters.
import ./choices { Choice, Crossing, Pause, Topic }
import ./equipment { tool_for }
import ./meetings { gestures }
import ./mountain { Place, fit, trails_from }
import ./porters { Porter }
import ./scene { Scene }

pub fn options_for(scene: Scene, porter: Porter, topic: Topic) -> List<Choice> {
  place = scene.walker(porter).place
  match topic {
    :halt => pauses(scene, place).map(pause => Choice.halt(pause))
    :route => routes(scene, place)
    :crossing => crossings(scene, porter, place).map(crossing => Choice.cross(crossing))
    :jam => [:wait_for_help, :force]
    :packing(gear) => [:leave(gear), :keep(gear)]
    :meeting(other) => gestures(scene, porter, other).map(gesture => Choice.toward(other, gesture))
  }
}

fn pauses(scene: Scene, place: Place) -> List<Pause> {
  var found = List<Pause>()
  if place != :station and not scene.favors_done.has(place) { found.push(:favor) }
  for gear in scene.kit.held_by(:place(place)) {
    found.push(if place == :station { :pack(gear) } else { :pocket(gear) })
  }

  found + [:press_on, :rest]
}

fn routes(scene: Scene, place: Place) -> List<Choice> {
  var found = List<Choice>()
  for trail in trails_from(place) {
    if trail != :ferry {
      found.push(:walk(trail))
    } else if scene.is_ferry_in() {
      found += [:ferry(sends_back: true), :ferry(sends_back: false)]
    }
  }

  found
}

fn crossings(scene: Scene, porter: Porter, place: Place) -> List<Crossing> {
  if fit(porter.load, place) == :easy { return [:stroll] }

  var found = List<Crossing>()
  if tool_for(porter.load, place) is some(tool) {
    if scene.kit.holds(porter, tool) or scene.kit.lies_at(place, tool) {
      found.push(:use_tool(tool))
    }
  }

  if fit(porter.load, place) == :awkward { found + [:creep, :rush] } else { found + [:attempt] }
}
