// What each deed does to the scene.
import ./choices { Choice, Crossing, Pause }
import ./clock { dusk }
import ./consequences { is_carried_out, is_done }
import ./log { Deed }
import ./meetings { help_minutes, make_gesture }
import ./mountain { Trail }
import ./porters { Porter }
import ./possibilities { is_possible }
import ./scene { Sailing, Scene, Stage }

// How long a choice takes a porter who's at this stage. A wait for help has no set length, and
// whoever is stuck is in the way of one who's still facing the obstacle.
pub table minutes_for(choice: Choice, stage: Stage) -> Int {
  :walk(trail)                     | _             => trail.minutes
  :ferry(true)                     | _             => 2 * Trail.ferry.minutes
  :ferry(false)                    | _             => Trail.ferry.minutes
  :halt(:favor) or :halt(:rest)    | _             => 40
  :halt(_)                         | _             => 10
  :cross(:creep)                   | _             => 60
  :cross(:use_tool(_))             | _             => 20
  :cross(:stroll) or :cross(:rush) | _             => 10
  :force                           | _             => 120
  :toward(_, :help)                | _             => help_minutes
  :toward(_, :go_around) or :toward(_, :block) | _ => 10
  :toward(_, :good_night)          | :facing       => 10
  _                                | _             => 0
}

pub fn perform(edit scene: Scene, porter: Porter, deed: Deed) {
  claim is_done(old scene, porter, deed, scene)
  claim scene.now == old scene.now
  claim if (old scene).is_on_time() { scene.is_on_time() }
  claim if is_possible(old scene, porter, deed) and (old scene).are_tools_in_hand() {
    scene.are_tools_in_hand()
  }

  match deed {
    :arrived => arrive(edit scene, porter)
    :met(_) => {}
    :chose(_, choice) => carry_out(edit scene, porter, choice)
    :got_through => scene.begin(porter, :ready, 0)
    :camped => camp(edit scene, porter)
  }
}

pub fn arrive(edit scene: Scene, porter: Porter) {
  place = scene.walker(porter).place
  stage: Stage = if place == :hut { :home } else if place.is_obstacle { :facing } else { :halting }
  scene.begin(porter, stage, 0)
  scene.walkers[Int(porter)].arrived_at = scene.now
}

fn camp(edit scene: Scene, porter: Porter) {
  scene.begin(porter, :camped(scene.walker(porter).is_stuck()), 0)
}

pub fn carry_out(edit scene: Scene, porter: Porter, choice: Choice) {
  claim is_carried_out(old scene, porter, choice, scene)

  minutes = minutes_for(choice, scene.walker(porter).stage)
  match choice {
    :halt(pause) => halt(edit scene, porter, pause, minutes)
    :walk(trail) => set_off(edit scene, porter, trail, minutes)
    :ferry(sends_back) => {
      back_at: Int? = if sends_back { scene.now + minutes } else { none }
      scene.sailing = Sailing { left_at: scene.now, back_at }
      set_off(edit scene, porter, :ferry, minutes)
    }
    :cross(crossing) => cross(edit scene, porter, crossing, minutes)
    :wait_for_help => scene.begin(porter, :waiting, max(dusk - scene.now, 0))
    :force => {
      scene.dent(porter)
      scene.begin(porter, :forcing, minutes)
    }
    :leave(gear) => {
      scene.kit.hand(gear, :place(scene.walker(porter).place))
      scene.begin(porter, :ready, minutes)
    }
    :keep(_) => scene.begin(porter, :ready, minutes)
    :toward(other, gesture) => {
      make_gesture(edit scene, porter, other, gesture)
      scene.delay(porter, minutes)
    }
  }
}

fn halt(edit scene: Scene, porter: Porter, pause: Pause, minutes: Int) {
  place = scene.walker(porter).place
  match pause {
    :pack(gear) | :pocket(gear) => scene.kit.hand(gear, :porter(porter))
    :favor => {
      scene.favors_done.push(place)
      for reward in scene.kit.held_by(:place(place)) { scene.kit.hand(reward, :porter(porter)) }
    }
    :rest | :press_on => {}
  }

  scene.begin(porter, :ready, minutes)
}

fn set_off(edit scene: Scene, porter: Porter, trail: Trail, minutes: Int) {
  scene.begin(porter, :walking(trail, since: scene.now), minutes)
  scene.walkers[Int(porter)].place = trail.to
  scene.walkers[Int(porter)].usual_say_spent = []
  scene.walkers[Int(porter)].stuck_say_spent = []
  scene.walkers[Int(porter)].gestures_made = []
}

fn cross(edit scene: Scene, porter: Porter, crossing: Crossing, minutes: Int) {
  if crossing == :rush { scene.dent(porter) }
  if crossing is :use_tool(gear) { scene.kit.hand(gear, :porter(porter)) }

  stage: Stage = match crossing {
    :stroll | :rush => :ready
    :use_tool(gear) => :using(gear)
    :creep => :creeping
    :attempt => :jammed
  }

  scene.begin(porter, stage, minutes)
}
