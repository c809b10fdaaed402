// What porters can do to each other when they meet.
import ./choices { Gesture }
import ./equipment { Gear }
import ./mountain { fit }
import ./porters { Porter }
import ./possibilities { can_make, can_pass }
import ./scene { Scene }
import ./temperament { conduct }

pub const help_minutes = 20
pub const block_minutes = 40

pub fn gestures(scene: Scene, porter: Porter, other: Porter) -> List<Gesture> {
  claim every gesture: Gesture {
    result.has(gesture) == can_make(scene, porter, other, gesture)
  }

  // Whatever state the other is in, nobody is forced to be selfish.
  claim any gesture in result { conduct(:toward(other, gesture)).kindness >= 0 }

  var found = List<Gesture>()
  if needs_a_hand(scene, other) { found.push(:help) }
  if scene.walker(other).stage == :camped(true) { found.push(:good_night) }

  loans = passable_gear(scene, other, porter).map(gear => Gesture.borrow(gear))
  if scene.walker(other).is_stuck() {
    is_in_the_way = scene.walker(porter).stage == :facing
    found += loans
    return if is_in_the_way { found + [:go_around, :climb_over] } else { found + [:abandon] }
  }

  found.push(:greet)
  found += passable_gear(scene, porter, other).map(gear => Gesture.lend(gear))
  found += loans
  is_grateful = scene.walker(porter).helped_by.has(other)
  if scene.walker(other).is_climbing() and not is_grateful { found.push(:block) }
  found
}

fn needs_a_hand(scene: Scene, porter: Porter) -> Bool {
  walker = scene.walker(porter)
  match walker.stage {
    :jammed | :waiting | :forcing => true
    :facing => fit(porter.load, walker.place) != :easy
    :creeping => walker.busy_until > scene.now + help_minutes
    else => false
  }
}

// A piece changes hands just once at a place, or a loan could be taken straight back.
fn passable_gear(scene: Scene, giver: Porter, taker: Porter) -> List<Gear> {
  claim every gear: Gear { result.has(gear) == can_pass(scene, gear, giver, taker) }

  walker = scene.walker(giver)
  if not scene.walker(taker).is_climbing() { return [] }

  scene.kit.held_by(:porter(giver)).filter(gear => {
    is_free = walker.stage != :using(gear) and not scene.handed_over.has((gear, walker.place))
    is_free and gear.is_of_use(taker.load, scene.walker(taker).places_ahead())
  })
}

pub fn make_gesture(edit scene: Scene, porter: Porter, other: Porter, gesture: Gesture) {
  scene.walkers[Int(porter)].gestures_made.push((other, gesture))

  // Having borrowed from someone who's stuck, the porter still has to help or get past them.
  if not (gesture is :borrow(_) and scene.walker(other).is_stuck()) {
    scene.walkers[Int(porter)].usual_say_spent.push(other)
  }

  // Helping someone or getting past them leaves nothing to say about their being stuck.
  if gesture is :help | :go_around | :climb_over | :abandon | :good_night {
    scene.walkers[Int(porter)].stuck_say_spent.push(other)
  }

  match gesture {
    :help => {
      scene.begin(other, :ready, minutes_until_helped(scene, other))
      scene.walkers[Int(other)].helped_by.push(porter)
    }
    :lend(gear) => hand_over(edit scene, gear, other)
    :borrow(gear) => hand_over(edit scene, gear, porter)
    :block => scene.delay(other, block_minutes)
    :climb_over => scene.dent(other)
    :greet | :go_around | :abandon | :good_night => {}
  }
}

// Help doesn't slow a porter who's nearly free, or excuse one from an errand that's under way.
fn minutes_until_helped(scene: Scene, porter: Porter) -> Int {
  remaining = scene.walker(porter).busy_until - scene.now
  match scene.walker(porter).stage {
    :forcing => min(remaining, help_minutes)
    :facing => max(remaining, help_minutes)
    else => help_minutes
  }
}

fn hand_over(edit scene: Scene, gear: Gear, taker: Porter) {
  scene.kit.hand(gear, :porter(taker))
  scene.handed_over.push((gear, scene.walker(taker).place))
}
