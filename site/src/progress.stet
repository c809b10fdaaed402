// Why every day ends: each deed uses up something that there's only so much of.
import ./choices { Gesture, Topic }
import ./consequences { is_done }
import ./equipment { Gear }
import ./log { Deed }
import ./mountain { Place }
import ./porters { Porter }
import ./possibilities { is_possible }
import ./scene { Scene, Stage }

pub spec fn deeds_left(scene: Scene) -> Int {
  opaque

  claim result >= 0

  Porter.all.sum(porter => left_to(scene, porter))
}

// A porter gets higher, or further with the place, or has a say, or makes a gesture for the first
// time there, or is borrowed from while stuck. Each of those outweighs all that it may renew.
spec fn left_to(scene: Scene, porter: Porter) -> Int {
  walker = scene.walker(porter)
  200 * (Place.hut.meters - walker.place.meters)
    + 20 * stages_left(walker.stage)
    + missing_from(walker.usual_say_spent)
    + missing_from(walker.stuck_say_spent)
    + gestures_left(walker.gestures_made)
    + if walker.is_stuck() { pieces_held(scene, porter) } else { 0 }
}

spec fn pieces_held(scene: Scene, porter: Porter) -> Int {
  Gear.all.count(gear => scene.kit.holds(porter, gear))
}

pub spec fn stages_left(stage: Stage) -> Int {
  match stage {
    :asleep | :walking(_, _) => 5
    :halting | :facing => 4
    :jammed => 3
    :creeping | :using(_) | :waiting | :forcing => 2
    :ready => 1
    :untold | :camped(_) | :home => 0
  }
}

spec fn missing_from(porters: [Porter]) -> Int {
  claim 0 <= result <= Porter.all.size

  Porter.all.count(porter => not porters.has(porter))
}

spec fn gestures_left(made: [(Porter, Gesture)]) -> Int {
  opaque

  claim 0 <= result <= 100

  Porter.all.sum(other => gestures_left_for(made, other))
}

const all_gestures: [Gesture; 17] = [
  :help, :greet, :block, :go_around, :climb_over, :abandon, :good_night,
  :lend(:rope), :lend(:blanket), :lend(:crampons), :lend(:butter), :lend(:lantern),
  :borrow(:rope), :borrow(:blanket), :borrow(:crampons), :borrow(:butter), :borrow(:lantern),
]

spec fn gestures_left_for(made: [(Porter, Gesture)], other: Porter) -> Int {
  opaque

  claim 0 <= result <= all_gestures.size

  all_gestures.count(gesture => not made.has((other, gesture)))
}

spec fn is_further_on(was: Scene, now: Scene) -> Bool {
  (every porter: Porter { left_to(now, porter) <= left_to(was, porter) })
    and any porter: Porter { left_to(now, porter) < left_to(was, porter) }
}

pub proof fn each_deed_counts(was: Scene, doer: Porter, deed: Deed, now: Scene) {
  require is_possible(was, doer, deed) and is_done(was, doer, deed, now) and deed is not :met(_)
  claim deeds_left(now) < deeds_left(was)

  prove every porter: Porter { left_to(now, porter) <= left_to(was, porter) } by {
    uses_up(was, doer, deed, now, porter)
  }

  uses_up(was, doer, deed, now, doer)
  if deed is :chose(topic, :toward(other, gesture)) {
    gesture_counts(was, doer, topic, other, gesture, now)
  }

  prove is_further_on(was, now)
}

proof fn uses_up(was: Scene, doer: Porter, deed: Deed, now: Scene, porter: Porter) {
  require is_possible(was, doer, deed) and is_done(was, doer, deed, now) and deed is not :met(_)
  claim left_to(now, porter) <= left_to(was, porter)
  claim if porter == doer and deed is not :chose(_, :toward(_, _)) {
    left_to(now, porter) < left_to(was, porter)
  }

  if deed is :chose(_, :toward(other, gesture)) {
    fewer_gestures_are_left(
      was.walker(doer).gestures_made,
      now.walker(doer).gestures_made,
      other,
      gesture,
    )
  }
}

proof fn gesture_counts(
  was: Scene,
  doer: Porter,
  topic: Topic,
  other: Porter,
  gesture: Gesture,
  now: Scene,
) {
  spec deed = Deed.chose(topic, :toward(other, gesture))

  require is_possible(was, doer, deed) and is_done(was, doer, deed, now)

  claim left_to(now, doer) < left_to(was, doer) or left_to(now, other) < left_to(was, other)

  unfold is_done(was, doer, deed, now)
  fewer_gestures_are_left(
    was.walker(doer).gestures_made,
    now.walker(doer).gestures_made,
    other,
    gesture,
  )
  if gesture is :borrow(gear) and was.walker(other).is_stuck() {
    prove pieces_held(now, other) < pieces_held(was, other)
    prove left_to(now, other) < left_to(was, other)
  } else {
    (earlier, later) = (was.walker(doer), now.walker(doer))
    fewer_are_missing(earlier.usual_say_spent, later.usual_say_spent, other)
    fewer_are_missing(earlier.stuck_say_spent, later.stuck_say_spent, other)
    prove left_to(now, doer) < left_to(was, doer)
  }
}

proof fn fewer_are_missing(earlier: [Porter], later: [Porter], added: Porter) {
  require every porter: Porter { later.has(porter) or not earlier.has(porter) }
  claim missing_from(later) + Int(later.has(added) and not earlier.has(added))
    <= missing_from(earlier)
}

proof fn fewer_gestures_are_left(
  earlier: [(Porter, Gesture)],
  later: [(Porter, Gesture)],
  other: Porter,
  gesture: Gesture,
) {
  require later == earlier + [(other, gesture)]
  claim gestures_left(later) + Int(not earlier.has((other, gesture))) <= gestures_left(earlier)

  prove all_gestures.has(gesture)
  prove every anyone: Porter {
    gestures_left_for(later, anyone) <= gestures_left_for(earlier, anyone)
  }

  prove gestures_left_for(later, other) + Int(not earlier.has((other, gesture)))
    <= gestures_left_for(earlier, other)
}
