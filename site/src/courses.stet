// A day's course is its deeds, without the meetings, which change nothing. retelling.stet compares
// two of these.
import ./choices { Choice, Decision, Topic, topic_of }
import ./continuity { follows, goes_on, is_due, is_unbroken, scene_before, time_passes }
import ./cues { cue_for, next_porter }
import ./log { Entry }
import ./porters { Porter }
import ./possibilities { is_an_answer, is_late_gesture }
import ./records { Records }
import ./scene { Scene }

pub spec fn course_of(log: [Entry]) -> [Entry] { log.filter(entry => entry.deed is not :met(_)) }

pub spec fn decisions_in(log: [Entry], porter: Porter) -> [Decision] {
  log.filter_map(entry => entry.decision_of(porter))
}

pub spec fn is_cast(scene: Scene, records: Records) -> Bool {
  every porter: Porter {
    (scene.walker(porter).stage != :untold) == (Int(porter) < records.size)
  }
}

// Nothing but the clock tells the two apart.
pub spec fn are_alike(one: Scene, other: Scene) -> Bool { one == Scene { ..other, now: one.now } }

// It's this porter's turn and nobody else's, and any choice is one that a record could repeat.
pub spec fn is_in_turn(entry: Entry) -> Bool {
  opaque
  (scene, porter) = (entry.scene, entry.porter)
  next_porter(scene) == porter and scene.is_sound() and is_due(entry) and match entry.deed {
    :met(_) => false
    :chose(topic, choice) => topic == topic_of(choice)
      and cue_for(scene, porter) is :ask(due)
      and is_an_answer(scene, porter, choice)
      and (topic == due or is_late_gesture(scene, porter, due, choice))
    else => true
  }
}

// These deeds take the day from one scene to the other, with nothing skipped.
pub spec fn leads_from(start: Scene, deeds: [Entry], latest: Scene) -> Bool {
  opaque
  first = scene_before(deeds, 0, latest)
  are_alike(first, start)
    and start.now <= first.now
    and every index, entry in deeds { follows(entry, scene_before(deeds, index + 1, latest)) }
}

pub proof fn leads_on(start: Scene, deeds: [Entry], earlier: Scene, entry: Entry, latest: Scene) {
  require leads_from(start, deeds, earlier) and follows(entry, latest)
  require are_alike(entry.scene, earlier) and earlier.now <= entry.scene.now
  claim leads_from(start, deeds + [entry], latest)

  if deeds.last() is some(last) {
    prove follows(last, earlier)
    prove follows(last, entry.scene)
  }
}

pub proof fn joins_up(first: [Entry], middle: Scene, second: [Entry], latest: Scene) {
  require is_unbroken(first, middle) and leads_from(middle, second, latest)
  require every entry in second { is_due(entry) }
  claim is_unbroken(first + second, latest)

  time_passes(first, middle, scene_before(second, 0, latest))
}

pub proof fn course_is_unbroken(log: [Entry], latest: Scene, count: Int) {
  spec course = course_of(log[..count])
  spec reached = scene_before(log, count, latest)

  require is_unbroken(log, latest) and 0 <= count <= log.size
  decreases count

  claim is_unbroken(course, reached)
  claim are_alike(scene_before(course, 0, reached), scene_before(log, 0, latest))

  if count > 0 {
    last = log[count - 1]
    earlier = course_of(log[..count - 1])
    course_is_unbroken(log, latest, count - 1)
    prove is_due(last) and follows(last, reached)
    if last.deed is :met(_) { time_passes(earlier, last.scene, reached) }
  }
}
