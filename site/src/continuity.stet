// What it means for a log to be one whole day, with nothing skipped and nothing made up.
import ./choices { Decision }
import ./consequences { is_done }
import ./cues { cue_for }
import ./day { Day }
import ./effects { perform }
import ./log { Entry }
import ./memory { can_repeat }
import ./mountain { Place }
import ./options { is_within_reach, on_offer, options_for }
import ./porters { Porter }
import ./possibilities { gets_on_with_climb, is_possible }
import ./records { record_of }
import ./scene { Scene }
import ./turns { Prompt }

// The log starts at dawn, and each deed is done in its turn and leads to the next scene. `latest`
// is the scene after the last entry.
pub spec fn is_unbroken(log: [Entry], latest: Scene) -> Bool {
  opaque
  scene_before(log, 0, latest).is_dawn() and every index, entry in log {
    is_due(entry) and follows(entry, scene_before(log, index + 1, latest))
  }
}

pub spec fn scene_before(log: [Entry], index: Int, latest: Scene) -> Scene {
  if 0 <= index < log.size { log[index].scene } else { latest }
}

pub spec fn is_due(entry: Entry) -> Bool {
  opaque
  cue = cue_for(entry.scene, entry.porter)
  entry.scene.is_turn_of(entry.porter)
    and entry.scene.are_tools_in_hand()
    and is_possible(entry.scene, entry.porter, entry.deed)
    and match entry.deed {
      :arrived => cue == :arrive
      :got_through => cue == :get_through
      :camped => cue == :camp
      :chose(topic, _) => cue == :ask(topic)
        or (topic is :meeting(_) and cue is :ask(due) and gets_on_with_climb(due))
      :met(_) => entry.scene.walker(entry.porter).arrived_at == entry.scene.now
    }
}

// Between an entry and the next scene, the deed is done, time may pass, and nothing else changes.
pub spec fn follows(entry: Entry, next: Scene) -> Bool {
  opaque
  is_done(entry.scene, entry.porter, entry.deed, next)
    and entry.scene.now <= next.now
    and outcome(entry) is some(done)
    and next == Scene { ..done, now: next.now }
}

// To a proof, this is none if `perform` doesn't return, so nothing has to assume that it does.
fn outcome(entry: Entry) -> Scene? {
  var scene = entry.scene
  perform(edit scene, entry.porter, entry.deed)
  scene
}

pub spec fn ends_properly(day: Day, player: Porter?) -> Bool {
  prompt = day.prompt else return every porter: Porter {
    stage = day.scene.walker(porter).stage
    if Int(porter) < day.records.size { stage is :home | :camped(_) } else { stage == :untold }
  }

  prompt.porter == player and has_to_ask(day.scene, record_of(day.records, prompt.porter), prompt)
}

// The question is the one that's due, with its real options, and the record doesn't answer it.
pub spec fn has_to_ask(scene: Scene, record: [Decision], prompt: Prompt) -> Bool {
  opaque
  scene.is_turn_of(prompt.porter)
    and prompt.place == scene.walker(prompt.porter).place
    and cue_for(scene, prompt.porter) == :ask(prompt.topic)
    and prompt.options == options_for(scene, prompt.porter, prompt.topic)
    and prompt.options.size > 0
    and (every option in prompt.options { is_within_reach(scene, prompt.porter, option) })
    and on_offer(scene, prompt.porter, prompt.topic, record) returns _
    and not can_repeat(record, prompt.place, on_offer(scene, prompt.porter, prompt.topic, record))
}

// These are the three ways in which a log stays unbroken as the day is told.
pub proof fn time_passes(log: [Entry], earlier: Scene, later: Scene) {
  require is_unbroken(log, earlier)
  require earlier.now <= later.now and later == Scene { ..earlier, now: later.now }
  claim is_unbroken(log, later)

  if log.last() is some(last) {
    prove follows(last, earlier)
    prove is_done(last.scene, last.porter, last.deed, later)
  }
}

pub proof fn goes_on(earlier: [Entry], log: [Entry], latest: Scene) {
  spec entry = log[earlier.size]

  require earlier.is_prefix_of(log) and log.size == earlier.size + 1
  require is_unbroken(earlier, entry.scene) and is_due(entry) and follows(entry, latest)

  claim is_unbroken(log, latest)
}

pub proof fn stands_still(earlier: [Entry], log: [Entry], latest: Scene) {
  require earlier.is_prefix_of(log) and is_unbroken(earlier, latest)
  require every entry in log[earlier.size..] {
    entry.scene == latest and entry.deed is :met(_) and is_due(entry)
  }

  claim is_unbroken(log, latest)
}

// This links a log to the lemmas about a single deed, such as `changes_hands_in_person`.
pub proof fn is_really_done(log: [Entry], latest: Scene, index: Int) {
  spec entry = log[index]

  require is_unbroken(log, latest) and 0 <= index < log.size

  claim entry.scene.are_tools_in_hand() and is_possible(entry.scene, entry.porter, entry.deed)
  claim is_done(entry.scene, entry.porter, entry.deed, scene_before(log, index + 1, latest))
}

// A porter who is at a place after an entry has either just arrived there, or was there before it.
pub proof fn only_comes_by_arriving(
  log: [Entry],
  latest: Scene,
  index: Int,
  porter: Porter,
  place: Place,
) {
  spec entry = log[index]
  spec next = scene_before(log, index + 1, latest)

  require is_unbroken(log, latest) and 0 <= index < log.size and next.is_at(porter, place)

  claim if entry.porter == porter and entry.deed == :arrived {
    entry.place() == place and next.walker(porter).arrived_at == entry.scene.now
  } else {
    entry.scene.is_at(porter, place)
      and next.walker(porter).arrived_at == entry.scene.walker(porter).arrived_at
      and next.walker(porter).arrived_at <= entry.scene.now
  }

  prove is_due(entry) and follows(entry, next)
}

// No dent is ever knocked out again.
pub proof fn dents_stay(log: [Entry], latest: Scene, from: Int, to: Int, porter: Porter) {
  require is_unbroken(log, latest) and 0 <= from <= to <= log.size
  decreases to

  claim scene_before(log, from, latest).walker(porter).dents
    <= scene_before(log, to, latest).walker(porter).dents

  if from < to {
    dents_stay(log, latest, from, to - 1, porter)
    is_really_done(log, latest, to - 1)
  }
}
