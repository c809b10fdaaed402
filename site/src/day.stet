// Tells the day from dawn. Nothing but the porters' choices is ever stored, so each time that the
// player chooses, the whole day is told again.
import ./accounts { has_every_meeting, keeps_every_meeting }
import ./consequences { is_done }
import ./continuity {
  ends_properly, goes_on, has_to_ask, is_due, is_unbroken, scene_before, stands_still, time_passes,
}
import ./courses { is_cast, is_in_turn }
import ./cues { next_porter }
import ./effects { perform }
import ./log { Deed, Entry }
import ./meetings
import ./memory { Memory }
import ./porters { Porter }
import ./progress { deeds_left, each_deed_counts }
import ./records { Records, record_of }
import ./scene { Scene, dawn }
import ./turns { Prompt, is_faithful, turn_for }

// With no prompt, the day is over.
pub data Day { records: Records, log: List<Entry>, scene: Scene, prompt: Prompt? = none }

// The porters who are on the mountain.
pub fn Day.cast(self) -> List<Porter> { cast_of(@records) }

fn cast_of(records: Records) -> List<Porter> {
  Porter.all.filter(porter => Int(porter) < records.size)
}

// Tells the day until it ends, or until the player's porter meets a question that their record
// doesn't answer.
pub fn tell(records: Records, player: Porter?) -> Day {
  claim every entry in result.log { is_faithful(entry, records) }

  // Nothing is ever decided behind the player's back.
  claim every entry in result.log { entry.porter != player or not entry.is_improvised(records) }

  // Nobody meets a porter who is somewhere else.
  claim every entry in result.log {
    if entry.deed is :met(other) {
      other != entry.porter
        and entry.scene.is_at(other, entry.place())
        and entry.scene.is_at(entry.porter, entry.place())
    }
  }

  // Nor does anybody miss a porter who is there.
  claim has_every_meeting(result.log)

  // The log is the whole day, and only stops at night or to ask the player.
  claim is_unbroken(result.log, result.scene)
  claim result.records == records and ends_properly(result, player)

  // Who is there and whose turn it is are settled too, so there's only one way to tell the day.
  claim is_cast(scene_before(result.log, 0, result.scene), records)
  claim every entry in result.log { entry.deed is :met(_) or is_in_turn(entry) }
  claim if result.prompt is some(prompt) { next_porter(result.scene) == prompt.porter }
  claim result.scene.is_sound()

  // The records come from the browser's storage, and whatever they hold, the page doesn't hang.
  claim terminates

  // Nor does it crash. These functions add up minutes and dents, and keep their guards against
  // overflow.
  claim never panics except [
    cues.turn_order,
    effects.carry_out,
    meetings.needs_a_hand,
    meetings.minutes_until_helped,
    Scene.begin,
    Scene.delay,
    Scene.dent,
  ]

  var scene = dawn(cast_of(records))
  var log = List<Entry>()
  while next_porter(scene) is some(porter) {
    invariant scene.is_on_time()
    invariant scene.are_tools_in_hand()
    invariant scene.is_hut_the_end()
    invariant every anyone: Porter {
      (scene.walker(anyone).stage != :untold) == (Int(anyone) < records.size)
    }

    invariant is_unbroken(log, scene)
    invariant has_every_meeting(log)
    invariant every entry in log { entry.deed is :met(_) or is_in_turn(entry) }

    // Each choice so far has followed the rule,
    invariant every entry in log { is_faithful(entry, records) }

    // and none was made for the player.
    invariant every entry in log { entry.porter != player or not entry.is_improvised(records) }
    decreases deeds_left(scene)

    spec earlier = scene
    scene.now = scene.walker(porter).busy_until
    proof time_passes(log, earlier, scene)
    record = record_of(records, porter)
    match turn_for(scene, porter, Memory.whole(record), player) {
      :does(deed) => enter(edit log, edit scene, porter, deed)
      :asks(prompt) => {
        prove has_to_ask(scene, record, prompt) and record == record_of(records, prompt.porter)
        return Day { records, log, scene, prompt }
      }
    }
  }

  Day { records, log, scene }
}

// Does a deed, and adds it to the log with any meetings that it brings about.
fn enter(edit log: List<Entry>, edit scene: Scene, porter: Porter, deed: Deed) {
  proved require is_unbroken(log, scene) and is_due(Entry { scene, porter, deed })
  claim is_unbroken(log, scene) and scene.is_on_time() and scene.are_tools_in_hand()
  claim if deed is not :met(_) { deeds_left(scene) < deeds_left(old scene) }
  claim every anyone: Porter {
    (scene.walker(anyone).stage == :untold) == ((old scene).walker(anyone).stage == :untold)
  }

  claim scene_before(log, 0, scene) == scene_before(old log, 0, old scene)
  claim if (old scene).is_hut_the_end() { scene.is_hut_the_end() }
  claim if has_every_meeting(old log) { has_every_meeting(log) }
  claim every entry in log {
    (old log).has(entry)
      or entry == Entry { scene: old scene, porter, deed }
      or entry.deed is :met(_)
  }

  log_and_perform(edit log, edit scene, porter, deed)
  if deed == :arrived { log_meetings(edit log, scene, porter) }
  proof keeps_every_meeting(old log, log)
}

fn log_meetings(edit log: List<Entry>, scene: Scene, porter: Porter) {
  spec walker = scene.walker(porter)
  proved require is_unbroken(log, scene) and scene.are_tools_in_hand()
  proved require walker.place == :hut
    or (scene.is_turn_of(porter)
      and walker.arrived_at == scene.now
      and walker.stage is :halting | :facing)
  claim is_unbroken(log, scene) and (old log).is_prefix_of(log)
  claim every entry in log[(old log).size..] { entry.deed is :met(_) }
  claim every other: Porter {
    if other != porter and scene.is_at(other, walker.place) {
      walker.place == :hut or log.has(Entry { scene, porter, deed: :met(other) })
    }
  }

  log += meetings_on_arrival(scene, porter)
  proof stands_still(old log, log, scene)
}

fn log_and_perform(edit log: List<Entry>, edit scene: Scene, porter: Porter, deed: Deed) {
  spec entry = Entry { scene: old scene, porter, deed }
  proved require is_unbroken(log, scene) and is_due(entry)
  claim log == old log + [entry] and is_unbroken(log, scene)
  claim is_done(old scene, porter, deed, scene) and scene.now == old scene.now
  claim scene.is_on_time() and scene.are_tools_in_hand()
  claim if deed == :arrived { scene.walker(porter).busy_until == scene.now }
  claim if deed is not :met(_) { deeds_left(scene) < deeds_left(old scene) }

  log.push(Entry { scene, porter, deed })
  perform(edit scene, porter, deed)
  proof goes_on(old log, log, scene)
  proof if deed is not :met(_) { each_deed_counts(old scene, porter, deed, scene) }
}

// A climb ends at the hut's door, so the log has no meetings inside.
fn meetings_on_arrival(scene: Scene, porter: Porter) -> List<Entry> {
  claim every entry in result {
    entry.scene == scene
      and entry.porter == porter
      and entry.place() != :hut
      and entry.deed is :met(other)
      and other != porter
      and scene.is_at(other, entry.place())
  }

  claim every other: Porter {
    if other != porter and scene.is_at(other, scene.walker(porter).place) {
      scene.walker(porter).place == :hut or result.has(Entry { scene, porter, deed: :met(other) })
    }
  }

  if scene.walker(porter).place == :hut { return [] }
  scene.company(porter).map(other => Entry { scene, porter, deed: :met(other) })
}
