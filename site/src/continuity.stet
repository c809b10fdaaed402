// What it means for a log to be one whole day, with nothing skipped and nothing made up.
import ./consequences { is_done }
import ./cues { cue_for }
import ./day { Day, Entry, perform, record_of }
import ./memory { can_repeat }
import ./options { options_for }
import ./porters { Porter }
import ./scene { Scene }

// `latest` is the scene after the log's last entry.
pub spec fn scene_before(log: [Entry], index: Int, latest: Scene) -> Scene {
  if 0 <= index < log.size { log[index].scene } else { latest }
}

pub spec fn is_due(entry: Entry) -> Bool {
  cue = cue_for(entry.scene, entry.porter)
  entry.scene.is_turn_of(entry.porter) and match entry.deed {
    :arrived => cue == :arrive
    :got_through => cue == :get_through
    :camped => cue == :camp
    :chose(topic, _) => cue == :ask(topic)
    :met(_) => entry.scene.walker(entry.porter).arrived_at == entry.scene.now
  }
}

// Between an entry and the next scene, the deed is done, time may pass, and nothing else changes.
pub spec fn follows(entry: Entry, next: Scene) -> Bool {
  is_done(entry.scene, entry.porter, entry.deed, next)
    and entry.scene.now <= next.now
    and next == Scene { ..outcome(entry), now: next.now }
}

spec fn outcome(entry: Entry) -> Scene {
  var scene = entry.scene
  perform(edit scene, entry.porter, entry.deed)
  scene
}

pub spec fn ends_properly(day: Day, player: Porter?) -> Bool {
  prompt = day.prompt else return every porter: Porter {
    stage = day.scene.walker(porter).stage
    if Int(porter) < day.records.size { stage is :home | :camped(_) } else { stage == :untold }
  }

  prompt.porter == player
    and day.scene.is_turn_of(prompt.porter)
    and prompt.place == day.scene.walker(prompt.porter).place
    and cue_for(day.scene, prompt.porter) == :ask(prompt.topic)
    and prompt.options == options_for(day.scene, prompt.porter, prompt.topic)
    and not can_repeat(record_of(day.records, prompt.porter), prompt.place, prompt.options)
}
