// Plays out the rest of a day without asking anything, for "Carry on as before" and for the warden.
import ./courses { is_in_turn, leads_from, leads_on }
import ./cues { next_porter }
import ./effects { perform }
import ./log { Entry }
import ./memory { Memory }
import ./porters { Porter }
import ./progress { deeds_left, each_deed_counts }
import ./records { Records, record_of }
import ./scene { Scene }
import ./turns { is_faithful, keeps_to, turn_for }

// What's left of a day: its deeds, without the meetings, and the scene at night.
pub data Remainder { deeds: List<Entry>, night: Scene }

// Goes on from the middle of a day. The player's porter goes by `memory`, and the others by their
// records. The warden does this thousands of times just to see the night, so he can do without the
// deeds.
pub fn play_out(
  start: Scene,
  records: Records,
  player: Porter,
  memory: Memory,
  keeps_deeds: Bool = true,
) -> Remainder {
  proved require start.is_sound()
  claim every entry in result.deeds {
    is_in_turn(entry)
      and if entry.porter == player { keeps_to(entry, memory) } else { is_faithful(entry, records) }
  }

  claim if keeps_deeds { leads_from(start, result.deeds, result.night) }
  claim result.night.is_night()
  claim terminates

  var scene = start
  var deeds = List<Entry>()
  while next_porter(scene) is some(porter) {
    invariant scene.is_sound()
    decreases deeds_left(scene)

    spec earlier = scene
    spec so_far = deeds
    scene.now = scene.walker(porter).busy_until
    record = record_of(records, porter)
    goes_by = if porter == player { memory } else { Memory.whole(record) }
    :does(deed) = turn_for(scene, porter, goes_by, none) else never
    spec entry = Entry { scene, porter, deed }
    if keeps_deeds { deeds.push(Entry { scene, porter, deed }) }
    perform(edit scene, porter, deed)
    proof each_deed_counts(entry.scene, porter, deed, scene)
    proof if keeps_deeds { leads_on(start, so_far, earlier, entry, scene) }
  }

  Remainder { deeds, night: scene }
}
