// The warden's search for the change or two that would do a day the most good.
import ./carrying_on { Remainder, play_out }
import ./choices { Choice, Decision }
import ./courses { is_in_turn }
import ./cues { cue_for }
import ./day { tell }
import ./effects { perform }
import ./log { Entry }
import ./memory { Memory }
import ./mountain { Place }
import ./options { options_for }
import ./porters { Porter }
import ./records { Records, record_of }
import ./scene { Scene }
import ./tally { Tally, tally }
import ./turning_down { after_answering }

// `position` is how many choices the porter makes before this one.
pub data Change { key position: Int, place: Place, time: Int, from: Choice, to: Choice }

// Some changes to one climb, the scene just after the last of them, and what they leave of that
// porter's record to repeat.
pub type Plan {
  pub readonly porter: Porter,
  pub readonly changes: List<Change>,
  scene: Scene,
  to_repeat: List<Decision>,
}
  claim @scene.is_sound()

fn Plan.remainder(self, records: Records, keeps_deeds: Bool = true) -> Remainder {
  memory = Memory { record: record_of(records, @porter), to_repeat: @to_repeat }
  play_out(@scene, records, @porter, memory, keeps_deeds: keeps_deeds)
}

pub fn best_plan(records: Records) -> Plan? {
  day = tell(records, none)
  var best = Best { tally: tally(day.scene) }
  singles = Porter.all.flat_map(
    porter => with_one_more([], record_of(records, porter), choices_of(porter, day.log))
  )
  best.weigh(singles, records)
  if best.plan is not none { return best.plan }

  for single in singles {
    later = choices_of(single.porter, single.remainder(records).deeds)
    best.weigh(with_one_more(single.changes, single.to_repeat, later), records)
  }

  best.plan
}

fn choices_of(porter: Porter, log: [Entry]) -> List<Entry> {
  log.filter(entry => entry.decision_of(porter) is not none)
}

// Until a plan has beaten it, the tally is today's.
type Best { tally: Tally, plan: Plan? = none }

// Plans are weighed in the order that settles ties, so one that only does as well is passed over.
fn Best.weigh(edit self, plans: [Plan], records: Records) {
  for plan in plans {
    outcome = tally(plan.remainder(records, keeps_deeds: false).night)
    if outcome.beats(@tally) { self = Best { tally: outcome, plan } }
  }
}

// Each way to change one of the choices that a porter makes after these changes, the earliest
// first.
fn with_one_more(changes: [Change], to_repeat: [Decision], choices: [Entry]) -> List<Plan> {
  proved require every entry in choices { entry.deed is :chose(_, _) and is_in_turn(entry) }

  first_position = if changes.last() is some(last) { last.position + 1 } else { 0 }
  var plans = List<Plan>()
  for index, entry in choices {
    // A late gesture takes the place of an answer, so the question is the cue's and not the deed's.
    :ask(topic) = cue_for(entry.scene, entry.porter) else never
    :chose(_, made) = entry.deed else never
    for option in options_for(entry.scene, entry.porter, topic) {
      if option == made { continue }

      var scene = entry.scene
      perform(edit scene, entry.porter, :chose(topic, option))
      change = Change {
        position: first_position + index,
        place: entry.place(),
        time: scene.now,
        from: made,
        to: option,
      }

      left = after_answering(to_repeat, entry.scene, entry.porter, option)
      plans.push(Plan { porter: entry.porter, changes: changes + [change], scene, to_repeat: left })
    }
  }

  plans
}
