// The day's log, from which the map, the notebook and the guest book are all read.
import ./choices { Choice, Decision, Topic }
import ./courses { decisions_in }
import ./mountain { Place }
import ./porters { Porter }
import ./records { Records, record_of }
import ./scene { Scene }

pub type Deed = arrived | met(Porter) | chose(Topic, Choice) | got_through | camped

// A line of the day's log, with the scene as it was just before.
pub data Entry { scene: Scene, porter: Porter, deed: Deed }

pub fn Entry.place(self) -> Place { @scene.walker(@porter).place }

// All that the porter chose in this log, whether it was recorded or improvised.
pub fn choices_made(log: [Entry], porter: Porter) -> List<Decision> {
  claim result == decisions_in(log, porter)

  log.filter_map(entry => entry.decision_of(porter))
}

pub fn Entry.decision_of(self, porter: Porter) -> Decision? {
  :chose(_, choice) = @deed else return none
  if @porter == porter { Decision { place: @place(), choice } } else { none }
}

pub fn Entry.is_improvised(self, records: Records) -> Bool {
  :chose(_, choice) = @deed else return false
  not record_of(records, @porter).has(Decision { place: @place(), choice })
}
