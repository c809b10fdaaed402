// Each porter's account of the day. All five are cut from the one log, which is why they agree.
import ./continuity { is_unbroken, only_comes_by_arriving, scene_before }
import ./log { Entry }
import ./mountain { Place }
import ./porters { Porter }
import ./scene { Scene }

// What the porter did, whom they met, and what was done to them, in the order that it happened.
spec fn account_of(log: [Entry], porter: Porter) -> List<Entry> {
  log.filter(entry => concerns(entry, porter))
}

pub fn concerns(entry: Entry, porter: Porter) -> Bool {
  entry.porter == porter or other_party(entry) == porter
}

fn other_party(entry: Entry) -> Porter? {
  match entry.deed {
    :met(other) | :chose(_, :toward(other, _)) => other
    else => none
  }
}

// Whom the teller says that they met, if this entry is a meeting of theirs.
pub fn companion(entry: Entry, teller: Porter) -> Porter? {
  :met(host) = entry.deed else return none
  if entry.porter == teller { host } else if host == teller { entry.porter } else { none }
}

pub spec fn says_met(log: [Entry], teller: Porter, other: Porter, time: Int, place: Place) -> Bool {
  any entry in account_of(log, teller) {
    companion(entry, teller) == other and entry.scene.now == time and entry.place() == place
  }
}

pub proof fn accounts_agree(log: [Entry], one: Porter, other: Porter, time: Int, place: Place) {
  claim says_met(log, one, other, time, place) == says_met(log, other, one, time, place)
}

// Five empty accounts would agree too, so nobody may leave a meeting out.
pub proof fn accounts_are_complete(log: [Entry], entry: Entry, host: Porter) {
  require log.has(entry) and entry.deed == :met(host)
  claim says_met(log, entry.porter, host, entry.scene.now, entry.place())
  claim says_met(log, host, entry.porter, entry.scene.now, entry.place())
}

// A porter who arrives anywhere but the hut meets everyone who is there.
pub spec fn has_every_meeting(log: [Entry]) -> Bool {
  opaque
  every entry in log { has_meetings_on(log, entry) }
}

spec fn has_meetings_on(log: [Entry], arrival: Entry) -> Bool {
  if arrival.deed != :arrived or arrival.place() == :hut { return true }

  every host: Porter {
    if arrival.scene.is_at(host, arrival.place()) {
      any entry in log { is_meeting_on(entry, arrival, host) }
    }
  }
}

spec fn is_meeting_on(entry: Entry, arrival: Entry, host: Porter) -> Bool {
  entry.porter == arrival.porter
    and entry.deed == :met(host)
    and entry.scene.now == arrival.scene.now
    and entry.place() == arrival.place()
}

pub proof fn keeps_every_meeting(earlier: [Entry], log: [Entry]) {
  require earlier.is_prefix_of(log) and earlier.size < log.size
  require has_meetings_on(log, log[earlier.size])
  require every entry in log[earlier.size + 1..] { entry.deed is :met(_) }
  claim if has_every_meeting(earlier) { has_every_meeting(log) }
}

// If any scene of the day has two porters at one place, they say that they met there when the later
// one arrived. `tell` proves that its log is as this requires.
pub proof fn together_means_met(
  log: [Entry],
  latest: Scene,
  index: Int,
  one: Porter,
  other: Porter,
  place: Place,
) {
  spec scene = scene_before(log, index, latest)

  require is_unbroken(log, latest) and has_every_meeting(log) and 0 <= index <= log.size
  require one != other and place != :hut and scene.is_at(one, place) and scene.is_at(other, place)
  decreases index

  claim says_met(
    log,
    one,
    other,
    max(scene.walker(one).arrived_at, scene.walker(other).arrived_at),
    place,
  )

  if index > 0 {
    last = log[index - 1]
    only_comes_by_arriving(log, latest, index - 1, one, place)
    only_comes_by_arriving(log, latest, index - 1, other, place)
    if last.scene.is_at(one, place) and last.scene.is_at(other, place) {
      together_means_met(log, latest, index - 1, one, other, place)
    }
  }
}
