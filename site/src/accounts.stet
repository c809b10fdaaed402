// Each porter's account of the day. All five are cut from the one log, which is why they agree.
import ./day { Entry }
import ./mountain { Place }
import ./porters { Porter }

// What the porter did, whom they met, and what was done to them, in the order that it happened.
pub fn account_of(log: [Entry], porter: Porter) -> List<Entry> {
  log.filter(entry => entry.porter == porter or other_party(entry) == porter)
}

pub fn other_party(entry: Entry) -> Porter? {
  match entry.deed {
    :met(other) | :chose(_, :toward(other, _)) => other
    else => none
  }
}

// Whom the teller says that they met, if this entry is a meeting of theirs.
pub fn companion(entry: Entry, teller: Porter) -> Porter? {
  :met(host) = entry.deed else return none
  if entry.porter == teller { host } else if host == teller { entry.porter } else { none }
}

pub spec fn says_met(log: [Entry], teller: Porter, other: Porter, time: Int, place: Place) -> Bool {
  any entry in account_of(log, teller) {
    companion(entry, teller) == other and entry.scene.now == time and entry.place() == place
  }
}

pub proof fn accounts_agree(log: [Entry], one: Porter, other: Porter, time: Int, place: Place) {
  claim says_met(log, one, other, time, place) == says_met(log, other, one, time, place)
}

// Five empty accounts would agree too, so nobody may leave a meeting out.
pub proof fn accounts_are_complete(log: [Entry], entry: Entry, host: Porter) {
  require log.has(entry) and entry.deed == :met(host)
  claim says_met(log, entry.porter, host, entry.scene.now, entry.place())
  claim says_met(log, host, entry.porter, entry.scene.now, entry.place())
}
