// These tests read random days as a suspicious warden would, from what the porters say that they
// did, and not from the scenes.
import ./day { tell }
import ./equipment { Gear, Holder }
import ./narration { passages }
import ./playing { lived_either_way }
import ./slow_clock { wardens_note }

data Stay { place: Place, from: Int, until: Int }

const all_night = 48 * 60

fn stays(log: [Entry], porter: Porter) -> List<Stay> {
  var found = List<Stay>()
  for entry in log.filter(entry => entry.porter == porter and entry.place() != :hut) {
    if entry.deed == :arrived {
      found.push(Stay { place: entry.place(), from: entry.scene.now, until: all_night })
    } else if entry.deed is :chose(:route, _) {
      found[found.size - 1].until = entry.scene.now
    }
  }

  found
}

fn overlaps(ours: [Stay], theirs: [Stay]) -> List<(Int, Place)> {
  ours.flat_map(our => {
    theirs
      .filter(
        their => their.place == our.place and their.from <= our.until and our.from <= their.until
      )
      .map(their => (max(our.from, their.from), our.place))
  })
}

test "an account has a meeting exactly when two porters were at a place together" (seed: u64) {
  records = lived_either_way(seed, each(false, true))
  log = tell(records, none).log
  for teller in Porter.all {
    lines = passages(log, records, teller).flat_map(passage => passage.lines)
    for other in Porter.all.filter(other => other != teller) {
      told = lines.filter(line => line.met == other)
      expected = overlaps(stays(log, teller), stays(log, other))
      expect told.map(line => (log[line.index].scene.now, log[line.index].place())) == expected
      expect told.map(line => when_and_where(line.text)) == expected
      expect told.all(
        line => line.text.contains(other.title) and not line.text.contains(teller.title)
      )
    }
  }
}

// Reads a sentence such as "At 9:05 in the Larch Wood I found Berta."
fn when_and_where(text: Str) -> (Int, Place) {
  clock = text.words().list()[1].split(':').list().map(part => part.to_int() else never)
  (clock[0] * 60 + clock[1], Place.all.first_where(place => text.contains(place.title)) else never)
}

fn dents_the_clock(entry: Entry) -> Bool {
  entry.deed is :chose(_, :toward(:anselm, :climb_over))
    or (entry.porter == :anselm and entry.deed is :chose(_, :cross(:rush) | :force))
}

// Anselm is a quarter of an hour behind for each knock that came before he arrived.
fn headings(log: [Entry], teller: Porter) -> List<(Int, Place)> {
  var found = List<(Int, Place)>()
  for index, entry in log {
    if entry.porter != teller or entry.deed != :arrived { continue }
    knocks = if teller == :anselm { log[..index].count(dents_the_clock) } else { 0 }
    found.push((entry.scene.now - 15 * knocks, entry.place()))
  }

  found
}

test "an account has a heading for each stop, with all that happened there under it" (seed: u64) {
  day = tell(lived_either_way(seed, each(false, true)), none)
  for teller in Porter.all {
    written = passages(day.log, day.records, teller)
    outdoors = written.filter(passage => passage.place != :hut)
    expect written.map(passage => (passage.arrived_at, passage.place)) == headings(day.log, teller)
    expect written.map(passage => passage.arrived_at).is_sorted()
    expect written.size - outdoors.size == Int(day.scene.walker(teller).stage == :home)
    for passage in written {
      expect passage.lines.all(line => day.log[line.index].place() == passage.place)
    }
  }
}

test "the warden's note counts every knock that the clock took, and is only for Anselm" (
  seed: u64,
) {
  day = tell(lived_either_way(seed, each(false, true)), none)
  knocks = day.log.count(dents_the_clock)
  for teller in Porter.all {
    note = wardens_note(day.scene, teller)
    if teller == :anselm and knocks > 0 {
      expect note == "This clock ended the day {15 * knocks} minutes slow."
    } else {
      expect note is none
    }
  }
}

// Each move of equipment that an entry tells of, with who may have had the piece and who gets it.
fn moves(entry: Entry, holders: [Holder]) -> List<(Gear, List<Holder>, Holder)> {
  (porter, ground) = (Holder.porter(entry.porter), Holder.place(entry.place()))
  :chose(_, choice) = entry.deed else return []
  match choice {
    :halt(:pack(gear) | :pocket(gear)) => [(gear, [ground], porter)]
    :halt(:favor) => {
      var rewards: List<(Gear, List<Holder>, Holder)> = []
      for gear in Gear.all {
        if holders[Int(gear)] == ground { rewards.push((gear, [ground], porter)) }
      }

      rewards
    }
    :cross(:use_tool(gear)) => [(gear, [ground, porter], porter)]
    :keep(gear) => [(gear, [porter], porter)]
    :leave(gear) => [(gear, [porter], ground)]
    :toward(other, :lend(gear)) => [(gear, [porter], :porter(other))]
    :toward(other, :borrow(gear)) => [(gear, [:porter(other)], porter)]
    else => []
  }
}

test "nobody uses, takes or gives away a piece that someone else has" (seed: u64) {
  var holders = Gear.all.map(gear => Holder.place(gear.home))
  for entry in tell(lived_either_way(seed, each(false, true)), none).log {
    expect Gear.all.map(gear => entry.scene.kit.holder(gear)) == holders
    for (gear, from, to) in moves(entry, holders) {
      expect from.has(holders[Int(gear)])
      holders[Int(gear)] = to
    }
  }
}

test "time runs forward, and every climb ends at the hut or in a camp" (seed: u64) {
  day = tell(lived_either_way(seed, each(false, true)), none)
  times = day.log.map(entry => entry.scene.now)
  expect times == times.sorted()
  expect day.scene.walkers.all(walker => walker.stage is :home | :camped(_))
}
