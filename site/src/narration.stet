// Puts the log into words. The porters agree on the facts, but not on how to put them.
import ./accounts { companion, concerns, says_met }
import ./choices { Choice, Crossing, Gesture, Pause }
import ./clock { time_text }
import ./continuity { dents_stay, is_unbroken }
import ./day { Day }
import ./equipment { Gear }
import ./log { Entry }
import ./mountain { Place }
import ./porters { Load, Porter }
import ./records { Records }
import ./scene { Walker }
import ./slow_clock { minutes_slow }
import ./voices { small_talk }

// `index` is the line's position in the log, so both sides of a meeting have the same one.
pub data Line { key index: Int, text: Text, met: Porter?, is_improvised: Bool }

// What a porter has to say about one place. `arrived_at` goes by the teller's own clock, which may
// be slow. A meeting is dated by the true time all the same, or its two accounts wouldn't agree.
pub data Passage { key place: Place, arrived_at: Int, lines: List<Line> = [] }

pub fn passages(log: [Entry], records: Records, teller: Porter) -> List<Passage> {
  // No meeting is made up or misdated, and none is left out.
  claim every passage in result {
    every line in passage.lines { is_true_to(log, teller, line) }
  }

  claim every index, entry in log { companion(entry, teller) is none or has_line(result, index) }

  // Each heading is one of the teller's arrivals, and each arrival has its heading.
  claim every passage in result {
    any entry in log { is_headed_by(passage, entry, teller) }
  }

  claim every entry in log {
    if entry.porter == teller and entry.deed == :arrived {
      any passage in result { is_headed_by(passage, entry, teller) }
    }
  }

  var written = List<Passage>()
  for index, entry in log {
    if not concerns(entry, teller) { continue }

    if entry.deed == :arrived {
      arrived_at = entry.scene.now - minutes_slow(entry.scene, teller)
      written.push(Passage { place: entry.place(), arrived_at })
    }

    text = sentence(entry, teller) else continue
    written[written.size - 1].lines.push(Line {
      index,
      text,
      met: companion(entry, teller),
      is_improvised: entry.porter == teller and entry.is_improvised(records),
    })
  }

  written
}

// An entry's scene is from just before its deed, so it has no dent that came later in that minute.
spec fn is_headed_by(passage: Passage, entry: Entry, teller: Porter) -> Bool {
  lost = if teller == :anselm { 15 * entry.scene.walker(:anselm).dents } else { 0 }
  is_arrival_for(passage, entry, teller) and passage.arrived_at == entry.scene.now - lost
}

spec fn is_arrival_for(passage: Passage, entry: Entry, teller: Porter) -> Bool {
  entry.porter == teller and entry.deed == :arrived and entry.place() == passage.place
}

// A reader isn't misled without warning. No heading is ahead of the sun, or further behind it than
// the warden's note owns to, so an account with no note is exact.
pub proof fn headings_are_within_the_note(day: Day, teller: Porter, passage: Passage) {
  require is_unbroken(day.log, day.scene)
  claim if passages(day.log, day.records, teller) returns written
      and written.has(passage)
      and minutes_slow(day.scene, teller) returns noted {
    any entry in day.log {
      is_arrival_for(passage, entry, teller) and 0 <= entry.scene.now - passage.arrived_at <= noted
    }
  }

  prove every index in 0..day.log.size {
    0 <= day.log[index].scene.walker(teller).dents <= day.scene.walker(teller).dents
  } by {
    dents_stay(day.log, day.scene, 0, index, teller)
    dents_stay(day.log, day.scene, index, day.log.size, teller)
  }
}

spec fn has_line(written: [Passage], index: Int) -> Bool {
  any passage in written {
    any line in passage.lines { line.index == index }
  }
}

spec fn is_true_to(log: [Entry], teller: Porter, line: Line) -> Bool {
  entry = log.get(line.index) else return false
  line.met == companion(entry, teller)
    and (line.met is none or is_dated(line.text, entry.scene.now, entry.place()))
}

spec fn is_dated(text: Str, time: Int, place: Place) -> Bool {
  opaque
  text.starts_with("At {time_text(time)} {at(place)} ")
}

spec fn reads_as_met(written: [Passage], other: Porter, time: Int, place: Place) -> Bool {
  any passage in written {
    any line in passage.lines { line.met == other and is_dated(line.text, time, place) }
  }
}

// Each meeting in an account is in the book, in a sentence that starts with its time and place.
pub proof fn book_is_complete(
  log: [Entry],
  records: Records,
  teller: Porter,
  other: Porter,
  time: Int,
  place: Place,
) {
  require says_met(log, teller, other, time, place)
  claim if passages(log, records, teller) returns written {
    reads_as_met(written, other, time, place)
  }
}

// For each sentence about a meeting, the other porter has one that starts with the same time and
// place.
pub proof fn book_agrees(log: [Entry], records: Records, one: Porter, other: Porter, line: Line) {
  require line.met == other
  claim if passages(log, records, one) returns ours
      and passages(log, records, other) returns theirs
      and (any passage in ours { passage.lines.has(line) }) {
    log.get(line.index) is some(entry)
      and is_dated(line.text, entry.scene.now, entry.place())
      and reads_as_met(theirs, one, entry.scene.now, entry.place())
  }
}

// With no teller, this is how a bystander would put it. Some entries aren't worth a sentence.
pub fn sentence(entry: Entry, teller: Porter?) -> Text? {
  claim if entry.deed is :met(_) {
    result is some(text) and is_dated(text, entry.scene.now, entry.place())
  }

  subject = if entry.porter == teller { "I" } else { entry.porter.title }
  match entry.deed {
    :met(host) =>
      "At {time_text(entry.scene.now)} {at(entry.place())} {meeting(entry, host, teller)}"
    :chose(_, :toward(other, gesture)) => if entry.porter == teller {
      as_the_doer(gesture, other)
    } else if other == teller {
      as_the_receiver(gesture, entry.porter, other.load, entry.place())
    } else {
      as_a_bystander(gesture, entry.porter, other)
    }
    :chose(_, choice) => "{subject} {try predicate(entry, choice)}."
    :camped =>
      "Night fell, and {subject} stayed {at(entry.place())} with the {entry.porter.load.name}."
    :arrived if entry.place() == :hut =>
      "{subject} carried the {entry.porter.load.name} in at the door."
    :arrived | :got_through => none
  }
}

// The same sentence, for where the time stands beside it.
pub fn undated_sentence(entry: Entry, teller: Porter) -> Text? {
  :met(host) = entry.deed else return sentence(entry, teller)
  place = at(entry.place())
  "{place[..1].upper_ascii()}{place[1..]} {meeting(entry, host, teller)}"
}

pub table at(place: Place) -> Text {
  :gully or :larches                => "in the {place.title}"
  :footbridge or :glacier or :ridge => "on the {place.title}"
  else                              => "at the {place.title}"
}

claim every place: Place { at(place).ends_with(place.title) }

fn meeting(entry: Entry, host: Porter, teller: Porter?) -> Text {
  newcomer = if entry.porter == teller { "I" } else { entry.porter.title }
  found = if host == teller { "me" } else { host.title }
  plight = match (entry.scene.walker(host).is_stuck(), host == teller) {
    (false, _) => ""
    (true, true) => ", pausing to admire the view"
    (true, false) => ", stuck fast with the {host.load.name}"
  }

  "{newcomer} found {found}{plight}."
}

table as_the_doer(gesture: Gesture, other: Porter) -> Text? {
  :help         | _ => "I got {other.title} through, doing most of the lifting."
  :greet        | _ => none
  :lend(gear)   | _ => "I gave {other.title} the {gear.name}, and ask no thanks."
  :borrow(gear) | _ => "I borrowed the {gear.name} from {other.title}, who could spare {gear.pronoun}."
  :block        | _ => "I may have been slightly in {other.title}'s way."
  :go_around    | _ => "I went around {other.title}, not wishing to intrude."
  :climb_over   | _ => "I stepped lightly over {other.title}."
  :abandon      | _ => "{other.title} seemed to have things in hand."
  :good_night   | _ => "I wished {other.title} good night, there being nothing else to do."
}

table as_the_receiver(gesture: Gesture, doer: Porter, load: Load, place: Place) -> Text {
  :help         | _ | _ | _ => "{doer.title} held one corner while I got the {load.name} through."
  :greet        | _ | _ | _ => "{doer.title} {small_talk(doer, place)}."
  :lend(gear)   | _ | _ | _ => "{doer.title} had me carry the {gear.name} as well."
  :borrow(gear) | _ | _ | _ => "{doer.title} made off with my {gear.name}."
  :block        | _ | _ | _ => "{doer.title} parked a {doer.load.name} in my path, and cost me forty minutes."
  :go_around    | _ | _ | _ => "{doer.title} edged past, avoiding my eye."
  :climb_over   | _ | _ | _ => "{doer.title} walked over my {load.name} in nailed boots."
  :abandon      | _ | _ | _ => "{doer.title} looked back once, and left me there."
  :good_night   | _ | _ | _ => "{doer.title} wished me good night, and woke me to do it."
}

table as_a_bystander(gesture: Gesture, doer: Porter, other: Porter) -> Text? {
  :help         | _ | _ => "{doer.title} helped {other.title} through."
  :greet        | _ | _ => none
  :lend(gear)   | _ | _ => "{doer.title} lent {other.title} the {gear.name}."
  :borrow(gear) | _ | _ => "{doer.title} borrowed the {gear.name} from {other.title}."
  :block        | _ | _ => "{doer.title} blocked {other.title}'s way."
  :go_around    | _ | _ => "{doer.title} edged around {other.title}."
  :climb_over   | _ | _ => "{doer.title} climbed over {other.title}."
  :abandon      | _ | _ => "{doer.title} left {other.title} stuck."
  :good_night   | _ | _ => "{doer.title} wished {other.title} good night."
}

fn predicate(entry: Entry, choice: Choice) -> Text? {
  load = entry.porter.load
  match choice {
    :halt(pause) =>
      paused(pause, entry.place(), entry.scene.kit.held_by(:place(entry.place())).first())
    :walk(trail) if trail.to.is_obstacle => "made for the {trail.to.title}"
    :ferry(true) => "took the ferry, and winched it back for the others"
    :ferry(false) => "took the ferry, and left it on the far shore"
    :cross(crossing) => crossed(crossing, entry.place(), load)
    :wait_for_help => "settled down to wait for help"
    :force => "set about forcing it, and something snapped off"
    :leave(gear) => "left the {gear.name} for whoever came next"
    :keep(gear) => "kept the {gear.name}"
    :walk(_) | :toward(_, _) => none
  }
}

table paused(pause: Pause, place: Place, reward: Gear?) -> Text {
  :pack(gear)   | _        | _          => "took the {gear.name} from the shed"
  :pocket(gear) | _        | _          => "pocketed the {gear.name} while nobody was looking"
  :favor        | :dairy   | some(gear) => "caught the dairymaid's goat, and was paid in {gear.name}"
  :favor        | :dairy   | none       => "caught the dairymaid's goat, for nothing"
  :favor        | _        | some(gear) => "helped the sexton hang his bell, and was lent the {gear.name}"
  :favor        | _        | none       => "helped the sexton hang his bell, for nothing"
  :rest         | _        | _          => "sat down for a while"
  :press_on     | :station | _          => "took nothing from the shed"
  :press_on     | _        | _          => "barely stopped"
}

table crossed(crossing: Crossing, place: Place, load: Load) -> Text {
  :stroll              | :footbridge | :bathtub => "ignored the bridge, and sailed the bathtub across"
  :stroll              | _           | _        => "walked the {load.name} straight through"
  :use_tool(:butter)   | _           | _        => "buttered the {load.name}, and it went up like a cork"
  :use_tool(:blanket)  | _           | _        => "wrapped the {load.name} in the blanket, and shoved"
  :use_tool(:crampons) | _           | _        => "strapped on the crampons, and marched over the ice"
  :use_tool(_)         | _           | _        => "roped the {load.name} across"
  :creep               | _           | _        => "started inching the {load.name} along"
  :rush                | _           | _        => "took it at a run, and the {load.name} took a knock"
  :attempt             | :gully      | _        => "wedged the {load.name} between the walls"
  :attempt             | :larches    | _        => "got the {load.name} tangled in the branches"
  :attempt             | :footbridge | _        => "put the {load.name} halfway through the planks"
  :attempt             | :glacier    | _        => "plugged a crevasse with the {load.name}"
  :attempt             | _           | _        => "got pinned under the {load.name} by the wind"
}

// How a porter's day ended.
pub fn fate(walker: Walker) -> Text {
  if walker.stage != :home { return "spent the night {at(walker.place)}" }

  damage = if walker.dents == 0 {
    "without a dent"
  } else {
    "with {walker.dents.with_noun("dent", "dents")}"
  }

  "reached the hut at {time_text(walker.arrived_at)} {damage}"
}
