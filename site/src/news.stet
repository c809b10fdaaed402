// What the player hears of during a climb: their own account, and the others' improvisations.
import ./accounts { concerns }
import ./choices { Choice, Decision, topic_of }
import ./clock { time_text }
import ./day { Day }
import ./log { Entry }
import ./memory { recorded_answer }
import ./narration { at, fate, sentence, undated_sentence }
import ./porters { Porter }
import ./records { Records, record_of }
import ./wording { label }

pub data Report { key index: Int, time: Int, porter: Porter, text: Text, excuse: Text? }

// The newest report comes first.
pub fn reports(log: [Entry], records: Records, player: Porter) -> List<Report> {
  // The notebook says that something never came up just when the record has no answer to it.
  claim every report in result {
    log.get(report.index) is some(entry)
      and says_never_came_up(report.excuse, report.porter)
        == (entry.is_improvised(records) and not is_answered(entry, records))
  }

  var found = List<Report>()
  for index, entry in reverse log {
    if not concerns(entry, player) and not entry.is_improvised(records) { continue }

    text = undated_sentence(entry, player) else continue
    found.push(Report {
      index,
      time: entry.scene.now,
      porter: entry.porter,
      text,
      excuse: excuse(entry, log, records),
    })
  }

  found
}

spec fn says_never_came_up(words: Text?, porter: Porter) -> Bool {
  words == "Improvised: this never came up when you were {porter.title}."
}

// Whether the porter's record has any answer, at this place, to the question that they were asked.
spec fn is_answered(entry: Entry, records: Records) -> Bool {
  :chose(topic, _) = entry.deed else return false
  any decision in record_of(records, entry.porter) {
    decision.place == entry.place() and topic_of(decision.choice) == topic
  }
}

// Why the porter had to improvise, if they did.
fn excuse(entry: Entry, log: [Entry], records: Records) -> Text? {
  :chose(topic, _) = entry.deed else return none
  if not entry.is_improvised(records) { return none }

  if recorded_answer(record_of(records, entry.porter), entry.place(), topic) is none {
    return "Improvised: this never came up when you were {entry.porter.title}."
  }

  // The porter may give each recorded answer at another say, and then none of them was denied.
  meant = thwarted_choice(entry, log, records) else return "Improvised."
  "Improvised: “{label(meant, entry.place())}” was no longer possible."
}

// The recorded choice that this one had to replace. It's none if the porter repeated a choice, or
// had never been asked this before. A porter can have two says with another, so a recorded choice
// on the same topic may be repeated elsewhere in the log.
fn thwarted_choice(entry: Entry, log: [Entry], records: Records) -> Choice? {
  // The player is never told that a porter was denied a choice which they made, or were never
  // given.
  claim if result is some(meant) {
    record_of(records, entry.porter).has(Decision { place: entry.place(), choice: meant })
  }

  claim every other in log {
    if other.porter == entry.porter
        and other.place() == entry.place()
        and other.deed is :chose(_, made) {
      result != made
    }
  }

  :chose(topic, _) = entry.deed else return none
  if not entry.is_improvised(records) { return none }

  record_of(records, entry.porter)
    .first_where(
      decision => decision.place == entry.place()
        and topic_of(decision.choice) == topic
        and not was_made(log, entry.porter, decision)
    )?.choice
}

fn was_made(log: [Entry], porter: Porter, decision: Decision) -> Bool {
  log.any(
    entry => entry.porter == porter
      and entry.place() == decision.place
      and entry.deed is :chose(_, made)
      and made == decision.choice
  )
}

// What the others have done to the player since the player last chose.
pub fn surprises(log: [Entry], player: Porter) -> List<Text> {
  last_choice =
    log.find_last_where(entry => entry.porter == player and entry.deed is :chose(_, _)) else 0
  log[last_choice..]
    .filter(
      entry => entry.deed is :chose(_, :toward(other, gesture))
        and other == player
        and gesture != :greet
    )
    .filter_map(entry => sentence(entry, player))
}

// Where a porter got stuck on a day that's over, and how it ended for them.
pub fn troubles(day: Day, porter: Porter) -> Text {
  jams = day.log
    .filter(entry => entry.porter == porter and entry.deed is :chose(:jam, _))
    .map(entry => "{at(entry.place())} at {time_text(entry.scene.now)}")
  ending = fate(day.scene.walker(porter))
  if jams.is_empty() { ending } else { "got stuck {jams.join(" and ")}, and {ending}" }
}
