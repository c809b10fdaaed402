// How an earlier porter decides, now that the player has left them to it.
import ./choices { Choice, Decision }
import ./mountain { Place }
import ./temperament { temperament }

// The rule of the game: repeat a recorded choice whenever one is still possible, and otherwise take
// the option that's closest to past conduct.
pub spec fn is_in_character(
  record: [Decision],
  place: Place,
  options: [Choice],
  choice: Choice,
) -> Bool {
  if can_repeat(record, place, options) {
    is_earliest_possible(record, place, options, choice)
  } else {
    is_first_closest(record, options, choice)
  }
}

pub spec fn can_repeat(record: [Decision], place: Place, options: [Choice]) -> Bool {
  any decision in record { decision.place == place and options.has(decision.choice) }
}

// Choices are repeated in the order that they were made, since a later one can rule out an earlier
// one. Helping a stuck porter ends the chance to borrow from them.
spec fn is_earliest_possible(
  record: [Decision],
  place: Place,
  options: [Choice],
  choice: Choice,
) -> Bool {
  options.has(choice) and any index, decision in record {
    decision == Decision { place, choice } and not can_repeat(record[..index], place, options)
  }
}

spec fn is_first_closest(record: [Decision], options: [Choice], choice: Choice) -> Bool {
  past = temperament(record)
  any index, option in options {
    option == choice
      and every other in options { past.distance_to(choice) <= past.distance_to(other) }
      and every earlier in options[..index] { past.distance_to(choice) < past.distance_to(earlier) }
  }
}

// The earliest choice that was recorded at this place and is still among the options.
pub fn recall(record: [Decision], place: Place, options: [Choice]) -> Choice? {
  record.first_where(decision => decision.place == place and options.has(decision.choice))?.choice
}

// Of two options that are equally close, this takes the first.
pub fn decide(record: [Decision], place: Place, options: [Choice]) -> Choice {
  require options.size > 0
  claim is_in_character(record, place, options, result)

  // Whatever the record holds, nobody does what can't be done.
  claim options.has(result)

  if recall(record, place, options) is some(recorded) { return recorded }

  past = temperament(record)
  options.min_by(option => past.distance_to(option)) else never
}
