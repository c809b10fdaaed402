// How an earlier porter decides, now that the player has left them to it.
import ./choices { Choice, Decision }
import ./mountain { Place }
import ./temperament { temperament }

// The rule of the game: repeat a recorded choice whenever one is still possible, and otherwise take
// the option that's closest to past conduct.
pub spec fn is_in_character(
  record: [Decision],
  place: Place,
  options: [Choice],
  choice: Choice,
) -> Bool {
  if any decision in record { decision.place == place and options.has(decision.choice) } {
    return options.has(choice) and record.has(Decision { place, choice })
  }

  past = temperament(record)
  options.has(choice)
    and every other in options { past.distance_to(choice) <= past.distance_to(other) }
}

// The earliest choice that was recorded at this place and is still among the options.
pub fn recall(record: [Decision], place: Place, options: [Choice]) -> Choice? {
  record.first_where(decision => decision.place == place and options.has(decision.choice))?.choice
}

// Of two options that are equally close, this takes the first.
pub fn decide(record: [Decision], place: Place, options: [Choice]) -> Choice {
  require options.size > 0
  claim is_in_character(record, place, options, result)

  // Whatever the record holds, nobody does what can't be done.
  claim options.has(result)

  if recall(record, place, options) is some(recorded) { return recorded }

  past = temperament(record)
  options.min_by(option => past.distance_to(option)) else never
}
