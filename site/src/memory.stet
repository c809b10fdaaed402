// How an earlier porter decides, now that the player has left them to it.
import ./choices { Choice, Decision, Topic, topic_of }
import ./mountain { Place }
import ./temperament { conduct, temperament }

// What a porter goes by when nobody chooses for them. Their temperament comes from the whole
// `record`, but they only repeat what's in `to_repeat`. The two differ for a porter who carries on,
// by the choices that the player has turned down.
pub data Memory { record: [Decision], to_repeat: [Decision] }

// The memory of a porter who has had nothing turned down.
pub fn Memory.whole(record: [Decision]) -> Memory { Memory { record, to_repeat: record } }

// The rule of the game: repeat a recorded choice whenever one is still possible, and otherwise take
// the option that's closest to past conduct.
pub spec fn is_in_character(
  memory: Memory,
  place: Place,
  options: [Choice],
  choice: Choice,
) -> Bool {
  if can_repeat(memory.to_repeat, place, options) {
    is_earliest_possible(memory.to_repeat, place, options, choice)
  } else {
    is_first_closest(memory.record, options, choice)
  }
}

pub spec fn can_repeat(record: [Decision], place: Place, options: [Choice]) -> Bool {
  any decision in record { decision.place == place and options.has(decision.choice) }
}

// Choices are repeated in the order that they were made, since a later one can rule out an earlier
// one. Helping a stuck porter ends the chance to borrow from them.
spec fn is_earliest_possible(
  record: [Decision],
  place: Place,
  options: [Choice],
  choice: Choice,
) -> Bool {
  options.has(choice) and any index, decision in record {
    decision == Decision { place, choice } and not can_repeat(record[..index], place, options)
  }
}

spec fn is_first_closest(record: [Decision], options: [Choice], choice: Choice) -> Bool {
  past = temperament(record)
  any index, option in options {
    option == choice
      and every other in options { past.distance_to(choice) <= past.distance_to(other) }
      and every earlier in options[..index] { past.distance_to(choice) < past.distance_to(earlier) }
  }
}

// The earliest choice that was recorded at this place and is still among the options.
pub fn recall(record: [Decision], place: Place, options: [Choice]) -> Choice? {
  record.first_where(decision => decision.place == place and options.has(decision.choice))?.choice
}

// The record's earliest answer to this question at this place, whether or not it's still possible.
pub fn recorded_answer(record: [Decision], place: Place, topic: Topic) -> Choice? {
  record.first_where(
    decision => decision.place == place and topic_of(decision.choice) == topic
  )?.choice
}

// Of two options that are equally close, this takes the first.
pub fn decide(memory: Memory, place: Place, options: [Choice]) -> Choice {
  require options.size > 0
  claim is_in_character(memory, place, options, result)

  // Whatever the record holds, nobody does what can't be done.
  claim options.has(result)

  if recall(memory.to_repeat, place, options) is some(recorded) { return recorded }

  past = temperament(memory.record)
  options.min_by(option => past.distance_to(option)) else never
}

// Whatever the sums come to, the player should recognize the porter. One who was only ever kind
// never does a selfish thing when there's a kind one to do.
pub proof fn stays_kind(memory: Memory, place: Place, options: [Choice], choice: Choice) {
  require is_in_character(memory, place, options, choice)
  require every decision in memory.to_repeat { memory.record.has(decision) }
  require any decision in memory.record { conduct(decision.choice).kindness > 0 }
  require every decision in memory.record { conduct(decision.choice).kindness >= 0 }
  require any option in options { conduct(option).kindness > 0 }
  claim conduct(choice).kindness >= 0

  is_kind_on_average(memory.record)
}

proof fn is_kind_on_average(record: [Decision]) {
  require any decision in record { conduct(decision.choice).kindness > 0 }
  require every decision in record { conduct(decision.choice).kindness >= 0 }
  claim temperament(record).kindness >= 50

  // Each kind choice scores at least 50.
  count = record.count(made => conduct(made.choice).kindness != 0)
  prove record.sum(made => Int(conduct(made.choice).kindness)) >= 50 * count
}

// One who was only ever careful never dents their load when there's a careful way.
pub proof fn stays_careful(memory: Memory, place: Place, options: [Choice], choice: Choice) {
  require is_in_character(memory, place, options, choice)
  require every decision in memory.to_repeat { memory.record.has(decision) }
  require any decision in memory.record { conduct(decision.choice).daring < 0 }
  require every decision in memory.record { conduct(decision.choice).daring <= 0 }
  require options.has(:cross(:creep)) or options.has(:wait_for_help)
  claim choice is not (:cross(:rush) | :force)
}
