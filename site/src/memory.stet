// How an earlier porter decides, now that the player has left them to it.
import ./choices { Choice, Decision, Question }
import ./temperament { temperament }

pub fn recall(record: [Decision], question: Question) -> Choice? {
  claim (result is none) == every decision in record { decision.question != question }
  claim if result is some(choice) { record.has(Decision { question, choice }) }

  record.first_where(decision => decision.question == question)?.choice
}

// The rule of the game: repeat the recorded choice whenever it's still possible, and otherwise take
// the option that's closest to past conduct.
pub spec fn is_in_character(
  record: [Decision],
  question: Question,
  options: [Choice],
  choice: Choice,
) -> Bool {
  if recall(record, question) is some(recorded) and options.has(recorded) {
    return choice == recorded
  }

  past = temperament(record)
  options.has(choice)
    and every other in options { past.distance_to(choice) <= past.distance_to(other) }
}

// Of two options that are equally close, this takes the first.
pub fn decide(record: [Decision], question: Question, options: [Choice]) -> Choice {
  require options.size > 0
  claim is_in_character(record, question, options, result)

  // Whatever the record holds, nobody does what can't be done.
  claim options.has(result)

  if recall(record, question) is some(recorded) and options.has(recorded) { return recorded }

  past = temperament(record)
  options.min_by(option => past.distance_to(option)) else never
}
