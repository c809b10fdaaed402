// What each choice says about a porter, and what their choices add up to.
import ./choices { Choice, Decision }

pub type Score = Int where -100 <= it <= 100

// Daring runs from careful to bold, and kindness from selfish to generous.
pub data Conduct { daring: Score = 0, kindness: Score = 0 }

pub table conduct(choice: Choice) -> Conduct {
  :cross(:rush) or :force                  => Conduct { daring: 100 }
  :halt(:press_on)                         => Conduct { daring: 50 }
  :walk(:to_gully) or :walk(:to_ridge)     => Conduct { daring: 50 }
  :walk(:to_larches) or :walk(:to_glacier) => Conduct { daring: -50 }
  :halt(:rest)                             => Conduct { daring: -50 }
  :cross(:creep) or :wait_for_help         => Conduct { daring: -100 }
  :halt(:favor) or :toward(_, :lend(_))    => Conduct { kindness: 100 }
  :ferry(true) or :leave(_) or :toward(_, :help) => Conduct { kindness: 50 }
  :ferry(false) or :keep(_)                => Conduct { kindness: -50 }
  :toward(_, :borrow(_))                   => Conduct { kindness: -50 }
  :toward(_, :go_around) or :toward(_, :abandon) => Conduct { kindness: -50 }
  :halt(:pocket(_))                        => Conduct { kindness: -100 }
  :toward(_, :block)                       => Conduct { kindness: -100 }
  :toward(_, :climb_over)                  => Conduct { daring: 50, kindness: -100 }
  else                                     => Conduct {}
}

// Which way each choice leans. These have no `else`, so a new choice can't be neutral by oversight.
claim every choice: Choice { leaning(conduct(choice).daring) == daring_of(choice) }
claim every choice: Choice { leaning(conduct(choice).kindness) == kindness_of(choice) }

spec type Leaning = less | neither | more

spec fn leaning(score: Int) -> Leaning {
  if score < 0 { :less } else if score > 0 { :more } else { :neither }
}

// It's bold to hurry, take a steep way or risk a dent, and careful to take one's time.
spec fn daring_of(choice: Choice) -> Leaning {
  match choice {
    :halt(:press_on) | :walk(:to_gully | :to_ridge) => :more
    :cross(:rush) | :force | :toward(_, :climb_over) => :more
    :halt(:rest) | :walk(:to_larches | :to_glacier) | :cross(:creep) | :wait_for_help => :less
    :halt(:pack(_) | :favor | :pocket(_)) | :cross(:stroll | :use_tool(_) | :attempt) => :neither
    :walk(_) | :ferry(_) | :leave(_) | :keep(_) | :toward(_, _) => :neither
  }
}

// It's kind to give up time or equipment for others, and selfish to gain either at their cost.
spec fn kindness_of(choice: Choice) -> Leaning {
  match choice {
    :halt(:favor) | :ferry(true) | :leave(_) | :toward(_, :help | :lend(_)) => :more
    :halt(:pocket(_)) | :ferry(false) | :keep(_) => :less
    :toward(_, :borrow(_) | :block | :go_around | :climb_over | :abandon) => :less
    :halt(:pack(_) | :rest | :press_on) | :toward(_, :greet | :good_night) => :neither
    :walk(_) | :cross(_) | :wait_for_help | :force => :neither
  }
}

// Each trait is the average of the choices that showed it, so that an easy stroll doesn't make
// anyone less bold or less kind.
pub fn temperament(record: [Decision]) -> Conduct {
  claim result.daring == mean(
    record.sum(made => Int(conduct(made.choice).daring)),
    record.count(made => conduct(made.choice).daring != 0),
  )
  claim result.kindness == mean(
    record.sum(made => Int(conduct(made.choice).kindness)),
    record.count(made => conduct(made.choice).kindness != 0),
  )

  shown = record.map(decision => conduct(decision.choice))
  Conduct {
    daring: average(shown.map(each => each.daring)),
    kindness: average(shown.map(each => each.kindness)),
  }
}

spec fn mean(total: Int, count: Int) -> Int {
  if count == 0 { 0 } else { total / count }
}

fn average(scores: [Score]) -> Score {
  count = scores.count(score => score != 0)
  if count == 0 { 0 } else { scores.sum(score => Int(score)) / count }
}

// This is the square of the distance, which puts choices in the same order as the distance would.
pub fn Conduct.distance_to(self, choice: Choice) -> Int {
  spec shown = conduct(choice)
  claim result == squared(@daring - shown.daring) + squared(@kindness - shown.kindness)

  // Nothing is as close as a choice that matches the temperament exactly.
  claim result >= 0 and (result == 0) == (self == shown)

  daring: Int = @daring - conduct(choice).daring
  kindness: Int = @kindness - conduct(choice).kindness
  daring * daring + kindness * kindness
}

spec fn squared(gap: Int) -> Int { gap * gap }
