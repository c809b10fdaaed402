// What each choice says about a porter, and what their choices add up to.
import ./choices { Choice, Decision }

pub type Score = Int where -100 <= it <= 100

// Daring runs from careful to bold, and kindness from selfish to generous.
pub data Conduct { daring: Score = 0, kindness: Score = 0 }

pub table conduct(choice: Choice) -> Conduct {
  :cross(:rush) or :force                  => Conduct { daring: 100 }
  :halt(:press_on)                         => Conduct { daring: 50 }
  :walk(:to_gully) or :walk(:to_ridge)     => Conduct { daring: 50 }
  :walk(:to_larches) or :walk(:to_glacier) => Conduct { daring: -50 }
  :halt(:rest)                             => Conduct { daring: -50 }
  :cross(:creep) or :wait_for_help         => Conduct { daring: -100 }
  :halt(:favor) or :toward(_, :lend(_))    => Conduct { kindness: 100 }
  :ferry(true) or :leave(_) or :toward(_, :help) => Conduct { kindness: 50 }
  :ferry(false) or :keep(_)                => Conduct { kindness: -50 }
  :toward(_, :borrow(_)) or :toward(_, :go_around) => Conduct { kindness: -50 }
  :halt(:pocket(_))                        => Conduct { kindness: -100 }
  :toward(_, :block)                       => Conduct { kindness: -100 }
  :toward(_, :climb_over)                  => Conduct { daring: 50, kindness: -100 }
  else                                     => Conduct {}
}

// Each trait is the average of the choices that showed it, so that an easy stroll doesn't make
// anyone less bold or less kind.
pub fn temperament(record: [Decision]) -> Conduct {
  shown = record.map(decision => conduct(decision.choice))
  Conduct {
    daring: average(shown.map(each => each.daring)),
    kindness: average(shown.map(each => each.kindness)),
  }
}

fn average(scores: [Score]) -> Score {
  count = scores.count(score => score != 0)
  if count == 0 { 0 } else { scores.sum(score => Int(score)) / count }
}

// This is the square of the distance, which puts choices in the same order as the distance would.
pub fn Conduct.distance_to(self, choice: Choice) -> Int {
  daring: Int = @daring - conduct(choice).daring
  kindness: Int = @kindness - conduct(choice).kindness
  daring * daring + kindness * kindness
}
