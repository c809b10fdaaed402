// How well a day went, and what makes one day better than another.
import ./scene { Scene }
import ./voices { outcome }

pub data Tally { delivered: Int, perfect: Int, dents: Int }

pub fn tally(night: Scene) -> Tally {
  Tally {
    delivered: night.walkers.count(walker => outcome(walker) != :benighted),
    perfect: night.walkers.count(walker => outcome(walker) == :perfect),
    dents: night.walkers.sum(walker => walker.dents),
  }
}

pub fn Tally.beats(self, other: Tally) -> Bool {
  (@delivered, @perfect, other.dents) > (other.delivered, other.perfect, @dents)
}
