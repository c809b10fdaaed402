// How well a day went, and what makes one day better than another.
import ./scene { Scene }
import ./voices { outcome }

pub data Tally { delivered: Int, perfect: Int, dents: Int }

pub fn tally(night: Scene) -> Tally {
  claim result.delivered == night.walkers.count(walker => walker.stage == :home)
  claim result.perfect == night.walkers.count(walker => walker.stage == :home and walker.dents <= 0)
  claim result.dents == night.walkers.sum(walker => walker.dents)

  Tally {
    delivered: night.walkers.count(walker => outcome(walker) != :benighted),
    perfect: night.walkers.count(walker => outcome(walker) == :perfect),
    dents: night.walkers.sum(walker => walker.dents),
  }
}

pub fn Tally.beats(self, other: Tally) -> Bool {
  claim result
    == if @delivered != other.delivered {
      @delivered > other.delivered
    } else if @perfect != other.perfect {
      @perfect > other.perfect
    } else {
      @dents < other.dents
    }

  (@delivered, @perfect, other.dents) > (other.delivered, other.perfect, @dents)
}
