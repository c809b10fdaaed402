import ./porters { Porter }
import ./scene { dawn }

fn day_of(delivered: Int, perfect: Int, dents: Int) -> Tally { Tally { delivered, perfect, dents } }

test "a delivery counts for most, then one without a dent, and then fewer dents" {
  best_first = [day_of(4, 0, 9), day_of(3, 3, 5), day_of(3, 2, 1), day_of(3, 2, 2)]
  for one, ours in best_first {
    for other, theirs in best_first { expect ours.beats(theirs) == (one < other) }
  }
}

test "a load that's left on the mountain isn't delivered, but its dents count" {
  var night = dawn([])
  for porter in [Porter.berta, :anselm, :ilse] { night.begin(porter, :home, 0) }
  for porter in [Porter.matteo, :odile] { night.begin(porter, :camped(false), 0) }
  for porter in [Porter.berta, :matteo, :matteo] { night.dent(porter) }
  expect tally(night) == day_of(3, 2, 3)
}
