// The places, the trails between them, and how each load fares on the way.
import ./porters { Load }

pub table Place | title: Str   | meters: Int | is_obstacle: Bool {
  station       | "Station"    | 900         | false
  footbridge    | "Footbridge" | 1050        | true
  dairy         | "Dairy"      | 1200        | false
  larches       | "Larch Wood" | 1500        | true
  gully         | "Gully"      | 1650        | true
  chapel        | "Chapel"     | 2000        | false
  glacier       | "Glacier"    | 2350        | true
  ridge         | "Ridge"      | 2500        | true
  hut           | "Hut"        | 2800        | false
}

// Everyone walks a trail in the same time, so nobody overtakes on one, and porters only ever meet
// at a place.
pub table Trail   | from: Place | to: Place   | minutes: Int {
  ferry           | :station    | :dairy      | 20
  to_footbridge   | :station    | :footbridge | 20
  from_footbridge | :footbridge | :dairy      | 20
  to_gully        | :dairy      | :gully      | 80
  from_gully      | :gully      | :chapel     | 70
  to_larches      | :dairy      | :larches    | 120
  from_larches    | :larches    | :chapel     | 120
  to_ridge        | :chapel     | :ridge      | 90
  from_ridge      | :ridge      | :hut        | 40
  to_glacier      | :chapel     | :glacier    | 120
  from_glacier    | :glacier    | :hut        | 50
}

// Nobody can walk in a circle, or come to a dead end.
claim every trail: Trail { trail.from.meters < trail.to.meters }

claim every place: Place {
  place == :hut or any trail: Trail { trail.from == place }
}

// An awkward load costs either time or a dent. A hopeless one gets stuck without equipment or help.
pub type Fit = easy | awkward | hopeless

pub table fit(load: Load, place: Place) -> Fit {
  :sofa    | :gully or :ridge                    => :hopeless
  :sofa    | :footbridge or :larches or :glacier => :awkward
  :clock   | :larches                            => :hopeless
  :clock   | :footbridge or :glacier or :ridge   => :awkward
  :stove   | :footbridge or :glacier             => :hopeless
  :stove   | :gully or :ridge                    => :awkward
  :mirror  | :ridge                              => :hopeless
  :mirror  | :gully or :larches or :glacier      => :awkward
  :bathtub | :gully or :glacier                  => :hopeless
  :bathtub | :larches or :ridge                  => :awkward
  _        | _                                   => :easy
}

claim every load: Load {
  every place: Place { place.is_obstacle or fit(load, place) == :easy }
}

pub fn trails_from(place: Place) -> List<Trail> { Trail.all.filter(trail => trail.from == place) }

// Whether a porter at this place could still come to the other one.
pub fn Place.leads_to(self, other: Place) -> Bool { reachable[Int(self)][Int(other)] }

// This is worked out in advance, because each loan that's weighed asks about every place.
const reachable = Place.all.map(from => Place.all.map(to => has_route(from, to)))

fn has_route(from: Place, to: Place) -> Bool {
  decreases Place.hut.meters - from.meters

  trails_from(from).any(trail => trail.to == to or has_route(trail.to, to))
}

expect Place.dairy.leads_to(:ridge)
expect not Place.larches.leads_to(:gully)
expect not Place.chapel.leads_to(:chapel)
