// The equipment, and who has it.
import ./mountain { Place, fit }
import ./porters { Load, Porter }

pub table Gear | home: Place | pronoun: Str {
  rope         | :station    | "it"
  blanket      | :station    | "it"
  crampons     | :station    | "them"
  butter       | :dairy      | "it"
  lantern      | :chapel     | "it"
}

pub type Holder = porter(Porter) | place(Place)

// Porters have no pockets of their own. Each piece has one slot here, which names its holder.
pub type Kit { holders: [Holder; 5] }

pub fn Kit.new() -> Kit {
  claim every gear: Gear { result.lies_at(gear.home, gear) }

  var holders = [Holder.place(:station); 5]
  for index, gear in Gear.all { holders[index] = :place(gear.home) }

  Kit { holders }
}

pub fn Kit.holder(self, gear: Gear) -> Holder { @holders[Int(gear)] }

pub fn Kit.holds(self, porter: Porter, gear: Gear) -> Bool { @holder(gear) == :porter(porter) }

pub fn Kit.lies_at(self, place: Place, gear: Gear) -> Bool { @holder(gear) == :place(place) }

pub fn Kit.held_by(self, holder: Holder) -> List<Gear> {
  claim every gear: Gear { result.has(gear) == (@holder(gear) == holder) }

  Gear.all.filter(gear => @holder(gear) == holder)
}

pub fn Kit.hand(edit self, gear: Gear, to: Holder) {
  claim @holder(gear) == to
  claim every other: Gear { other == gear or @holder(other) == (old self).holder(other) }

  @holders[Int(gear)] = to
}

// The page lists equipment by `held_by`, and no piece is ever on two of those lists, or on none.
pub proof fn has_one_holder(kit: Kit, gear: Gear, first: Holder, second: Holder) {
  claim kit.held_by(kit.holder(gear)).has(gear)
  claim if kit.held_by(first).has(gear) and kit.held_by(second).has(gear) { first == second }
}

// What gets a load past an obstacle. Nobody butters a sofa.
pub table tool_for(load: Load, place: Place) -> Gear? {
  :sofa | :gully                => none
  _     | :gully                => :butter
  _     | :footbridge or :ridge => :rope
  _     | :larches              => :blanket
  _     | :glacier              => :crampons
  _     | _                     => none
}

pub fn Gear.helps(self, load: Load, place: Place) -> Bool {
  fit(load, place) != :easy and tool_for(load, place) == self
}

// Whether this piece could help a load that may yet have to pass these places.
pub fn Gear.is_of_use(self, load: Load, ahead: [Place]) -> Bool {
  self == :lantern or ahead.any(place => @helps(load, place))
}

expect Gear.butter.is_of_use(:bathtub, [:gully])
expect not Gear.butter.is_of_use(:sofa, [:gully])
expect not Gear.butter.is_of_use(:clock, [:gully])
expect not Gear.butter.is_of_use(:bathtub, [:glacier, :ridge])
