import ./equipment { Gear, tool_for }

// The proofs take `fit` and `tool_for` as given, so here is each load at each obstacle, by hand.
fn going(load: Load, place: Place) -> (Fit, Gear?) { (fit(load, place), tool_for(load, place)) }

test going {
  :sofa, :footbridge    => (:awkward, some(:rope))
  :sofa, :larches       => (:awkward, some(:blanket))
  :sofa, :gully         => (:hopeless, none)
  :sofa, :glacier       => (:awkward, some(:crampons))
  :sofa, :ridge         => (:hopeless, some(:rope))
  :clock, :footbridge   => (:awkward, some(:rope))
  :clock, :larches      => (:hopeless, some(:blanket))
  :clock, :gully        => (:easy, some(:butter))
  :clock, :glacier      => (:awkward, some(:crampons))
  :clock, :ridge        => (:awkward, some(:rope))
  :stove, :footbridge   => (:hopeless, some(:rope))
  :stove, :larches      => (:easy, some(:blanket))
  :stove, :gully        => (:awkward, some(:butter))
  :stove, :glacier      => (:hopeless, some(:crampons))
  :stove, :ridge        => (:awkward, some(:rope))
  :mirror, :footbridge  => (:easy, some(:rope))
  :mirror, :larches     => (:awkward, some(:blanket))
  :mirror, :gully       => (:awkward, some(:butter))
  :mirror, :glacier     => (:awkward, some(:crampons))
  :mirror, :ridge       => (:hopeless, some(:rope))
  :bathtub, :footbridge => (:easy, some(:rope))
  :bathtub, :larches    => (:awkward, some(:blanket))
  :bathtub, :gully      => (:hopeless, some(:butter))
  :bathtub, :glacier    => (:hopeless, some(:crampons))
  :bathtub, :ridge      => (:awkward, some(:rope))
}

test "those are all the obstacles" {
  expect Place.all.filter(place => place.is_obstacle)
    == [:footbridge, :larches, :gully, :glacier, :ridge]
}
