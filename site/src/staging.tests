import ./playing { played, unattended }
import ./scene { dawn }
import ./stories { after_hasty_berta, hasty_berta, kind_berta }

test "halfway through a walk, a porter is halfway along the trail" {
  day = unattended(played([kind_berta]))
  ten_past_ten = 610.0
  expect positions(scene_at(day, ten_past_ten), ten_past_ten)
    == [Position { porter: :berta, point: along(:to_gully, 0.5), aside: 0 }]
}

test "two porters at one place stand side by side" {
  day = played([hasty_berta, after_hasty_berta]).day()
  expect positions(day.scene, 690.0).map(each => (each.point, each.aside))
    == [(spot(:gully), 0), (spot(:gully), -1)]
}

test "the ferry ends up where its passenger left it" {
  expect ferry_position(unattended(played([kind_berta])).scene, 720.0) == near_pier

  left_behind = unattended(played(["Sit for a while, Take the ferry and leave it"]))
  expect ferry_position(left_behind.scene, 720.0) == far_pier
}

test "a porter who has reached the hut is indoors" {
  expect positions(unattended(played([hasty_berta])).scene, 1000.0) == []
}

test "wherever on a trail five porters are together, each has a place, and none steps out of view" {
  for trail in Trail.all {
    var scene = dawn(Porter.all)
    for porter in Porter.all {
      scene.begin(porter, :walking(trail, since: 0), trail.minutes)
    }

    for minute in 0..=trail.minutes {
      placed = positions(scene, F64(minute))
      expect Set.of(placed.map(each => each.aside)).size == 5
      expect placed.all(each => each.aside == 0 or (each.left() >= 0.0 and each.right() <= 1000.0))
    }
  }
}
