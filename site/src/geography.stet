// Where things are in the picture.
import ./mountain { Place, Trail }

pub const picture_width = 1000.0
pub const picture_height = 800.0

pub data Point { x: F64, y: F64 }

pub fn point(x: F64, y: F64) -> Point { Point { x, y } }

pub fn Point.distance_to(self, other: Point) -> F64 { (@x - other.x).hypot(@y - other.y) }

pub fn Point.toward(self, other: Point, share: F64) -> Point {
  point(@x + (other.x - @x) * share, @y + (other.y - @y) * share)
}

pub const near_pier = point(270.0, 738.0)
pub const far_pier = point(520.0, 730.0)

pub table spot(place: Place) -> Point {
  :station    => point(140.0, 715.0)
  :footbridge => point(370.0, 622.0)
  :dairy      => point(690.0, 672.0)
  :larches    => point(865.0, 520.0)
  :gully      => point(455.0, 478.0)
  :chapel     => point(605.0, 362.0)
  :glacier    => point(775.0, 250.0)
  :ridge      => point(355.0, 238.0)
  :hut        => point(545.0, 142.0)
}

table bends(trail: Trail) -> List<Point> {
  :ferry           => [near_pier, far_pier, point(610.0, 715.0)]
  :to_footbridge   => [point(215.0, 690.0), point(255.0, 640.0), point(320.0, 616.0)]
  :from_footbridge => [point(420.0, 616.0), point(520.0, 645.0), point(600.0, 668.0)]
  :to_gully        => [point(600.0, 610.0), point(645.0, 578.0), point(470.0, 548.0)]
  :from_gully      => [point(462.0, 408.0), point(520.0, 378.0)]
  :to_larches      => [point(800.0, 688.0), point(900.0, 692.0), point(958.0, 660.0), point(958.0, 545.0), point(925.0, 520.0)]
  :from_larches    => [point(770.0, 488.0), point(880.0, 425.0), point(730.0, 400.0)]
  :to_ridge        => [point(470.0, 330.0), point(300.0, 340.0), point(345.0, 305.0), point(285.0, 285.0), point(315.0, 244.0)]
  :from_ridge      => [point(402.0, 234.0), point(452.0, 188.0), point(490.0, 148.0)]
  :to_glacier      => [point(730.0, 362.0), point(860.0, 335.0), point(835.0, 285.0)]
  :from_glacier    => [point(690.0, 215.0), point(715.0, 180.0), point(620.0, 152.0)]
}

pub fn course(trail: Trail) -> List<Point> {
  [spot(trail.from)].list() + bends(trail) + [spot(trail.to)]
}

// The point that's this share of the way along a trail.
pub fn along(trail: Trail, share: F64) -> Point {
  points = course(trail)
  legs = List.filled_by(points.size - 1, leg => points[leg].distance_to(points[leg + 1]))
  var remaining = legs.sum() * share
  for leg, length in legs {
    if remaining < length {
      return points[leg].toward(points[leg + 1], remaining / length)
    }

    remaining -= length
  }

  spot(trail.to)
}

pub fn points_text(points: [Point]) -> Text {
  points.map(each => "{each.x.to_fixed(0)},{each.y.to_fixed(0)}").join(" ")
}

test "a trail runs from one place to the next" (trail: Trail) {
  expect along(trail, 0.0) == spot(trail.from)
  expect along(trail, 1.0).distance_to(spot(trail.to)) < 0.001
}
