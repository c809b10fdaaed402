// Where everyone stands at any moment, including those between one entry of the log and the next.
import ./day { Day }
import ./geography { Point, along, far_pier, near_pier, picture_width, spot }
import ./measures { figure_reach, figure_spacing }
import ./mountain { Trail }
import ./porters { Porter }
import ./scene { Scene, Walker }

// Porters who would hide each other stand side by side. `aside` is how many places to the right.
pub data Position { key porter: Porter, point: Point, aside: Int }

// Each porter takes the first of these that's free and has room. At least five have room anywhere.
const asides = [0, -1, 1, 2, 3, -2, -3, -4]
const elbow_room = 36.0

pub fn Position.left(self) -> F64 { @point.x + F64(@aside) * figure_spacing - figure_reach }

pub fn Position.right(self) -> F64 { @left() + 2.0 * figure_reach }

// There's always room on the trail itself, but nobody steps aside out of the picture.
fn Position.has_room(self) -> Bool {
  @aside == 0 or (0.0 <= @left() and @right() <= picture_width)
}

// The share of the ferry's trail that's behind a porter once they're ashore again.
const landed = 0.7

pub fn scene_at(day: Day, time: F64) -> Scene {
  day.log.first_where(entry => F64(entry.scene.now) > time)?.scene else day.scene
}

// A porter who's stuck can't step aside, so those are placed first. The player comes next, since
// the far end of a crowd can be behind another place's sign.
pub fn positions(scene: Scene, time: F64, player: Porter? = none) -> List<Position> {
  var placed = List<Position>()
  for porter in Porter.all.sorted_by(
    porter => (not scene.walker(porter).is_stuck(), porter != player)
  ) {
    if scene.walker(porter).stage is :untold | :asleep | :home { continue }

    point = whereabouts(scene.walker(porter), time)
    neighbors = placed.filter(other => other.point.distance_to(point) < elbow_room)
    free = asides.filter(aside => neighbors.all(other => other.aside != aside))
    candidates = free.map(aside => Position { porter, point, aside })
    placed.push(candidates.first_where(position => position.has_room()) else never)
  }

  placed.sorted_by(position => Int(position.porter))
}

fn whereabouts(walker: Walker, time: F64) -> Point {
  :walking(trail, since) = walker.stage else return spot(walker.place)
  along(trail, share_of(time, F64(since), F64(walker.busy_until)))
}

pub fn ferry_position(scene: Scene, time: F64) -> Point {
  sailing = scene.sailing else return near_pier
  ends_at = sailing.back_at else (sailing.left_at + Trail.ferry.minutes)
  share = share_of(time, F64(sailing.left_at), F64(ends_at))
  if share > landed and sailing.back_at is not none {
    return far_pier.toward(near_pier, share_of(share, landed, 1.0))
  }

  near_pier.toward(far_pier, share_of(along(:ferry, share).x, near_pier.x, far_pier.x))
}

// Goes from 0 to 1 as the value goes from one bound to the other.
pub fn share_of(value: F64, from: F64, to: F64) -> F64 {
  ((value - from) / (to - from)).clamp(0.0, 1.0)
}
