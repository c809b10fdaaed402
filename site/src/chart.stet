// Each porter's height through the day. A flat stretch is a stop, and a ring is a meeting.
import ./clock { dusk, time_text }
import ./day { Day }
import ./geography { Point, point, points_text }
import ./log { Entry }
import ./mountain { Place }
import ./narration { sentence }
import ./porters { Porter }
import ./staging { share_of }

pub const first_minute = 7 * 60

const left = 90.0
const right = 690.0
const top = 24.0
const bottom = 404.0

pub fn last_minute(day: Day) -> Int { (max(day.scene.now, dusk) / 60 + 1) * 60 }

fn x_of(day: Day, time: Int) -> F64 {
  left + (right - left) * share_of(F64(time), F64(first_minute), F64(last_minute(day)))
}

fn y_of(place: Place) -> F64 {
  bottom
    - (bottom - top) * share_of(F64(place.meters), F64(Place.station.meters), F64(Place.hut.meters))
}

// The lines are set slightly apart, so that porters who stop together can all be seen.
fn line_of(day: Day, porter: Porter) -> List<Point> {
  shift = F64(Int(porter) - 2) * 2.0
  var points = day.log
    .filter(entry => entry.porter == porter and entry.deed is :arrived | :chose(:route, _))
    .map(entry => point(x_of(day, entry.scene.now), y_of(entry.place()) + shift))
  points.push(point(right, y_of(day.scene.walker(porter).place) + shift))
  points
}

pub view Chart(day: Day, minute: Int) {
  <ul class="legend" aria-label="Whose line is whose">
    for porter in day.cast() { <li style.color={porter.color}>{porter.title}</li> }
  </ul>
  <svg
    class="chart"
    viewBox="0 0 720 445"
    role="img"
    aria-label="Each porter's height through the day"
  >
    <rect
      class="night"
      x={x_of(day, dusk)}
      y={top - 14.0}
      width={right - x_of(day, dusk)}
      height={bottom - top + 28.0}
    />
    for place in Place.all {
      <path class="grid" d="M{left} {y_of(place)}H{right}"/>
      <text x={left - 8.0} y={y_of(place) + 4.0} text-anchor="end">{place.title}</text>
    }
    for hour in first_minute..=last_minute(day) by 120 {
      <text x={x_of(day, hour)} y={bottom + 32.0} text-anchor="middle">{time_text(hour)}</text>
    }
    for porter in day.cast() {
      <polyline
        data-porter={porter.name}
        points={points_text(line_of(day, porter))}
        stroke={porter.color}
      />
    }
    for index, entry in day.log key index {
      if entry.deed is :met(_) { <Ring entry={entry} x={x_of(day, entry.scene.now)}/> }
    }
    <path class="now" d="M{x_of(day, minute)} {top - 14.0}V{bottom + 14.0}"/>
  </svg>
}

view Ring(entry: Entry, x: F64) {
  <circle cx={x} cy={y_of(entry.place())} r="7">
    <title>{sentence(entry, none) else never}</title>
  </circle>
}
