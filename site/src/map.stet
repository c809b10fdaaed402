// The picture of the mountain at one moment.
import ./figure { Figure }
import ./furniture { GearToken }
import ./equipment { Gear }
import ./geography { Point, course, picture_height, picture_width, points_text, spot }
import ./landmarks { Landmarks, Lights }
import ./measures { figure_height, phone_scale }
import ./mountain { Place, Trail, fit }
import ./porters { Porter }
import ./scene { Scene }
import ./scenery { Scenery }
import ./sky { Nightfall, Sky, darkness }
import ./staging { Position, ferry_position, positions }

pub view MountainMap(scene: Scene, time: F64, player: Porter?, close_up: Place? = none) {
  live placed = positions(scene, time, player: player)

  <svg
    class="map"
    viewBox={frame(close_up, scene, @placed)}
    style.--phone-scale={phone_scale}
    role="img"
    aria-label="The mountain, with its trails and porters"
  >
    <Sky time={time}/>
    <Scenery/>
    for trail in Trail.all {
      if trail != :ferry {
        <polyline class="trail-bed" points={points_text(course(trail))}/>
      }
      <polyline class="trail" points={points_text(course(trail))}/>
    }
    <Landmarks
      is_goat_caught={scene.favors_done.has(:dairy)}
      is_bell_hung={scene.favors_done.has(:chapel)}
    />
    <Ferry point={ferry_position(scene, time)}/>
    <Nightfall time={time}/>
    <Lights opacity={darkness(time)}/>
    for position in @placed {
      <Figure
        position={position}
        walker={scene.walker(position.porter)}
        is_player={position.porter == player}
        lamplight={if scene.kit.holds(position.porter, :lantern) { darkness(time) } else { 0.0 }}
      />
    }
    // The signs come last, so that porters pass behind them.
    for place in Place.all {
      <Signpost place={place} gear={scene.kit.held_by(:place(place))} player={player}/>
    }
  </svg>
}

// A close-up shows at least this much on either side of its place, and this much below it, where
// the sign is.
const close_up_reach = 180.0
const close_up_foreground = 70.0

// A close-up is centered on its place, and widens to take in everyone who's there.
fn frame(close_up: Place?, scene: Scene, placed: [Position]) -> Text {
  place = close_up else return "0 0 {picture_width} {picture_height}"
  var left = spot(place).x - close_up_reach, right = spot(place).x + close_up_reach
  for position in placed.filter(each => scene.is_at(each.porter, place)) {
    left = min(left, position.left())
    right = max(right, position.right())
  }

  "{left} {spot(place).y - figure_height} {right - left} {figure_height + close_up_foreground}"
}

view Ferry(point: Point) {
  <path
    transform="translate({point.x} {point.y})"
    d="M-24-3h48l-8 11h-32z"
    fill="#8a5a3a"
    stroke="#4d3227"
  />
}

// A place's name, what has been left there, and a warning if the player's load won't like it.
view Signpost(place: Place, gear: List<Gear>, player: Porter?) {
  live width = place.title.size * 9 + 20

  <g data-place={place.name} transform="translate({spot(place).x} {spot(place).y + 10.0})">
    <g class="signpost">
      <path class="board" d="M{-@width / 2} 0h{@width - 6}l9 11l-9 11h{6 - @width}z"/>
      <text class="name" y="16">{place.title}</text>
      if player is some(porter) and place.is_obstacle {
        verdict = fit(porter.load, place)
        <g class="fit {verdict.name}">
          <rect x="-31" y="23" width="62" height="16" rx="2"/>
          <text y="35">{verdict.name}</text>
        </g>
      }
      for index, piece in gear key piece {
        <g data-gear={piece.name} transform="translate({@width / 2 + 17 + index * 24} 11)">
          <GearToken gear={piece}/>
        </g>
      }
    </g>
  </g>
}
