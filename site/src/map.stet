// The picture of the mountain at one moment.
import ./geography { course, points_text, spot }
import ./landmarks { Landmarks, Lights }
import ./mountain { Place, Trail }
import ./scene { Scene }
import ./scenery { Scenery }
import ./sky { Nightfall, Sky, darkness }

pub view MountainMap(scene: Scene, time: F64) {
  <svg
    class="map"
    viewBox="0 0 1000 800"
    role="img"
    aria-label="The mountain, with its trails and porters"
  >
    <Sky time={time}/>
    <Scenery/>
    for trail in Trail.all {
      <polyline class="trail" points={points_text(course(trail))}/>
    }
    <Landmarks
      is_goat_caught={scene.favors_done.has(:dairy)}
      is_bell_hung={scene.favors_done.has(:chapel)}
    />
    <Nightfall time={time}/>
    <Lights opacity={darkness(time)}/>
    for place in Place.all { <Signpost place={place}/> }
  </svg>
}

view Signpost(place: Place) {
  live width = place.title.size * 9 + 20

  <g transform="translate({spot(place).x} {spot(place).y + 10.0})">
    <g class="signpost">
      <path d="M{-@width / 2} 0h{@width - 6}l9 11l-9 11h{6 - @width}z"/>
      <text y="16">{place.title}</text>
    </g>
  </g>
}
