// The sky and the light, which follow the time of day. The backdrop runs far past the picture's
// edges, so that it fills a window of any shape.
import ./clock { dusk }
import ./staging { share_of }

const sunrise = 390.0
const sunset = F64(dusk)

pub fn darkness(time: F64) -> F64 { share_of(time, sunset - 50.0, sunset + 20.0) }

fn glow(time: F64) -> F64 {
  max(1.0 - share_of(time, 420.0, 570.0), share_of(time, sunset - 150.0, sunset - 40.0))
}

pub view Sky(time: F64) {
  live day_gone = (time - sunrise) / (sunset - sunrise)

  <g>
    <Wash id="day" top="#6fb1d6" bottom="#dcefee" opacity={1.0}/>
    <Wash id="glow" top="#93a9d2" bottom="#ffd0a1" opacity={glow(time)}/>
    <circle
      cx={20.0 + 1000.0 * @day_gone}
      cy={400.0 - 1400.0 * @day_gone * (1.0 - @day_gone)}
      r="30"
      fill="#fff4cf"
      stroke="#fff4cf55"
      stroke-width="26"
    />
    <Wash id="night" top="#0f1838" bottom="#55467a" opacity={darkness(time)}/>
    <g opacity={darkness(time)} fill="#fdf6dd">
      for star in 0..90 {
        <circle
          cx={star * 467 % 1600 - 300}
          cy={star * star * 37 % 520 - 140}
          r={0.8 + F64(star % 3) * 0.45}
        />
      }
      <path d="M900 50a28 28 0 1 0 26 40a24 24 0 0 1-26-40z"/>
    </g>
    <g
      fill="#fff"
      opacity={0.8 - 0.7 * darkness(time)}
      transform="translate({@day_gone * 160.0} 0)"
    >
      <Cloud x={170} y={190}/>
      <Cloud x={790} y={125}/>
      <Cloud x={-160} y={250}/>
    </g>
  </g>
}

// This lies over the land, and under whatever gives its own light.
pub view Nightfall(time: F64) {
  <rect
    x="-1500"
    y="-1000"
    width="4000"
    height="3000"
    fill="#141b45"
    opacity={darkness(time) * 0.5}
  />
}

view Wash(id: Literal, top: Literal, bottom: Literal, opacity: F64) {
  <linearGradient id={id} gradientUnits="userSpaceOnUse" x1="0" y1="0" x2="0" y2="430">
    <stop offset="0" stop-color={top}/>
    <stop offset="1" stop-color={bottom}/>
  </linearGradient>
  <rect x="-1500" y="-1000" width="4000" height="1800" fill="url(#{id})" opacity={opacity}/>
}

view Cloud(x: Int, y: Int) {
  <path
    transform="translate({x} {y})"
    d="M-62 0a16 16 0 0 1 22-15a26 26 0 0 1 49-9a19 19 0 0 1 31 11a13 13 0 0 1 20 13z"
  />
}
