// The hut's one room, with whatever furniture arrived, and a chalk outline of whatever didn't.
import ./faces { Face }
import ./furniture { Furniture }
import ./porters { Load, Porter }
import ./scene { Scene, Walker }

table floor_position(load: Load) -> Int {
  :bathtub => 215
  :mirror  => 420
  :sofa    => 650
  :clock   => 880
  :stove   => 1040
}

pub view Parlor(scene: Scene) {
  <svg class="parlor" viewBox="15 0 1120 300" role="img" aria-label="Inside the hut">
    <rect x="-1500" width="4200" height="300" fill="#c8955c"/>
    for plank in 1..8 {
      <path d="M-1500 {plank * 32}h4200" stroke="#b07f4a" stroke-width="2"/>
    }
    <rect x="-1500" width="4200" height="20" fill="#5d3f2c"/>
    <rect x="-1500" y="248" width="4200" height="52" fill="#7a5236"/>
    <ellipse cx="640" cy="274" rx="190" ry="17" fill="#e9d9b4" stroke="#b93a32" stroke-width="4"/>
    <NightWindow x={215}/>
    <NightWindow x={650}/>
    <HangingLamp x={440}/>
    <HangingLamp x={965}/>
    for porter in Porter.all {
      <Delivery porter={porter} walker={scene.walker(porter)}/>
    }
  </svg>
}

view Delivery(porter: Porter, walker: Walker) {
  <g
    data-load={porter.load.name}
    class.missing={walker.stage != :home}
    transform="translate({floor_position(porter.load)} 272) scale(3.3)"
  >
    if walker.stage == :home {
      <Furniture load={porter.load} dents={walker.dents}/>
      <g transform="translate({if porter.load is :sofa | :bathtub { -41 } else { -26 }} 2)">
        <Guest porter={porter}/>
      </g>
    } else {
      <Furniture load={porter.load}/>
    }
  </g>
}

// A porter with nothing to carry but a mug.
view Guest(porter: Porter) {
  <g stroke="#33281f" stroke-width="0.8" stroke-linecap="round" stroke-linejoin="round">
    <path d="M-2-12l-1 11M2-12l1 11" stroke-width="3.5"/>
    <path d="M-4-21l-4 8M4-21l4 4 3-4" fill="none" stroke={porter.color} stroke-width="3"/>
    <rect x="-5.5" y="-24" width="11" height="14" rx="3" fill={porter.color}/>
    <rect x="9" y="-26" width="4.5" height="5" rx="1" fill="#fffaf0"/>
    <g transform="translate(0 -28.5)"><Face porter={porter} is_at_ease={true}/></g>
    <path d="M-7-33h14l-3-1-2-5h-4l-2 5z" fill={porter.color}/>
  </g>
}

view NightWindow(x: Int) {
  <g transform="translate({x} 95)">
    <rect x="-60" y="-45" width="120" height="90" fill="#1b2550"/>
    <path d="M-60 45v-18l28-30 22 22 32-40 38 48v18z" fill="#8794bd"/>
    <path
      d="M-42-28h0M-16-18h0M40-30h0M12-34h0"
      stroke="#fdf6dd"
      stroke-width="3"
      stroke-linecap="round"
    />
    <path d="M-60-45h120v90h-120zM0-45v90" fill="none" stroke="#5d3f2c" stroke-width="6"/>
    <path d="M-72-52h34q-4 50-24 68l4 38h-14zM72-52h-34q4 50 24 68l-4 38h14z" fill="#f3e7c4"/>
  </g>
}

view HangingLamp(x: Int) {
  <g transform="translate({x} 62)">
    <circle r="40" fill="#ffe9a8" opacity="0.3"/>
    <path d="M0-42v30" stroke="#33281f" stroke-width="2"/>
    <circle cy="3" r="8" fill="#fff4cf"/>
    <path d="M-22 2q22-30 44 0z" fill="#2c7449"/>
  </g>
}
