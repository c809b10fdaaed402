// Drawings of the loads and the equipment. A load stands on the origin, and equipment is centered
// on it. A load has to fit the room that measures.stet gives a figure.
import ./equipment { Gear }
import ./porters { Load }

const plasters = [(5, -14), (-5, -23), (-3, -7)]

pub view Furniture(load: Load, dents: Int = 0) {
  <g stroke="#33281f" stroke-width="1" stroke-linejoin="round" stroke-linecap="round">
    match load {
      :sofa => <Sofa/>
      :clock => <TallClock/>
      :stove => <Stove/>
      :mirror => <Mirror/>
      :bathtub => <Bathtub/>
    }
    for dent in 0..min(dents, plasters.size) {
      <g
        class="plaster"
        fill="#f6e2bb"
        stroke-width="0.5"
        transform="translate({plasters[dent].0} {plasters[dent].1}) rotate(35)"
      >
        <path d="M-5-1.5h10v3h-10z"/>
        <path d="M-1.5-5h3v10h-3z"/>
      </g>
    }
  </g>
}

// A load as a small picture, to go beside some text.
pub view Portrait(load: Load, dents: Int = 0) {
  <svg class="portrait" viewBox="-32 -52 64 58" aria-hidden="true">
    <Furniture load={load} dents={dents}/>
  </svg>
}

view Sofa() {
  <path d="M-24 0v-4M24 0v-4" stroke-width="3"/>
  <path d="M-25-10v-11q0-6 7-6q18-5 36 0q7 0 7 6v11z" fill="#b93a32"/>
  <path d="M-23-13h46v9h-46zM-8-13v9M8-13v9" fill="#d4564a"/>
  <path d="M-30-4v-11a4 4 0 0 1 8 0v11zM22-4v-11a4 4 0 0 1 8 0v11z" fill="#a02f2a"/>
  <path d="M-13-21h0M0-22h0M13-21h0" stroke="#f2c15b" stroke-width="2"/>
}

view TallClock() {
  <path d="M-9 0v-7h2v-23h-2v-12q9-11 18 0v12h-2v23h2v7z" fill="#b0752a"/>
  <circle cy="-37" r="6" fill="#fffaf0"/>
  <path d="M0-41v4l3 1" fill="none"/>
  <path d="M-4-27h8v18h-8z" fill="#5a3a1c"/>
  <path d="M0-26v11" stroke="#f2c15b"/>
  <circle cy="-13" r="2.4" fill="#f2c15b" stroke="none"/>
}

view Stove() {
  <path d="M-11 0l2-5M11 0l-2-5" stroke-width="3"/>
  <path d="M3-25v-14h11v5h-6v9z" fill="#555a5e"/>
  <rect x="-12" y="-24" width="24" height="20" rx="3" fill="#2c7449"/>
  <path d="M-14-27h28v4h-28z" fill="#3c4144"/>
  <path d="M-7-19h14v10h-14zM-2.4-19v10M2.4-19v10" fill="#f0973a"/>
}

view Mirror() {
  <path d="M-9 0l5-6M9 0l-5-6" stroke-width="2.5"/>
  <ellipse cy="-22" rx="14" ry="19" fill="#9a63c0"/>
  <ellipse cy="-22" rx="10.5" ry="15.5" fill="#d8eef5"/>
  <path d="M-6-23l8-9M-4-17l9-10" stroke="#fff" stroke-width="2"/>
}

view Bathtub() {
  <path
    d="M-17 0l2-5M17 0l-2-5M19-20v-7q0-3-4-3t-4 4"
    fill="none"
    stroke="#b8862b"
    stroke-width="2.5"
  />
  <path d="M-25-18h50q0 15-13 15h-24q-13 0-13-15z" fill="#4d95d1"/>
  <rect x="-28" y="-21" width="56" height="4.5" rx="2" fill="#fff"/>
}

pub view GearToken(gear: Gear) {
  <g fill="none" stroke-linejoin="round" stroke-linecap="round">
    <title>{gear.name}</title>
    <circle r="11" fill="#fffcf4" stroke="#8a7a62"/>
    match gear {
      :rope => <path
        d="M0 0a1.5 1.5 0 1 1 2-2a3.5 3.5 0 1 1-6-2a6 6 0 0 1 10 5q-1 5-7 6"
        stroke="#a4661f"
        stroke-width="1.8"
      />
      :blanket => <path
        d="M-6-5h12v10h-12zM-2-5v10M2-5v10M-6 0h12"
        fill="#d4564a"
        stroke="#7d221d"
      />
      :crampons => <path
        d="M-6-6h5v5l7 1v3h-12zM-5 3l1 3 1-3 2 0 1 3 1-3 2 0 1 3 1-3"
        fill="#6d7683"
        stroke="#3c4144"
      />
      :butter => <path d="M-5 3v-5l2-2h8v7zM-7.5 4h15" fill="#fadb5f" stroke="#9a7514"/>
      :lantern => <path
        d="M-3-3h6l1 9h-8zM-2.5-4a2.5 3 0 0 1 5 0"
        fill="#ffd772"
        stroke="#3c4144"
        stroke-width="1.3"
      />
    }
  </g>
}
