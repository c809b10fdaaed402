// The buildings, the bridge and the piers.

pub view Landmarks(is_goat_caught: Bool, is_bell_hung: Bool) {
  <g stroke-linejoin="round" stroke-linecap="round">
    <Station/>
    <path d="M228 738h26M536 730h26" stroke="#7a5638" stroke-width="7"/>
    <Footbridge/>
    <Dairy/>
    <Goat is_caught={is_goat_caught}/>
    <Chapel is_bell_hung={is_bell_hung}/>
    <Hut/>
  </g>
}

// The windows that are lit after dark.
pub view Lights(opacity: F64) {
  <g fill="#ffd772" opacity={opacity}>
    <circle cx="548" cy="112" r="70" opacity="0.12"/>
    <path d="M516 108h14v13h-14zM566 108h14v13h-14zM543 84h10v10h-10zM738 632h12v11h-12zM776 632h12v11h-12zM46 672h12v14h-12zM92 672h12v14h-12zM676 328h8v13h-8z"/>
  </g>
}

view Station() {
  <path d="M-1500 706H112" stroke="#6d6258" stroke-width="4"/>
  <path
    d="M-1500 709H112"
    stroke="#6d6258"
    stroke-width="4"
    stroke-dasharray="3 10"
    stroke-linecap="butt"
  />
  <g transform="translate(-72 668)">
    <rect width="92" height="30" rx="6" fill="#b93a32"/>
    <path d="M9 7h14v11h-14zM29 7h14v11h-14zM49 7h14v11h-14zM69 7h14v11h-14z" fill="#f8eedb"/>
    <path d="M16 32h0M30 32h0M62 32h0M76 32h0" stroke="#3a3335" stroke-width="11"/>
  </g>
  <path d="M36 660h78v42h-78z" fill="#f3e4c4"/>
  <path d="M26 662l16-22h66l16 22z" fill="#8d4a38"/>
  <path d="M46 672h12v14h-12zM92 672h12v14h-12zM68 674h14v28h-14z" fill="#56606e"/>
}

view Footbridge() {
  <g fill="none" stroke="#6b4a30">
    <path d="M320 617q50 14 100 0" stroke-width="5"/>
    <path d="M320 619v-24M420 619v-24" stroke-width="4"/>
    <path d="M320 597q50 22 100 0M340 604v16M360 608v15M380 608v15M400 604v16" stroke-width="1.5"/>
  </g>
}

view Dairy() {
  <path d="M728 626l35-24 35 24v34h-70z" fill="#9b6a43"/>
  <path d="M728 648h70v13h-70z" fill="#eee5d2"/>
  <path d="M718 630l45-30 45 30" fill="none" stroke="#57392b" stroke-width="7"/>
  <path d="M738 632h12v11h-12zM776 632h12v11h-12zM757 638h12v23h-12z" fill="#4a342b"/>
}

view Goat(is_caught: Bool) {
  <g class="goat" transform={if is_caught { "translate(820 662)" } else { "translate(763 597)" }}>
    <path
      d="M-6 0v-8M6 0v-8M7-11l4-6 4 2M-9-12l-2-3"
      fill="none"
      stroke="#fffaf0"
      stroke-width="3"
    />
    <rect x="-9" y="-14" width="18" height="9" rx="4" fill="#fffaf0"/>
    <path d="M11-19q-1-5-6-4" fill="none" stroke="#57392b" stroke-width="1.5"/>
  </g>
}

view Chapel(is_bell_hung: Bool) {
  <path d="M644 296h22v26h32v30h-54z" fill="#fbf4e4"/>
  <path d="M640 297l15-32 15 32zM666 310h26l11 14h-37z" fill="#8d4a38"/>
  <path
    d="M649 316v-8a6 6 0 0 1 12 0v8zM650 352v-14a5 5 0 0 1 10 0v14zM676 328h8v13h-8z"
    fill="#56606e"
  />
  <path
    class="bell"
    transform={if is_bell_hung { "translate(655 315)" } else { "translate(710 353) scale(1.4)" }}
    d="M-6 0q2-2 2-6a4 4 0 0 1 8 0q0 4 2 6z"
    fill="#e0a92e"
  />
}

view Hut() {
  <path d="M506 102l42-30 42 30v38h-84z" fill="#8a5a3a"/>
  <path d="M506 127h84v14h-84z" fill="#8e8f98"/>
  <path d="M496 107l52-37 52 37" fill="none" stroke="#4d3227" stroke-width="8"/>
  <path d="M496 102l52-37 52 37" fill="none" stroke="#fff" stroke-width="5"/>
  <path d="M511 108h24v13h-24zM561 108h24v13h-24z" fill="#b93a32"/>
  <path
    d="M516 108h14v13h-14zM566 108h14v13h-14zM543 84h10v10h-10zM540 114h16v27h-16z"
    fill="#3c2a24"
  />
  <path d="M486 146v-66" stroke="#4d3227" stroke-width="2"/>
  <path d="M486 80l-26 7 26 8z" fill="#b93a32"/>
}
