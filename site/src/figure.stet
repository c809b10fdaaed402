// A porter on the map, with their load held overhead.
import ./faces { Face }
import ./furniture { Furniture }
import ./measures {
  aside_step, bubble_height, bubble_tail, glow_radius, low_load_top, tall_load_top,
}
import ./porters { Porter }
import ./scene { Stage, Walker }
import ./staging { Position }

table pose(stage: Stage) -> Literal {
  :walking(_, _)         => "walking"
  :creeping or :using(_) => "teetering"
  :jammed or :waiting or :forcing or :camped(true) => "stuck"
  else                   => "standing"
}

table cry(stage: Stage) -> Str? {
  :jammed    => "Oh."
  :waiting   => "Hello?"
  :forcing   => "Hnngh!"
  :camped(_) => "z z z"
  else       => none
}

pub view Figure(position: Position, walker: Walker, is_player: Bool, lamplight: F64) {
  live porter = position.porter

  <g
    class="figure {pose(walker.stage)}"
    data-porter={@porter.name}
    transform="translate({position.point.x.to_fixed(1)} {position.point.y.to_fixed(1)})"
  >
    <g class="aside" style.--aside="{F64(position.aside) * aside_step}px">
      <circle cy="-28" r={glow_radius} fill="#ffd772" opacity={lamplight * 0.4}/>
      <ellipse class="shadow" class.player={is_player} rx="15" ry="4.5"/>
      <g class="load"><Furniture load={@porter.load} dents={walker.dents}/></g>
      <Body porter={@porter}/>
      if cry(walker.stage) is some(words) {
        <Bubble words={words} porter={@porter}/>
      } else if is_player {
        <Bubble words="You" porter={@porter}/>
      }
    </g>
  </g>
}

view Body(porter: Porter) {
  <g stroke="#33281f" stroke-linecap="round" stroke-linejoin="round">
    <path class="leg" d="M-2-11l-1 10" stroke-width="3.5"/>
    <path class="leg other" d="M2-11l1 10" stroke-width="3.5"/>
    <path d="M-4-20l-6-4 1-9M4-20l6-4-1-9" fill="none" stroke={porter.color} stroke-width="3"/>
    <rect x="-5.5" y="-22" width="11" height="13" rx="3" fill={porter.color}/>
    <g transform="translate(0 -26.5)"><Face porter={porter}/></g>
  </g>
}

view Bubble(words: Str, porter: Porter) {
  live half_text_width = words.size * 3 + 3
  live load_top = if porter.load is :sofa | :bathtub { low_load_top } else { tall_load_top }
  live radius = bubble_height / 2.0
  live arc = "a{@radius} {@radius} 0 0 1 0"

  <g class="bubble" transform="translate(0 {-@load_top})">
    <path d="M0 0l-4-{bubble_tail}H{-@half_text_width}{@arc}-{bubble_height}H{@half_text_width}{@arc} {bubble_height}H4z"/>
    <text y="-7.5" fill={porter.color}>{words}</text>
  </g>
}
