// Each porter's head, centered on the origin. It's the same one on the mountain and in the hut.
import ./porters { Porter }

table skin(porter: Porter) -> Literal {
  :berta  => "#f0bf9a"
  :anselm => "#fbe3c8"
  :ilse   => "#f5cfa8"
  :matteo => "#dba777"
  :odile  => "#a8714a"
}

pub view Face(porter: Porter, is_at_ease: Bool = false) {
  <g class="face" data-face={porter.name} stroke="#33281f" stroke-width="0.5">
    <circle r="5" fill={skin(porter)} stroke-width="0.8"/>
    if is_at_ease {
      <path d="M-2.8-.3q1-1.2 2 0M.8-.3q1-1.2 2 0" fill="none" stroke-width="0.6"/>
    } else {
      <path d="M-1.8-.5h0M1.8-.5h0" stroke-width="1.3"/>
    }
    match porter {
      :berta => <GrayCurls/>
      :anselm => <Spectacles/>
      :ilse => <Braids/>
      :matteo => <Mustache/>
      :odile => <PatchAndPipe/>
    }
  </g>
}

view GrayCurls() {
  <path
    d="M-4.6 0a1.7 1.7 0 0 1-.8-3a2 2 0 0 1 2.6-2.4a3.4 3 0 0 1 5.6 0a2 2 0 0 1 2.6 2.4a1.7 1.7 0 0 1-.8 3q-.6-3-4.6-3t-4.6 3z"
    fill="#d5d2cc"
  />
  <path d="M-2.9 1.6h0M2.9 1.6h0" stroke="#e2796b" stroke-width="2"/>
  <path d="M-1.2 2.7q1.2.6 2.4 0" fill="none"/>
}

view Spectacles() {
  <path d="M-5-1a5 5 0 0 1 10 0q-3-1-5-3q-2 2-5 3z" fill="#c9973f"/>
  <circle cx="-2" cy="-.4" r="1.8" fill="#fff5"/>
  <circle cx="2" cy="-.4" r="1.8" fill="#fff5"/>
  <ellipse cy="2.9" rx="0.7" ry="0.6" fill="#8d4a38" stroke="none"/>
}

view Braids() {
  <path d="M-5-1q-1.6 3-.8 7M5-1q1.6 3 .8 7" fill="none" stroke="#c4531d" stroke-width="2.2"/>
  <path d="M-5.1-1.2a5.2 5.2 0 0 1 10.2 0l-1.6-1.2h-7z" fill="#c4531d"/>
  <path d="M2.2 1.5l1.4-.5" stroke="#6f6150" stroke-width="1.1"/>
  <path d="M-1.4 2.7h2.6"/>
}

view Mustache() {
  <path d="M-5-.6q-1-5.6 4-5.4q4-1.6 6.4.6q-.8 1-.4 4.8q-1-2.4-2-2.8q-4 1.4-6.4.2z" fill="#2a2220"/>
  <path d="M0 1.2q-2 1.8-4-.2q1 2.8 4 1q3 1.8 4-1q-2 2-4 .2zM-.7 3.8h1.4l-.7 2.4z" fill="#2a2220"/>
}

view PatchAndPipe() {
  <path d="M-5.6 2.4q-1.4-8 5.6-8t5.6 8h-1.2q.4-5-2-5.4h-4.8q-2.4.4-2 5.4z" fill="#fffaf0"/>
  <path d="M-4.4.4l7-3.2"/>
  <circle cx="-1.9" cy="-.4" r="1.3" fill="#33281f"/>
  <path d="M-1.4 2.4q1.2 1 2.6 0" fill="none"/>
  <path d="M-1 2.8l-4.4 1.8h-1.6v-2h1.6v2" fill="#8a5a3a" stroke-width="0.7"/>
}
