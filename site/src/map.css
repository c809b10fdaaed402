.map { display: block; width: 100%; height: 100%; }

.trail {
  fill: none;
  stroke: #5e4330;
  stroke-width: 3;
  stroke-dasharray: 1 8;
  stroke-linecap: round;
  stroke-linejoin: round;
}

.signpost path { fill: #f7cd46; stroke: #6b531a; stroke-width: 1; }
.signpost text { font: 700 14px var(--font-sans); text-anchor: middle; fill: #33281a; }
