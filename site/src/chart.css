.legend { display: flex; justify-content: center; gap: 1.2em; margin: 0; padding: 0; list-style: none; }
.legend li { margin: 0; font-size: 0.8rem; font-weight: 700; }

.chart { display: block; width: 100%; }
text { font: 13px var(--font-sans); fill: var(--faded); }
.grid { stroke: var(--rule); }
.night { fill: #141b451f; }
.now { stroke: var(--ink); stroke-dasharray: 3 3; }
polyline { fill: none; stroke-width: 2.5; stroke-linejoin: round; }
circle { fill: #f7cd4680; stroke: var(--ink); }

@media (max-width: 36rem) {
  text { font-size: 15px; }
}
