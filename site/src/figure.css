/* measures.stet sets how far aside a porter stands. The scale has to stay within its phone_scale. */
.aside {
  transform: scale(var(--figure-scale, 1.15)) translateX(var(--aside));
  transition: transform 0.35s;
}

.shadow { fill: #0003; }
.shadow.player { stroke: #fff; stroke-width: 2; }
.load { translate: 0 -30px; transition: rotate 0.3s; }
.stuck .load { rotate: -16deg; }
.leg { transform-origin: 0 -11px; }

.bubble path { fill: #fffcf4; }
.bubble text { font: 700 10px var(--font-sans); text-anchor: middle; }

@media (prefers-reduced-motion: no-preference) {
  .walking .leg { animation: stride 0.18s infinite alternate; }
  .stuck .leg { animation: stride 0.7s infinite alternate; }
  .figure .leg.other { animation-direction: alternate-reverse; }
  .walking .load, .teetering .load { animation: sway 0.36s ease-in-out infinite alternate; }
}

@keyframes stride { from { rotate: -24deg; } to { rotate: 24deg; } }
@keyframes sway { from { rotate: -4deg; } to { rotate: 4deg; } }
