.map { display: block; width: 100%; height: 100%; user-select: none; }

.trail, .trail-bed { fill: none; stroke-linecap: round; stroke-linejoin: round; }
.trail { stroke: #6b4d35; stroke-width: 2.5; stroke-dasharray: 1 8; }
.trail-bed { stroke: #f3e7c4; stroke-width: 8; opacity: 0.7; }

text { text-anchor: middle; }
.board { fill: #f7cd46; stroke: #6b531a; }
.name { font: 700 14px var(--font-sans); fill: #33281a; }
.fit text { font: 700 11px var(--font-sans); fill: #fff; }
.easy rect { fill: #35753a; }
.awkward rect { fill: #a35c0c; }
.hopeless rect { fill: #a3261f; }

/* On a phone the whole mountain is small, so the signs and the porters are drawn larger. The scale
   comes from measures.stet, which works out from it how much room a crowd needs. */
@media (max-width: 36rem) {
  .map { --figure-scale: var(--phone-scale); }
  .signpost { scale: var(--phone-scale); }
}
