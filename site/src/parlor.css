.parlor { display: block; width: 100%; max-height: 21rem; }

.missing :global(*) { fill: none; stroke: #fffaf0; stroke-width: 0.5; stroke-dasharray: 1.5 1.5; }
