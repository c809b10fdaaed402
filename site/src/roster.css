.roster {
  grid-area: roster;
  display: grid;
  grid-template-columns: repeat(5, minmax(0, 1fr));
  margin: 0;
  padding: 0;
  list-style: none;
}

li {
  display: grid;
  grid-template: auto auto 1fr / auto minmax(0, 1fr);
  column-gap: 0.45rem;
  min-height: 5.6rem;
  margin: 0;
  padding: 0.5rem 0.6rem;
  border-top: 4px solid var(--porter);
  border-right: 1px solid var(--rule);
}

.player { background: var(--sheet); }
.untold { border-top-color: var(--rule); }
.untold :global(svg) { filter: grayscale(1); opacity: 0.4; }
.untold strong { color: var(--faded); }

.name { display: flex; flex-wrap: wrap; align-items: center; }
strong { margin-right: 0.3rem; font: 700 1.1rem/1.4rem var(--font-heading); color: var(--porter); }
.traits { display: flex; flex-wrap: wrap; align-items: start; min-height: 1.3rem; }
.doing { grid-column: 1 / -1; font-size: 0.8rem; color: var(--faded); }

@media (max-width: 80rem) {
  li { display: block; min-height: 6.4rem; }
  li :global(.portrait) { display: none; }
}

@media (max-width: 52rem) {
  li { min-height: 4.2rem; padding: 0.2rem 0.3rem; }
  strong { font-size: 0.95rem; }
  .trait { margin-right: 0.1em; padding: 0 0.25em; font-size: 0.62rem; }
  .doing { display: none; }
}
