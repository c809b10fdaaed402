.climb { display: grid; gap: 1.1rem; }
header { display: grid; grid-template-columns: 1fr auto auto; align-items: center; }
h2 { grid-column: 1 / -1; font-size: 1.7rem; color: var(--porter); }

.turn { display: grid; gap: 0.6rem; align-content: start; min-height: 22rem; outline: none; }
.introduction { font-style: italic; color: var(--faded); margin-bottom: 0.4rem; }
.surprise { padding: 0.5rem 0.8rem; border-radius: var(--radius); background: #f9e3a0; font-style: italic; }
.options { display: grid; gap: 0.5rem; margin-top: 0.3rem; }

.option, .carry-on {
  display: grid;
  grid-template-columns: auto 1fr auto;
  gap: 0 0.6rem;
  align-items: baseline;
  height: auto;
  padding: 0.65rem 0.8rem;
  border: 1px solid var(--rule);
  background: var(--sheet);
  color: var(--ink);
  font-weight: 400;
  text-align: start;
  white-space: normal;
}

.carry-on { border-style: dashed; background: none; }
.option:hover, .carry-on:hover { border-color: var(--porter); box-shadow: 0 0 0 1px var(--porter); }
.option strong, .carry-on strong { font-size: 1rem; }
.cost, .small-print { font-size: 0.85rem; color: var(--faded); }
.small-print { grid-column: 2 / -1; line-height: 1.5; }

@media (max-width: 52rem) {
  .turn { min-height: 14rem; }
}

@media (hover: none) {
  .option, .carry-on { grid-template-columns: 1fr auto; }
  .small-print { grid-column: 1 / -1; }
  kbd { display: none; }
}
