.outdoors {
  display: grid;
  grid-template: "stage panel" minmax(0, 1fr) "roster panel" auto / minmax(0, 1fr) clamp(22rem, 31vw, 30rem);
  height: 100dvh;
}

.stage { grid-area: stage; position: relative; }
.panel { grid-area: panel; padding: 1.5rem; overflow-y: auto; border-left: 1px solid var(--rule); }

.watch {
  position: absolute;
  top: 1rem;
  left: 1rem;
  display: grid;
  padding: 0.5rem 0.9rem;
  border-radius: var(--radius);
  background: #fffcf4e6;
  font-size: 0.8rem;
}

.watch time { font: 700 2.5em/1.1 var(--font-heading); font-variant-numeric: lining-nums tabular-nums; }

@media (max-width: 52rem) {
  .outdoors { display: block; height: auto; min-height: 100dvh; }
  .stage { height: min(80vw, 55dvh); }
  .panel { padding: 1rem; border-top: 1px solid var(--rule); border-left: 0; }
}

/* Where the mountain is small, the clock keeps clear of the porters on the Ridge. */
@media (max-width: 52rem), (max-height: 36rem) {
  .watch { top: 0.3rem; left: 0.3rem; padding: 0.25rem 0.4rem; font-size: 0.62rem; }
  .watch time { font-size: 2.2em; }
  .watch span { max-width: 5.5em; line-height: 1.2; }
}
