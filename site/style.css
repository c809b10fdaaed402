@import "stet/look";

@palette { color: #b93a32; gray: warm }

:root {
  --font-heading: "Iowan Old Style", "Palatino Linotype", Palatino, Georgia, "Liberation Serif", serif;
  --paper: #f8f1e1;
  --sheet: #fffcf4;
  --ink: #33281f;
  --faded: #6f6150;
  --rule: #dccfb4;
}

body, main { background: var(--paper); color: var(--ink); }
h1, h2, h3, h4, p { margin: 0; }
h1, h2, h3 { font-family: var(--font-heading); }

.portrait { grid-row: span 2; width: 2.8rem; }

.prose { font: 1.15rem/1.45 var(--font-heading); }

.eyebrow {
  font: 700 0.72rem var(--font-sans);
  letter-spacing: 0.12em;
  text-transform: uppercase;
  color: var(--faded);
}

/* The button that moves the story on. */
.onward { height: 2.9rem; font-size: 1rem; }

.aside-button { justify-self: center; border: 1px solid var(--rule); background: var(--paper); }

.trait { margin-right: 0.35em; padding: 0.1em 0.5em; border-radius: 1em; font-size: 0.74rem; font-weight: 600; }
.trait.bold { background: #fbe0c8; color: #8c3d08; }
.trait.careful { background: #dbe8f5; color: #22527f; }
.trait.kind { background: #dcedd0; color: #2d5f22; }
.trait.selfish { background: #f0dcec; color: #7a2c6c; }
