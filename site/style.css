@import "stet/look";

@palette { color: #b93a32; gray: warm }

:root {
  --font-heading: "Iowan Old Style", "Palatino Linotype", Palatino, Georgia, "Liberation Serif", serif;
  --paper: #f8f1e1;
  --sheet: #fffcf4;
  --ink: #33281f;
  --faded: #6f6150;
  --rule: #dccfb4;
}

body { background: var(--paper); color: var(--ink); }
