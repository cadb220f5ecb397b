@import "stet/look";

@palette { color: #d9590b; gray: warm }

:root {
  --radius: 12px;
  --font-heading: "Iowan Old Style", "Palatino Linotype", Palatino, Georgia, "Liberation Serif", serif;
  --paper: light-dark(#fbf4e6, #1a1611);
}

body { background: var(--paper); }
