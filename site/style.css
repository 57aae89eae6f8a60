@import "stet/look";

@palette { color: #1f6b54; gray: warm }

:root {
  --radius: 8px;
  --font-heading: "Iowan Old Style", "Palatino Linotype", Palatino, Georgia, "Liberation Serif", serif;
  --font-typed: ui-monospace, "SF Mono", Menlo, Consolas, "Liberation Mono", monospace;

  --desk: light-dark(#f1eadb, #171a18);
  --sheet: light-dark(#fffdf7, #222624);
  --rule: light-dark(#ddd2bb, #3a403c);
  --felt: light-dark(#1f4a3d, #14302a);
  --brass: #e9b44c;
  --loved: light-dark(#b0362f, #f0938a);
  --dropped: light-dark(#566173, #a3afc2);
}

body { background: var(--desk); }

h1, h2, h3, cite { font-family: var(--font-heading); }
cite { font-style: italic; }

/* The number that ties a book on the slip to the same book elsewhere on the page. */
.pick-number {
  display: inline-grid;
  flex: none;
  place-items: center;
  width: 1.35rem;
  height: 1.35rem;
  border-radius: 50%;
  background: var(--brass);
  color: #2b2110;
  font: 700 0.8rem/1 var(--font-sans);
}

@media print {
  body { background: none; }
}
