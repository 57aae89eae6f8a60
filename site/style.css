@import "stet/look";

@palette { color: #1f6b54; gray: warm }

:root {
  --radius: 8px;
  --font-heading: "Iowan Old Style", "Palatino Linotype", Palatino, Georgia, "Liberation Serif", serif;
  --font-typed: ui-monospace, "SF Mono", Menlo, Consolas, "Liberation Mono", monospace;

  --desk: light-dark(#f1eadb, #171a18);
  --sheet: light-dark(#fffdf7, #222624);
  --rule: light-dark(#ddd2bb, #3a403c);
  --felt: light-dark(#1f4a3d, #14302a);
  --brass: #e9b44c;
  --loved: light-dark(#b0362f, #f0938a);
  --dropped: light-dark(#566173, #a3afc2);
}

html, body { background: var(--desk); }

h1, h2, h3, p { margin: 0; }
h1, h2, h3, cite { font-family: var(--font-heading); }
cite { font-style: italic; }

.sheet {
  border: 1px solid var(--rule);
  border-radius: 10px;
  background: var(--sheet);
  box-shadow: 0 1px 2px #0000000d;
}

/* Each genre is bound in its own color of cloth, and --shade varies that from book to book. */
.cloth { --cloth: oklch(calc(0.36 + 0.026 * var(--shade)) var(--chroma, 0.1) calc(var(--hue) + 4 * var(--shade))); }
[data-genre=literary] { --hue: 235; --chroma: 0.07; }
[data-genre=contemporary] { --hue: 40; --chroma: 0.12; }
[data-genre=historical] { --hue: 10; --chroma: 0.12; }
[data-genre=classic] { --hue: 65; --chroma: 0.06; }
[data-genre=horror] { --hue: 320; --chroma: 0.03; }
[data-genre=romance] { --hue: 340; --chroma: 0.13; }
[data-genre=cozy] { --hue: 140; --chroma: 0.09; }
[data-genre=crime] { --hue: 200; --chroma: 0.04; }
[data-genre=thriller] { --hue: 20; --chroma: 0.15; }
[data-genre=fantasy] { --hue: 285; --chroma: 0.1; }
[data-genre=speculative] { --hue: 250; --chroma: 0.12; }
[data-genre=memoir] { --hue: 70; --chroma: 0.1; }
[data-genre=history] { --hue: 180; --chroma: 0.08; }
[data-genre=science] { --hue: 110; --chroma: 0.09; }

/* The number that ties a book on the slip to the same book elsewhere on the page. */
.pick-number {
  display: inline-grid;
  flex: none;
  place-items: center;
  width: 1.35rem;
  height: 1.35rem;
  border-radius: 50%;
  background: var(--brass);
  color: #2b2110;
  font: 700 0.8rem/1 var(--font-sans);
}

@media print {
  html, body { background: none; }
}
