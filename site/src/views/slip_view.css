/* The slip is paper, so it stays light in dark mode. Its sizes are in em, for large print. */
.slip {
  --tooth: 6px;
  padding: 1.3em 1.5em 1.9em;
  background: #fffef9;
  color: #26221b;
  color-scheme: light;
  font: 0.78rem/1.4 var(--font-typed);
  mask: conic-gradient(from -45deg at bottom, #0000, #000 1deg 89deg, #0000 90deg) 50% / calc(2 * var(--tooth)) 100% repeat-x;
}

/* Someone who needs large print needs it on the slip too. */
.large { font-size: 1.05rem; }

header, footer, .shortfall { text-align: center; }
header { padding-bottom: 0.9em; border-bottom: 3px double #26221b; }
.branch { letter-spacing: 0.16em; text-transform: uppercase; }
h2 { font-size: 2em; line-height: 1.15; }
footer { padding-top: 1em; color: #6b6354; font-size: 0.92em; }

.parts { outline: none; }

.part {
  padding: 0.9em 0 0.3em;
  border-bottom: 1px solid #26221b;
  font: 700 1.05em/1.3 var(--font-typed);
  letter-spacing: 0.06em;
  break-after: avoid;
}

ol, ul { margin: 0; padding: 0; list-style: none; }
li, .shortfall { margin: 0; padding: 0.65em 0; border-bottom: 1px dashed #b9af9a; }
li { animation: feed 0.45s ease-out; break-inside: avoid; }
.advice { display: block; color: #6b6354; font-family: var(--font-sans); }
.blank { padding-block: 7em; color: #6b6354; }

.mark-line { display: flex; flex-wrap: wrap; align-items: center; gap: 0.2em 0.6em; }
.shelf-mark { font-size: 1.12em; letter-spacing: 0.04em; white-space: nowrap; }
h3 { margin: 0.2em 0 0.05em; font-size: 1.45em; line-height: 1.15; }
h3 button { font: inherit; text-align: left; }
h3 button:hover { text-decoration: underline; }
.spares h3 { font-size: 1.25em; }
.byline { color: #6b6354; }
.pitch { margin: 0.2em 0 0.3em; font: italic 1.16em/1.25 var(--font-heading); }

.strike { display: flex; gap: 0.3rem; margin-left: auto; }

.strike button {
  padding: 0.2rem 0.6rem;
  border: 1px solid #d5ccb7;
  border-radius: 1rem;
  color: #5c5547;
  font: 0.75rem/1.35 var(--font-sans);
  white-space: nowrap;
}

.strike button:hover { border-color: #26221b; color: #26221b; }

.note { display: flex; gap: 0.5em; font-family: var(--font-sans); }
.note :global(svg) { flex: none; width: 1em; height: 1.4em; }
.because :global(svg) { color: #b0362f; fill: currentColor; }
.series { color: #1f6b54; }
.where { color: #8a4b08; }

@keyframes feed {
  from { clip-path: inset(0 0 100% 0); background: #fdf0cd; }
  to { clip-path: inset(0); }
}

@media (prefers-reduced-motion: reduce), print {
  li { animation: none; }
}

@media print {
  .slip { padding: 0; background: none; mask: none; }
  .strike, .advice { display: none; }
  .pick-number { border: 1px solid; background: none; }
}
