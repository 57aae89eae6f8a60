.masthead, main { padding-inline: max(1rem, calc(50% - 43rem), min(2.2vw, 2rem)); }

.masthead {
  display: flex;
  flex-wrap: wrap;
  align-items: center;
  justify-content: space-between;
  gap: 0.6rem 2rem;
  padding-block: 0.8rem;
  border-bottom: 3px solid var(--brass);
  background: var(--felt);
  color: #f7f0de;
}

h1 { display: flex; align-items: center; gap: 0.5rem; color: inherit; font-size: 1.6rem; }
h1 :global(svg) { color: var(--brass); }
.masthead p { color: #c6d8cb; }
select, .browse { width: auto; border-color: #ffffff55; background-color: transparent; color: inherit; }
select { color-scheme: dark; }
option { background: var(--felt); }
.browse { box-shadow: inset 0 0 0 1px #ffffff55; }
.browse:hover { background-color: #ffffff1a; }
.next { border-color: transparent; background: var(--brass); color: #2b2110; font-weight: 600; }
.next:hover { background: #f3c66d; }

main {
  display: grid;
  grid-template: "ask printer" auto "evidence printer" 1fr "colophon colophon" auto / minmax(0, 1fr) clamp(22rem, 29vw, 26rem);
  gap: 1.25rem 1.75rem;
  align-items: start;
  padding-block: 1.25rem 2rem;
}

.ask { grid-area: ask; }
.printer { grid-area: printer; }
.evidence { display: grid; grid-area: evidence; gap: 1.25rem; grid-template-columns: minmax(0, 1fr); }
.reasons { display: grid; gap: 1.25rem; grid-template-columns: repeat(auto-fit, minmax(min(100%, 20rem), 1fr)); }

/* The slip stays in view where there's room for all of it. */
@media screen and (min-width: 62.01rem) and (min-height: 58rem) {
  .printer { position: sticky; top: 1rem; }
}

@media (max-width: 62rem) {
  main { grid-template: "ask" "printer" "evidence" "colophon" / minmax(0, 1fr); }
  .printer { width: min(100%, 28rem); margin-inline: auto; }
}

@media (max-width: 30rem) {
  h1 { font-size: 1.4rem; }
  .masthead .row { flex-wrap: nowrap; width: 100%; gap: 0.3rem; }
  .masthead select { flex: 1; min-width: 0; }
  .masthead button { padding-inline: 0.6rem; }
  .masthead button :global(svg) { display: none; }
}

/* Only the slip is printed, at the width of a receipt. */
@media print {
  .masthead, .ask, .evidence { display: none; }
  main { display: block; padding: 0; }
  .printer { width: min(100%, 105mm); margin: 0; }
}
