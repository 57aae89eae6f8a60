.shelf { overflow: hidden; }

header {
  display: flex;
  flex-wrap: wrap;
  align-items: baseline;
  justify-content: space-between;
  gap: 0.2rem 1rem;
  padding: 0.65rem 1rem;
}

h2 { font-size: 1.15rem; }

.legend { display: flex; flex-wrap: wrap; gap: 0 0.9rem; margin: 0; padding: 0; font-size: 0.78rem; }
.legend li { display: flex; align-items: center; gap: 0.3rem; margin: 0; color: var(--muted-foreground); }
.legend li::before { content: ""; width: 0.5rem; height: 0.85rem; border-radius: 1px; background: #4a6591; }
.legend .chosen::before { width: 0.75rem; height: 0.75rem; border-radius: 50%; background: var(--brass); }
.legend .to_request::before { background: repeating-linear-gradient(135deg, #4a6591 0 2px, #4a659140 0 4px); }
.legend .away::before { border: 1px dashed; background: none; }
.legend .ruled_out::before { background: #8a8279; opacity: 0.6; }

.case {
  overflow-x: auto;
  background: linear-gradient(#1e130b, #3a2617 30%, #452e1c);
  box-shadow: inset 0 8px 14px #0008;
}

/* The bottom border is the plank that the books stand on. */
.books {
  display: flex;
  align-items: flex-end;
  justify-content: center;
  gap: 2px;
  min-width: min-content;
  height: 16rem;
  padding-inline: 0.9rem;
  border-bottom: 0.9rem solid;
  border-image: linear-gradient(#c99a62, #a8763f 25%, #83562a) 0 0 100% 0;
}

.spine {
  --gilding: linear-gradient(#0000 5px, #f0d48d99 0 6px, #0000 0 8px, #f0d48d99 0 9px, #0000 0);
  position: relative;
  display: flex;
  flex: 0 1 calc(19px + var(--pages) * 0.032px);
  flex-direction: column;
  align-items: center;
  gap: 0.2rem;
  width: 21px;
  min-width: 21px;
  height: calc(10.7rem + var(--stature) * 0.36rem);
  padding: 0.8rem 0 0.3rem;
  border-radius: 3px 3px 1px 1px;
  background: linear-gradient(90deg, #0004, #fff2 22%, #0000 55%, #0005), var(--gilding), var(--cloth);
  color: #fff7e4;
  transition: translate 0.25s ease-out;
}

.spine:hover { translate: 0 -0.25rem; }
.spine[aria-pressed=true], .spine:focus-visible { z-index: 1; outline: 2px solid #fff7e4; outline-offset: 0; }

.title {
  flex: 1;
  min-height: 0;
  overflow: hidden;
  font: 600 0.76rem/1.3 var(--font-heading);
  text-align: left;
  text-overflow: ellipsis;
  white-space: nowrap;
  writing-mode: vertical-rl;
}

.sticker {
  display: grid;
  width: calc(100% - 3px);
  padding-block: 2px;
  background: #f8f2e2;
  color: #26221b;
  font: 700 7.5px/1.1 var(--font-typed);
  text-align: center;
}

.spine.chosen { flex-shrink: 0; translate: 0 -0.9rem; box-shadow: 0 0.7rem 0.5rem -0.2rem #000a; }
.spine .pick-number { position: absolute; top: -1.55rem; }
/* A book to request is hatched, and has a request slip sticking out of it. */
.spine.to_request { background: repeating-linear-gradient(135deg, #0000 0 4px, #24170dd9 0 8px), var(--cloth); text-shadow: 0 0 3px #000; }
.spine.to_request::before { content: ""; position: absolute; top: -0.6rem; width: 55%; height: 0.6rem; background: #f8f2e2; }
.spine.to_request .sticker { text-shadow: none; }
.spine.away { border: 1px dashed #cdb28f99; background: none; color: #d3bd9f; }
.spine.away .sticker { background: none; color: inherit; }
.spine.ruled_out { filter: grayscale(0.9) brightness(0.72); }

.bare { align-self: center; color: #e3d1b6; font: italic 1.15rem var(--font-heading); text-align: center; }
.withheld { display: flex; gap: 0.5rem; padding: 0.6rem 1rem; }
.withheld :global(svg) { flex: none; height: 1.5em; }

@media (prefers-reduced-motion: reduce) {
  .spine { transition: none; }
}
