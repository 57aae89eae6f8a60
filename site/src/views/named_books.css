.slots { display: grid; grid-template-columns: repeat(3, minmax(0, 1fr)); }
.slot { --tone: var(--loved); position: relative; padding: 0.8rem 0.6rem 0.9rem 1rem; }
.slot + .slot { border-left: 1px solid var(--rule); }
.slot-dropped { --tone: var(--dropped); }

h2 {
  display: flex;
  align-items: center;
  gap: 0.35rem;
  margin-bottom: 0.5rem;
  color: var(--tone);
  font: 700 0.72rem/1 var(--font-sans);
  letter-spacing: 0.1em;
  text-transform: uppercase;
}

h2 :global(svg) { width: 0.9rem; height: 0.9rem; }
.slot:not(.slot-dropped) h2 :global(svg) { fill: currentColor; }

.named, .option { display: flex; align-items: center; gap: 0.7rem; }
.named, .field { min-height: 3.6rem; }
.named button { position: absolute; top: 0.3rem; right: 0.35rem; }
.field { display: grid; align-content: center; padding-right: 0.4rem; }
.field > small { color: var(--loved); }
.field input { width: 100%; }

/* Its words come as the field is left, and mustn't move a button out from under the click. */
.field > .unrecorded { min-height: 1lh; }

.words { display: grid; flex: 1; min-width: 0; }
.words b { font: 700 1.05rem/1.15 var(--font-heading); }
.words small { color: var(--muted-foreground); font-size: 0.8rem; }
.option { padding-block: 0.2rem; font-size: 0.55rem; }
.option b { font-size: 0.95rem; }

@media (max-width: 44rem) {
  .slots { grid-template-columns: minmax(0, 1fr); }
  .slot { padding-block: 0.7rem 0.6rem; }
  .slot + .slot { border-top: 1px solid var(--rule); border-left: 0; }
  .named, .field { min-height: 2.8rem; font-size: 0.75rem; }
}
