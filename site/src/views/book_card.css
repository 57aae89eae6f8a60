.book-card { display: flex; flex-direction: column; gap: 0.75rem; padding: 1rem; outline: none; scroll-margin: 1rem; }

header { display: flex; gap: 0.9rem; font-size: 1.25rem; }
h2 { font-size: 1.3rem; line-height: 1.15; }
.facts { margin-top: 0.15rem; font-size: 0.8rem; }
.pitch { margin-top: 0.25rem; font: italic 1rem/1.25 var(--font-heading); }

.verdict {
  display: flex;
  align-items: center;
  justify-content: space-between;
  gap: 0.6rem;
  padding: 0.45rem 0.7rem;
  border-radius: 6px;
  background: var(--desk);
}

.verdict.chosen { background: color-mix(in oklab, var(--brass) 28%, transparent); }
.verdict button { flex: none; }

.link { --tone: var(--loved); display: grid; gap: 0.1rem; }
.link.against { --tone: var(--dropped); }
h3 { display: flex; align-items: center; gap: 0.35rem; font-size: 1rem; }
h3 :global(svg) { flex: none; width: 0.9rem; height: 0.9rem; color: var(--tone); }
.link:not(.against) h3 :global(svg) { fill: currentColor; }
.lift { margin-left: auto; color: var(--tone); font: 700 1.05rem/1 var(--font-sans); }
.lift.weak { color: var(--muted-foreground); font-weight: 400; }

small { color: var(--muted-foreground); font-size: 0.78rem; line-height: 1.25; }
.bar { display: flex; align-items: center; gap: 0.4rem; white-space: nowrap; }
.bar i { width: calc((100% - 8rem) * var(--share)); height: 0.55rem; border-radius: 2px; background: var(--tone); }
.bar.expected i { background: color-mix(in oklab, var(--muted-foreground) 35%, transparent); }
.bar.actual small { color: var(--foreground); }
.withheld { display: flex; align-items: center; gap: 0.35rem; }
.withheld :global(svg) { width: 0.9rem; height: 0.8rem; }

.copies {
  display: grid;
  grid-template-columns: repeat(3, 1fr);
  gap: 0.6rem;
  margin: auto 0 0;
  padding-top: 0.6rem;
  border-top: 1px solid var(--rule);
  font-size: 0.78rem;
}

.copies div { display: block; }
dt { color: var(--foreground); font-weight: 600; }
dd { margin: 0; color: var(--muted-foreground); }
