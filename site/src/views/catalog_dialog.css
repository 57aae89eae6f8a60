.catalog { width: min(62rem, 100vw - 1rem); max-width: none; }
header { display: flex; flex-wrap: nowrap; align-items: center; justify-content: space-between; gap: 1rem; margin-bottom: 0.6rem; }
h2 { font-size: 1.4rem; }
header p { font-size: 0.85rem; }

/* A short window has no room for a list that scrolls by itself, so there the whole dialog scrolls. */
@media (height > 32rem) {
  .books { height: min(34rem, 100dvh - 17rem); }
}

.book { display: flex; align-items: center; gap: 0.7rem; font-size: 0.55rem; text-align: left; }
.book b { display: block; font: 700 1rem/1.2 var(--font-heading); }
.book small { color: var(--muted-foreground); font-size: 0.8rem; font-weight: 400; }
.book:hover b { text-decoration: underline; }

.opinion { display: flex; gap: 0.4rem; }
.love { --tone: var(--loved); }
.drop { --tone: var(--dropped); }
.opinion [aria-pressed=true] { border-color: var(--tone); background: var(--tone); color: var(--sheet); }
