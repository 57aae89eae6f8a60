.remarks { outline: none; }

.line {
  display: flex;
  flex-wrap: wrap;
  align-items: center;
  gap: 0.4rem 0.6rem;
  padding: 0.5rem 1rem;
  border-top: 1px solid var(--rule);
}

.earlier, .example { background: color-mix(in oklab, var(--brass) 16%, transparent); }
cite { font-size: 1.1em; }
button { height: auto; max-width: 100%; border-radius: 1rem; font-weight: 400; white-space: normal; }
small { font-style: italic; white-space: nowrap; }
