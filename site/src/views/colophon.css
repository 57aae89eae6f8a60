footer {
  display: grid;
  grid-area: colophon;
  grid-template-columns: repeat(auto-fit, minmax(min(100%, 16rem), 1fr));
  gap: 1rem 2.5rem;
  margin-top: 0.5rem;
  padding-top: 1.25rem;
  border-top: 1px solid var(--rule);
}

h2 { display: flex; align-items: center; gap: 0.4rem; margin-bottom: 0.2rem; font-size: 1.05rem; }
h2 :global(svg) { color: var(--primary-text); }
p { color: var(--muted-foreground); font-size: 0.85rem; }

@media print {
  footer { display: none; }
}
