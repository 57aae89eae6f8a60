.welcome { display: grid; justify-items: center; gap: 0.6rem; padding: 2.5rem 1.5rem 1.5rem; text-align: center; }
h2 { font-size: 1.8rem; font-style: italic; font-weight: 400; }
p { max-width: 34rem; }

.line {
  display: grid;
  grid-template-columns: repeat(auto-fit, minmax(8.5rem, 1fr));
  gap: 0.75rem;
  width: 100%;
  margin-top: 1.2rem;
}

button {
  display: grid;
  align-content: start;
  justify-items: center;
  gap: 0.2rem;
  padding: 1.2rem 0.8rem;
  border: 1px solid var(--rule);
  border-radius: var(--radius);
  text-align: center;
}

button:hover { border-color: var(--primary); background: var(--desk); }
small { color: var(--muted-foreground); }
.covers { display: flex; margin-bottom: 0.7rem; font-size: 1.1rem; }
.covers > :global(:first-child) { rotate: -7deg; }
.covers > :global(:last-child) { rotate: 6deg; }
