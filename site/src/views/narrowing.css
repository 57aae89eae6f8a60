.narrowing {
  display: flex;
  flex-wrap: wrap;
  align-items: center;
  gap: 0.7rem 1rem;
  padding: 0.65rem 1rem;
  border-top: 1px solid var(--rule);
}

.length { display: flex; flex-wrap: wrap; align-items: center; gap: 0.3rem 0.6rem; margin-right: auto; }
.switches { display: flex; flex-wrap: wrap; align-items: center; gap: 0.5rem 1.2rem; }
.segmented { background: var(--desk); }
button { white-space: nowrap; }

@media (max-width: 44rem) {
  button { padding-inline: 0.5rem; font-size: 0.8rem; }
}
