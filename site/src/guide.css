.primer {
  display: grid;
  grid-template-columns: repeat(auto-fit, minmax(11rem, 1fr));
  gap: 0.6rem;
  margin: 0;
  padding: 0;
  list-style: none;
}

.primer li, .hands-off {
  margin: 0;
  padding: 0.9rem 1rem;
  border: 1px solid var(--rule);
  border-radius: 0.5rem;
  background: var(--card-paper);
  line-height: 1.35;
}

h3 { display: flex; align-items: center; gap: 0.45rem; margin-bottom: 0.4rem; color: var(--primary-text); font-size: 1.1rem }

.hands-off {
  display: grid;
  place-content: center;
  justify-items: center;
  gap: 0.5rem;
  color: var(--faint-ink);
  font-size: 1.15rem;
  font-style: italic;
  text-align: center;
}

.guide { display: grid; gap: 0.7rem; font-size: 0.95rem; line-height: 1.35 }
.guide h2 { outline: none }
.guide ul { margin: 0; padding-left: 1.1rem; list-style: disc }
.guide button { justify-self: end }
.guide :global(dl) { columns: 2; display: block }

@media (min-width: 40rem) and (max-height: 32rem) {
  .primer { align-content: start; gap: 0.25rem; font-size: 0.8rem }
  .primer li { padding: 0.3rem 0.5rem; line-height: 1.2 }
  h3 { margin: 0; font-size: 0.9rem }
}
