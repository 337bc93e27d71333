.verdict {
  display: grid;
  grid-template-columns: repeat(auto-fit, minmax(17rem, 1fr));
  gap: 0.8rem 1.5rem;
  padding: 0.7rem 1rem;
  border: 1px solid var(--rule);
  border-radius: 0.5rem;
  background: var(--card-paper);
  line-height: 1.3;
}

.won { border-color: var(--gold); background: linear-gradient(110deg, #fff0bf, var(--card-paper) 60%) }
[role="status"] { display: grid; align-content: start; gap: 0.45rem }
h2 { font-size: 1.55rem }
h3 { font-size: 1rem }
.score { display: flex; align-items: center; gap: 0.4rem; color: var(--slate); font-weight: 700 }
.won .score { color: var(--gold-ink) }

ol { margin: 0.2rem 0 0; padding-left: 1.1rem; font-size: 0.88rem; font-style: italic; list-style: disc }
li { margin: 0.1rem 0 }
.changed::marker { color: var(--gold) }
.hardened::marker { color: var(--slate) }
.disowned { color: var(--faint-ink); list-style: circle }

@media (min-width: 40rem) and (max-height: 32rem) {
  .verdict { grid-template-columns: minmax(0, 1fr); align-content: start; gap: 0.4rem; padding: 0.4rem 0.6rem; font-size: 0.85rem }
  h2 { font-size: 1.15rem }
  h3, ol { font-size: 0.8rem }
}
