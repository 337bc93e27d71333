.dials { display: grid; grid-template-columns: repeat(3, minmax(0, 1fr)); gap: 0.6rem }

.dial {
  display: grid;
  align-content: start;
  gap: 0.4rem;
  padding: 0.55rem 0.65rem;
  border: 1px solid var(--rule);
  border-top: 3px solid var(--tone);
  border-radius: 0.5rem;
  background: var(--card-paper);
}

h3 { display: flex; align-items: center; gap: 0.4rem; color: var(--tone); font-size: 1.05rem }

.notches { display: grid; grid-template-columns: repeat(4, minmax(0, 1fr)); gap: 2px }

.notches button {
  min-width: 0;
  padding: 0;
  border: 0;
  border-radius: 0.3rem;
  background: color-mix(in srgb, var(--tone) 11%, white);
  box-shadow: none;
  color: var(--ink);
  font-size: 0.85rem;
}

.notches button:hover { background: color-mix(in srgb, var(--tone) 25%, white) }
.notches button[aria-pressed="true"] { background: var(--tone); color: white }

.effect { font-size: 0.92rem; line-height: 1.25 }
.toward { display: block; color: var(--slate); font-weight: 700 }
.toward.change { color: var(--gold-ink) }

.tags { display: grid; gap: 0.2rem; font-size: 0.82rem; line-height: 1.2 }
.tag { padding: 0.15rem 0.4rem; border-radius: 0.25rem }
.cover { background: #e2eed3; color: #31521f }
.watched { background: #f8dfd6; color: #84291a }

@media (max-width: 40rem), (max-height: 32rem) {
  .dials { grid-template-columns: minmax(0, 1fr); gap: 0.4rem }
  .dial { grid-template-columns: 5.4rem minmax(0, 1fr); gap: 0.25rem; padding: 0.35rem 0.5rem }
  h3 { font-size: 0.95rem }
  .effect, .tags { grid-column: 1 / -1 }
  .toward { display: inline; white-space: nowrap }
}

@media (min-width: 40rem) and (max-height: 32rem) {
  .dials { align-content: start; gap: 0.2rem }
  .dial { grid-template-columns: 4.3rem minmax(0, 1fr); gap: 0.1rem; padding: 0.15rem 0.3rem; border-top-width: 1px }
  h3 { gap: 0.2rem; font-size: 0.8rem }
  .notches button { min-height: 1.9rem; font-size: 0.78rem }
  .effect { font-size: 0.8rem; line-height: 1.1 }
  .tags { gap: 0.1rem; font-size: 0.68rem; line-height: 1.1 }
  .tag { padding: 0.05rem 0.2rem }
}
