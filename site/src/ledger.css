.ledger {
  padding: 0.6rem 0.9rem;
  border: 1px solid var(--rule);
  border-radius: 0.5rem;
  background: var(--card-paper);
}

h3 { font-size: 1.05rem }
h3 small { color: var(--faint-ink); font-weight: 400 }
ul { display: grid; gap: 0.2rem; margin: 0.35rem 0 0; padding: 0 }

li {
  display: grid;
  grid-template-columns: 8rem 1fr 15rem;
  align-items: center;
  gap: 0.7rem;
  margin: 0;
  padding: 0.05rem 0.4rem;
  border-radius: 0.3rem;
  font-size: 0.95rem;
}

.character { --tone: var(--gold) }
.onlooker { --tone: #8c3f5d }
.credited { background: color-mix(in srgb, var(--tone) 14%, transparent); font-weight: 700 }
li:not(.credited) .finding { color: var(--faint-ink) }

.bar { position: relative; height: 0.8rem; border-radius: 0.2rem; background: #efe6d0 }
.bar i { display: block; height: 100%; border-radius: inherit; background: var(--tone); animation: grow 0.8s ease-out }
.unfit .bar i { opacity: 0.3 }

/* Anything that passes this mark is plainer than the traveler's own character. */
.bar::after { content: ""; position: absolute; inset: -0.45rem auto -0.45rem 37.5%; border-left: 2px dotted var(--ink) }

@keyframes grow { from { width: 0 } }

@media (max-width: 40rem), (max-height: 32rem) {
  h3 small { display: block }
  li { grid-template-columns: 6.2rem 1fr 6.5rem; gap: 0.4rem; font-size: 0.8rem; line-height: 1.15 }
}

@media (min-width: 40rem) and (max-height: 32rem) {
  .ledger { padding: 0.4rem }
  li { grid-template-columns: 5rem 1fr 5.5rem }
}
