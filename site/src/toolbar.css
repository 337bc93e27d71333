.route { display: flex; flex: 1; justify-content: center; min-width: 0; margin: 0; padding: 0; list-style: none }

li {
  position: relative;
  flex: 0 1 6rem;
  min-width: 0;
  margin: 0;
  padding-top: 1rem;
  color: var(--faint-ink);
  font-size: 0.78rem;
  line-height: 1.2;
  text-align: center;
}

li::before, li + li::after { content: ""; position: absolute }

li::before {
  top: 0;
  left: calc(50% - 0.42rem);
  width: 0.84rem;
  height: 0.84rem;
  border: 2px solid var(--faint-ink);
  border-radius: 50%;
}

li + li::after { top: 0.36rem; right: calc(50% + 0.6rem); width: calc(100% - 1.2rem); border-top: 2px dotted #b9a888 }
li[aria-current] { color: var(--ink); font-weight: 700 }
li[aria-current]::before { outline: 3px solid #a8481f55 }
.changed::before { background: var(--gold) }
.hardened::before { background: var(--slate) }
.disowned::before { background: linear-gradient(135deg, transparent 40%, var(--faint-ink) 0 60%, transparent 0) }

.figures { margin-inline: 0.6rem; line-height: 1.2; color: var(--faint-ink); font-size: 0.9rem; white-space: nowrap }
.road-number, .breath b { color: var(--ink); font-weight: 700 }

@media (max-width: 70rem) {
  button span { display: none }
}

@media (max-width: 56rem) {
  .route { order: -1; flex: 1 0 100% }
  li { font-size: 0.7rem }
  button { padding-inline: 0.45rem }
  .figures { margin-inline: 0.2rem; width: min-content; min-width: 3.6rem; font-size: 0.75rem; line-height: 1.1; white-space: normal }
}

@media (min-width: 40rem) and (max-height: 32rem) {
  .route { order: 0; flex: 1 }
  li { font-size: 0.7rem; line-height: 1 }
  .figures { width: auto; font-size: 0.75rem; white-space: nowrap }
}
