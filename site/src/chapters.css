nav { display: flex; flex-wrap: wrap; justify-content: end; gap: 0.15rem; margin-left: auto }
button { flex: none; padding-inline: 0.65rem; color: var(--faint-ink) }
button[aria-current="true"] { background: var(--ink); color: var(--paper) }
button :global(svg) { color: var(--gold) }

@media (max-width: 76rem) {
  button { gap: 0.2rem; padding-inline: 0.5rem; font-size: 0.85rem }
}

@media (max-width: 56rem) {
  nav { order: 1; justify-content: start; width: 100% }
}

@media (max-width: 40rem) {
  nav { display: grid; grid-template-columns: repeat(3, auto); justify-content: stretch }
  button { min-height: 1.75rem; padding: 0 0.2rem }
}

@media (min-width: 40rem) and (max-height: 32rem) {
  nav { flex: 1; order: 0; justify-content: start; width: auto; margin: 0 }
  button { min-height: 1.75rem; padding: 0 0.4rem; font-size: 0.8rem }
}
