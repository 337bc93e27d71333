nav { display: flex; gap: 0.15rem; margin-left: auto; overflow-x: auto }
button { flex: none; padding-inline: 0.65rem; color: var(--faint-ink) }
button[aria-current="true"] { background: var(--ink); color: var(--paper) }
button :global(svg) { color: var(--gold) }

@media (max-width: 56rem) {
  nav { order: 1; width: 100% }
  button { padding-inline: 0.5rem; font-size: 0.85rem }
}
