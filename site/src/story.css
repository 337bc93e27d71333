.story { display: grid; align-content: start; gap: 0.45rem; line-height: 1.35 }
h2 { font-size: 1.3rem }
.title { font-size: 1.9rem; line-height: 1 }
.count { color: var(--faint-ink); font-size: 0.8rem; letter-spacing: 0.08em; text-transform: uppercase }
.goal { color: var(--primary-text); font-size: 1.1rem; font-weight: 700 }
.hint, .onlooker { padding: 0.2rem 0.5rem; border-radius: 0.25rem; font-size: 0.85rem; line-height: 1.2 }
.hint { background: #fff0bf; font-weight: 700 }
.onlooker { background: #f3dde4; color: #6d2543 }
.onlooker.gone { background: #e2eed3; color: #31521f }
.helped { color: var(--faint-ink); font-size: 0.85rem; font-style: italic }
.road-record { color: var(--faint-ink); font-size: 0.9rem }
.best { display: flex; align-items: center; gap: 0.4rem; color: var(--gold-ink); font-weight: 700 }
.outcome { font-weight: 600 }

/* A narrow picture has no room for the wind's and the sun's words, so they're told here. */
.banter { display: none; font-style: italic }

@media (max-width: 56rem), (max-height: 32rem) {
  .banter { display: block }
}

@media (min-width: 40rem) and (max-height: 32rem) {
  .story { gap: 0.3rem; font-size: 0.82rem; line-height: 1.2 }
  h2, .goal { font-size: 1rem }
  .title { font-size: 1.3rem }
  .count, .road-record, .hint, .onlooker, .helped { font-size: 0.75rem }
}
