.bubble, .speech {
  border: 2px solid var(--ink);
  background: var(--card-paper);
  animation: appear 0.35s ease-out;
}

@keyframes appear { from { opacity: 0; translate: 0 0.5rem } }

/* This sits just above the traveler's head. */
.mind {
  position: absolute;
  bottom: calc(262 * var(--unit));
  left: 50%;
  width: max-content;
  max-width: 31rem;
  translate: -58% 0;
  text-align: center;
}

.bubble { position: relative; padding: 0.55rem 1.1rem; border-radius: 1.6rem }

.bubble::before, .bubble::after {
  content: "";
  position: absolute;
  top: calc(100% + 4px);
  left: 42%;
  width: 14px;
  aspect-ratio: 1;
  border: inherit;
  border-radius: 50%;
  background: inherit;
}

.bubble::after { top: calc(100% + 19px); left: 47%; width: 9px }

.thought { font-size: 1.1rem; font-style: italic; line-height: 1.25; text-wrap: balance }
.thought.changed { background: #fff0bf; box-shadow: 0 0 1.6rem #ffe08a }
.thought.hardened { background: #dfe3ef }
.hush { color: white; font-size: 1.3rem; font-style: italic; text-shadow: 0 1px 8px #3b2a50 }

.balance { width: 20rem; padding-block: 0.45rem 0.2rem; --side: var(--slate) }
.leans-change { --side: var(--gold-ink) }
.options { display: flex; justify-content: space-between; color: var(--faint-ink); font-size: 0.92rem }
.favorite { color: var(--side); font-weight: 700 }

.track {
  position: relative;
  height: 0.6rem;
  margin-block: 0.3rem 0.1rem;
  background:
    linear-gradient(90deg, var(--card-paper) 1px, transparent 0 calc(100% - 1px), var(--card-paper) 0) 0 / calc(100% / 12),
    linear-gradient(90deg, #c3c8d9 50%, #f3cf7a 0);
}

.track i {
  position: absolute;
  top: 50%;
  width: 1rem;
  aspect-ratio: 1;
  border-radius: 50%;
  background: var(--side);
  translate: -50% -50%;
  transition: left 0.35s, background 0.35s;
}

.speech {
  position: absolute;
  top: calc(24 * var(--unit));
  width: min(19rem, 27cqw);
  padding: 0.5rem 0.85rem 0.6rem;
  border-radius: 0.9rem;
  line-height: 1.25;
}

.speech b { display: block; font-size: 0.8rem; letter-spacing: 0.06em; text-transform: uppercase }
.wind { left: calc(50% - var(--seat) + 58 * var(--unit)); color: #1d4f59 }

.sun {
  top: calc(128 * var(--unit));
  right: calc(50% - var(--seat) + 48 * var(--unit));
  color: #6d3a0c;
}

/* Each speech has a tail that points at its speaker. */
.speech::before {
  content: "";
  position: absolute;
  width: 16px;
  height: 16px;
  border: inherit;
  border-width: 2px 0 0 2px;
  background: inherit;
}

.wind::before { top: 65%; left: -10px; rotate: -45deg }
.sun::before { top: -10px; right: 14px; transform: skewX(-30deg) rotate(45deg) }

.aim {
  position: absolute;
  top: 0;
  left: 50%;
  width: max-content;
  padding: 0.15rem 1rem 0.25rem;
  border-radius: 0 0 0.6rem 0.6rem;
  background: var(--ink);
  color: var(--paper);
  font-size: 0.9rem;
  translate: -50% 0;
}

.aim small { margin-left: 0.6rem; color: #f6d365; font-size: inherit }

@media (max-width: 56rem), (max-height: 32rem) {
  .speech { display: none }
  .mind { max-width: 92cqw; translate: -50% 0 }
  .thought, .hush { font-size: 0.95rem }
  .balance { width: 17rem; font-size: 0.85rem; line-height: 1.2 }
  .options, .aim, .balance small { font-size: 0.75rem }
  .aim { padding: 0 0.5rem }
}

@media (min-width: 40rem) and (max-height: 32rem) {
  .balance { max-width: 100% }
  .aim { max-width: 100%; line-height: 1.2; text-align: center }
  .aim small { display: inline-block }
}
