.stage { position: relative; container-type: size; border-block: 2px solid var(--ink) }
canvas { position: absolute; inset: 0; width: 100%; height: 100% }

/* These follow picture/frame.stet, so that words can be placed in the picture's own units. */
.overlay {
  --unit: min(100cqw / 560, 100cqh / 420);
  --seat: min(50cqw - 88 * var(--unit), 500 * var(--unit));
  position: absolute;
  inset: 0;
}

.stirrable { cursor: pointer }

@media (max-width: 56rem) and (min-height: 36rem) {
  .stage { position: sticky; top: -4.5rem; z-index: 1 }
}

@media (min-width: 40rem) and (max-height: 32rem) {
  .stage { grid-area: 2 / 2; border-block: 0; border-inline: 2px solid var(--ink) }
}
