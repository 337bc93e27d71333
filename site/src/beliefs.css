.beliefs {
  position: absolute;
  inset: auto 0.5rem 0.45rem;
  display: flex;
  flex-wrap: wrap;
  justify-content: center;
  gap: 0.2rem 0.6rem;
}

.belief {
  display: flex;
  align-items: center;
  gap: 0.6rem;
  padding: 0.15rem 0.9rem;
  border: 2px solid var(--ink);
  border-radius: 1rem;
  background: var(--card-paper);
  color: var(--faint-ink);
  font-size: 0.9rem;
  white-space: nowrap;
}

.held { color: var(--ink); font-weight: 700 }
.scale { display: flex; align-items: center; gap: 0.25rem }
i { width: 0.8rem; height: 0.8rem; border-radius: 50%; background: #e7dcc2; transition: background 0.8s }
.middle { width: 2px; height: 1.1rem; border-radius: 0; background: var(--ink) }
.habit { background: var(--slate) }
.change { background: var(--gold); box-shadow: 0 0 0.4rem var(--gold) }

@media (max-width: 56rem), (max-height: 32rem) {
  .beliefs { bottom: 0.2rem; gap: 0.1rem 0.4rem }
  .belief { padding-block: 0; border-width: 1px; font-size: 0.72rem; line-height: 1.3 }
  i { width: 0.6rem; height: 0.6rem }
  .middle { height: 0.8rem }
}
