.signpost { display: flex; flex: none; align-items: center; gap: 0.2rem }
input { width: 5.4rem; padding-inline: 0.45rem; background: var(--card-paper) }
button { padding-inline: 0.6rem }

/* This hangs below the header, so that nothing moves when it comes or goes. */
#refusal { position: absolute; top: calc(100% + 0.3rem); right: var(--margin); z-index: 3 }

#refusal p {
  padding: 0.3rem 0.7rem;
  border: 2px solid #84291a;
  border-radius: 0.5rem;
  background: #f8dfd6;
  color: #84291a;
  font-weight: 700;
}

@media (max-width: 56rem), (max-height: 32rem) {
  input { width: 4.9rem; font-size: 16px }
}

/* The dials are under the field here, so this goes over the picture's sky. */
@media (min-width: 40rem) and (max-height: 32rem) {
  #refusal { right: 38%; font-size: 0.9rem }
}
