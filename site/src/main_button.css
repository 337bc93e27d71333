#go-on { min-width: 12.5rem; margin-left: auto; font-size: 1.05rem }

@media (max-width: 56rem), (max-height: 32rem) {
  #go-on { flex: 1; min-width: 0; max-width: 16rem; padding-inline: 0.3rem; font-size: 0.9rem }
}

@media (min-width: 40rem) and (max-height: 32rem) {
  #go-on { flex: 0 0 10.5rem }
}
