.stage { position: relative; container-type: size; border-block: 2px solid var(--ink) }
canvas { position: absolute; inset: 0; width: 100%; height: 100% }
