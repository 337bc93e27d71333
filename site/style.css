@import "stet/look";

@palette { color: #a8481f; gray: warm }

:root {
  color-scheme: light;
  --font-sans: "Iowan Old Style", "Palatino Linotype", Palatino, Georgia, "Liberation Serif", serif;
  --font-heading: var(--font-sans);
  --font-size: 17px;
  --paper: #f8f1e0;
  --card-paper: #fffcf3;
  --ink: #33291f;
  --faint-ink: #6b5d4b;
  --rule: #ddcfb0;
  --gold: #d99a1e;
  --gold-ink: #85590a;
  --slate: #55607f;
}

body { background: var(--paper); color: var(--ink) }
h1, h2, h3, p { margin: 0 }

.gust { --tone: #26717f }
.shade { --tone: #5a5c94 }
.warmth { --tone: #ad5612 }

/* The picture takes whatever height the rest leaves. */
main {
  display: grid;
  grid-template: auto minmax(20rem, 1fr) auto auto / minmax(0, 1fr);
  min-height: 100dvh;
  max-width: none;
  padding: 0;
  --margin: max(1.25rem, 50vw - 40rem);
}

main > header, main > footer {
  display: flex;
  align-items: center;
  gap: 0.5rem;
  padding: 0.5rem var(--margin);
}

main > header { position: relative }

/* The toolbar has the road's number, which is always in sight. */
main > footer { position: sticky; bottom: 0; z-index: 2; border-top: 1px solid var(--rule); background: var(--paper) }

h1 { font-size: 1.35rem; font-style: italic; white-space: nowrap }

.desk {
  display: grid;
  grid-template-columns: minmax(0, 1fr) minmax(0, 2.7fr);
  gap: 1.25rem;
  min-height: 14.6rem;
  padding: 0.8rem var(--margin);
}

/* Whatever is scrolled to has to clear the toolbar, which lies over the page. */
.desk * { scroll-margin-bottom: 6.5rem }

dialog { width: min(42rem, 100% - 1.5rem); max-width: none; background: var(--card-paper); color: var(--ink) }

/* On a narrow screen the page scrolls, while the traveler and the main button stay in sight. */
@media (max-width: 56rem) {
  main { --picture: min(21.5rem, 92vw); grid-template-rows: auto var(--picture) 1fr auto; --margin: 0.75rem }
  main > header, main > footer { flex-wrap: wrap; gap: 0.2rem; padding-block: 0.3rem }
  h1 { flex: 1; font-size: 1.15rem; line-height: 1; white-space: normal }
  .desk { grid-template-columns: minmax(0, 1fr); align-content: start; gap: 0.7rem }

  /* Here it has to clear the picture too. */
  @media (min-height: 36rem) { .desk * { scroll-margin-top: calc(var(--picture) - 4rem) } }
}

/* On a phone that's on its side, the story, the picture and the dials stand side by side. The page
   doesn't scroll, though a panel can. */
@media (min-width: 40rem) and (max-height: 32rem) {
  main {
    grid-template: auto minmax(0, 1fr) auto / minmax(0, 1.9fr) minmax(0, 3.4fr) minmax(0, 3fr);
    height: 100dvh;
    --margin: 0.5rem;
  }

  main > header, main > footer { grid-column: 1 / -1; flex-wrap: nowrap; gap: 0.2rem; padding-block: 0.15rem }
  main > header { border-bottom: 1px solid var(--rule) }
  h1 { position: absolute; clip-path: inset(50%) }
  .desk { display: contents }
  .desk > * { grid-area: 2 / 3; margin: 0.25rem; overflow-y: auto }
  .desk > :first-child { grid-area: 2 / 1; margin: 0; padding: 0.4rem 0.5rem }
  .desk * { scroll-margin-bottom: 0.25rem }
}
