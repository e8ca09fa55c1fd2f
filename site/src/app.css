/* The picture is as wide as it can be without making the window scroll. */
.page {
  max-width: max(60rem, (100dvh - 12.5rem) * 1.733 + 23.5rem);
  margin: 0 auto;
  padding: 0 1.25rem 1rem;
}

header { display: flex; flex-wrap: wrap; align-items: center; gap: 0.5rem 1rem; padding: 0.75rem 0 }
h1 { margin: 0 auto 0 0; color: var(--primary-text); font-size: 1.45rem }

main {
  display: grid;
  grid-template: "title panel" auto "stage panel" 1fr / minmax(0, 1fr) 20rem;
  gap: 0.6rem 1rem;
  align-items: start;
}

.heading { display: flex; flex-wrap: wrap; grid-area: title; align-items: center }
h2 { margin: 0 auto 0 0; font-family: var(--font-heading); font-size: 1.35rem }
.heading p { width: 100%; margin: 0; color: var(--muted-foreground); font-size: 1rem }

/* The picture stays in sight while the controls scroll. */
.stage {
  container-type: inline-size;
  position: sticky;
  top: 0.5rem;
  grid-area: stage;
  overflow: hidden;
  border-radius: 1rem;
  background: var(--front-leaves);
  box-shadow: 0 4px 16px #0002;
}

.news { margin: 0; padding: 0.3rem 1rem 0.7rem; color: #fff; font-weight: 600; text-align: center }

.panel {
  display: grid;
  grid-area: panel;
  gap: 0.8rem;
  padding: 1rem;
  border: 1px solid var(--border);
  border-radius: 1rem;
  background: var(--card);
  counter-reset: step;
}

@media (max-width: 50rem) {
  .page { padding-inline: 0.5rem }
  main { display: flex; flex-direction: column; align-items: stretch }
  .news { min-height: 3.4em; padding: 0 0.5rem 0.3rem; font-size: 0.85rem }
}

/* On an upright phone, the controls scroll under the picture. */
@media (max-width: 50rem) and (orientation: portrait) {
  .stage { top: 0; z-index: 1 }

  /* This keeps a focused control clear of the picture and four lines of news. */
  :global(html) { scroll-padding-top: calc(100vw / 1.733 + 5.5rem) }
}

/* On a phone on its side, there's no room above the picture, so all the rest scrolls beside it. */
@media (orientation: landscape) and ((max-width: 50rem) or (max-height: 36rem)) {
  .page {
    display: grid;
    grid-template: "stage header" auto "stage title" auto "stage panel" 1fr / minmax(0, 1fr) min(20rem, 48vw);
    gap: 0.4rem 0.5rem;
    align-items: start;
    max-width: calc((100dvh - 4.5rem) * 1.733 + 21.5rem);
    padding: 0.5rem;
  }

  header { grid-area: header; gap: 0.25rem; padding: 0 }
  h1 { font-size: 1.1rem }
  main { display: contents }
  .news { min-height: 3.4em; padding: 0 0.5rem 0.3rem; font-size: 0.85rem }
}
