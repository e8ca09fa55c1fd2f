nav { display: flex; flex-wrap: wrap; gap: 0.25rem }

nav a {
  display: grid;
  place-content: center;
  justify-items: center;
  min-width: 2.5rem;
  height: 2.5rem;
  border: 1px solid var(--border);
  border-radius: 0.7rem;
  background: var(--card);
  color: inherit;
  font-weight: 700;
  line-height: 1.2;
  text-decoration: none;
}

.acorns { --acorn-width: 0.55rem; display: flex; gap: 1px }
nav .market { padding: 0 0.6rem }
nav a:hover { border-color: var(--primary) }
nav a[aria-current] { border-color: var(--primary); background: var(--primary); color: var(--primary-foreground) }

@media (max-width: 50rem) or ((orientation: landscape) and (max-height: 36rem)) {
  nav { display: grid; grid-template-columns: repeat(8, 1fr); order: 1; width: 100%; gap: 0.15rem }
  nav a { min-width: 0; height: 2.25rem; border-radius: 0.5rem }
  nav .market { grid-column: span 2; padding: 0; font-size: 0.8rem }
  .acorns { --acorn-width: 0.42rem; gap: 0 }
}
