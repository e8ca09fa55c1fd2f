.packer { display: grid; gap: 0.3rem }
.caption { margin: 0; color: var(--muted-foreground); font-size: 0.75rem }
.caption b { color: var(--foreground); font-size: 0.85rem }

.items {
  display: grid;
  grid-template: repeat(var(--rows), 2.3rem) / repeat(var(--columns), minmax(0, 1fr));
  align-content: center;
  gap: 0.2rem;
  margin: 0;
  padding: 0.2rem;
}

.shelf { border-bottom: 4px solid var(--planks); border-radius: 0.7rem 0.7rem 0 0; background: #c98d4e24 }
.items :global(li) { gap: 0; margin: 0; padding: 0; border: 0; border-radius: 0.5rem }
.items :global(li:not(.lifted)) { position: relative }
.items :global(.lifted) { outline: 3px solid var(--primary) }
.locked .items :global(li) { opacity: 0.5 }
@media (forced-colors: active) { .locked .items :global(li) { opacity: 1 } }

/* The whole of an item is its handle. */
.items :global(li > button) { position: absolute; inset: 0; width: auto; height: auto; margin: 0; background: none }
.items :global(li > button svg) { display: none }

.parcel {
  container-type: inline-size;
  display: flex;
  flex: 1;
  align-items: center;
  gap: 0.1rem;
  height: 2.3rem;
  overflow: hidden;
  padding: 0 0.1rem;
  border: 1.5px solid color-mix(in srgb, var(--own), white var(--glow));
  border-radius: 0.5rem;
  font-size: 0.75rem;
  line-height: 1.15;
}

.of-nobody { --own: #8d7c55 }
.parcel svg { flex: none; width: 1.2rem }
@container (max-width: 5.1rem) { .parcel svg { display: none } }
small { color: var(--muted-foreground); font-size: 0.7rem; white-space: nowrap }

/* A basket's list lies under its button too, so that an item can be dropped on either. */
.berth {
  --dispatch-indent: 6rem;
  display: grid;
  /* Even a waiting basket has room for its cargo's lines, so that Push stays put when it goes. */
  min-height: calc(var(--lines) * 1.25rem + 0.2rem + var(--dispatch-height));
  border-radius: 0.7rem;
  background: #c98d4e14;
}

.berth > *, .berth > .items { grid-area: 1 / 1 }
.berth .items, .cargo { padding-left: 6rem }
.packer:has(.items :global([aria-pressed="true"])) .choice { pointer-events: none }

.choice {
  z-index: 0;
  order: 1;
  gap: 0.25rem;
  width: 5.8rem;
  height: auto;
  padding: 0.1rem 0.25rem;
  font-size: 0.8rem;
  line-height: 1.15rem;
  text-align: start;
}

.choice svg { flex: none; width: 1.7rem; height: 2.3rem }
.choice[aria-pressed="true"] {
  background: color-mix(in srgb, var(--primary) 16%, var(--card));
  box-shadow: inset 0 0 0 2px var(--primary);
}

.choice:disabled { background: none; opacity: 1 }
.weight { display: block; color: var(--muted-foreground); font-variant-numeric: tabular-nums }

.cargo {
  display: grid;
  align-content: center;
  gap: 0.1rem;
  min-height: calc(var(--rows) * 2.5rem + 0.2rem);
  padding-right: 0.3rem;
  padding-block: 0.2rem var(--dispatch-height);
  pointer-events: none;
  font-size: 0.8rem;
  line-height: 1.15rem;
}
