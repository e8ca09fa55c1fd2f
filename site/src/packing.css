.packer { display: grid; gap: 0.3rem }
.caption { margin: 0; color: var(--muted-foreground); font-size: 0.75rem }
.caption b { color: var(--foreground); font-size: 0.85rem }

.items {
  display: grid;
  grid-template: repeat(var(--item-lines), 2.3rem) / repeat(var(--columns), minmax(0, 1fr));
  align-content: center;
  gap: 0.2rem;
  margin: 0;
  padding: 0.2rem;
}

.shelf { border-bottom: 4px solid var(--planks); border-radius: 0.7rem 0.7rem 0 0; background: #c98d4e24 }
.items :global(li) { gap: 0; margin: 0; padding: 0; border: 0; border-radius: 0.5rem }
.items :global(li:not(.lifted)) { position: relative }
.items :global(.lifted) { outline: 3px solid var(--primary) }
.locked .items :global(li) { opacity: 0.5 }
@media (forced-colors: active) { .locked .items :global(li) { opacity: 1 } }

/* The whole of an item is its handle. */
.items :global(li > button) { position: absolute; inset: 0; width: auto; height: auto; margin: 0; background: none }
.items :global(li > button svg) { display: none }

.parcel {
  container-type: inline-size;
  display: flex;
  flex: 1;
  align-items: center;
  gap: 0.1rem;
  height: 2.3rem;
  overflow: hidden;
  padding: 0 0.1rem;
  border: 1.5px solid color-mix(in srgb, var(--own), white var(--glow));
  border-radius: 0.5rem;
  font-size: 0.75rem;
  line-height: 1.15;
}

.of-nobody { --own: #8d7c55 }
.parcel svg { flex: none; width: 1.2rem }
@container (max-width: 5.1rem) { .parcel svg { display: none } }
small { color: var(--muted-foreground); font-size: 0.7rem; white-space: nowrap }

/* While an item is in hand, a click on a row is for its list, and mustn't choose its basket. */
.packer:has(.items :global([aria-pressed="true"])) :global(.choice) { pointer-events: none }
