/* A row's parts lie over one another. Its words begin at the indent, past the basket's picture. */
.berth { --dispatch-height: 1.75rem; display: grid }
.berth > *, .berth > :global(ul) { grid-area: 1 / 1 }

.choice { height: auto; text-align: start }
.choice svg { flex: none; height: 2.3rem }
.choice[aria-pressed="true"] {
  background: color-mix(in srgb, var(--primary) 16%, var(--card));
  box-shadow: inset 0 0 0 2px var(--primary);
}

/* A basket that has gone still has news to read, so it isn't faded. */
.choice:disabled { background: none; opacity: 1 }

.weight { color: var(--muted-foreground); font-variant-numeric: tabular-nums }
.order { display: flex; align-items: center; justify-content: space-between; gap: 0.4rem }

.standing {
  padding: 0 0.45rem;
  border-radius: 1rem;
  background: #fbe0c3;
  color: #7c3a05;
  font-size: 0.75rem;
  line-height: 1.15rem;
}

.standing.good { background: #cfeec4; color: #17561f }

/* A basket that comes packed has a button as wide as its row. */
.named { --indent: 3.2rem }
.named .choice { display: flex; gap: 0.5rem; padding: 0.15rem 0.6rem 0.15rem 0.35rem }
.named .choice svg { width: 2.3rem }
.contents { display: grid; flex: 1; gap: 0.15rem }

/* A waiting basket keeps room for how it will be sent, so that Push stays put when it goes. */
.named :is(.contents, .weight) { margin-block: calc(var(--dispatch-height) / 2) }
.named .choice:disabled :is(.contents, .weight) { margin-block: 0 var(--dispatch-height) }

/* A basket that the player packs has a narrow button, and then its items or its cargo. */
.numbered {
  --indent: 6rem;
  /* Even a waiting basket has room for its cargo's lines, so that Push stays put when it goes. */
  min-height: calc(var(--cargo-lines) * 1.25rem + 0.2rem + var(--dispatch-height));
  border-radius: 0.7rem;
  background: #c98d4e14;
}

.numbered .choice {
  z-index: 0;
  order: 1;
  gap: 0.25rem;
  width: 5.8rem;
  padding: 0.1rem 0.25rem;
  font-size: 0.8rem;
  line-height: 1.15rem;
}

.numbered .choice svg { width: 1.7rem }
.numbered .weight { display: block }

/* The list of items lies under the button too, so that an item can be dropped on either. */
.berth.numbered > :global(ul) { padding-left: var(--indent) }

.cargo {
  display: grid;
  align-content: center;
  gap: 0.1rem;
  min-height: calc(var(--item-lines) * 2.5rem + 0.2rem);
  padding: 0.2rem 0.3rem var(--dispatch-height) var(--indent);
  pointer-events: none;
  font-size: 0.8rem;
  line-height: 1.15rem;
}

/* This lies over the room that its row keeps for it, and lets a dropped item through to the row. */
.dispatch {
  position: relative;
  display: flex;
  align-items: center;
  align-self: end;
  justify-content: space-between;
  height: var(--dispatch-height);
  padding-left: var(--indent);
  pointer-events: none;
}

.sent-with { color: var(--primary-text); font-size: 0.8rem; line-height: 0.875rem }

.bring-back {
  flex: none;
  width: 2.5rem;
  height: var(--dispatch-height);
  min-height: 0;
  padding: 0;
  box-shadow: inset 0 0 0 1px var(--muted-foreground);
  pointer-events: auto;
}

/* A row uses a contrast theme's own colors, and a thick edge shows the chosen one. */
@media (forced-colors: active) {
  .choice[aria-pressed="true"] {
    forced-color-adjust: none;
    border-color: Highlight;
    background: ButtonFace;
    color: ButtonText;
    box-shadow: inset 0 0 0 2px Highlight;
  }

  .choice:disabled { color: CanvasText }
  .berth .choice span { color: inherit }
}
