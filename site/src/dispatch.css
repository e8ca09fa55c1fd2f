/* This lies over the room that its row keeps for it, and lets a dropped item through to the row. */
.dispatch {
  position: relative;
  display: flex;
  grid-area: 1 / 1;
  align-items: center;
  align-self: end;
  justify-content: space-between;
  height: var(--dispatch-height);
  padding-left: var(--dispatch-indent);
  pointer-events: none;
}

.sent-with { color: var(--primary-text); font-size: 0.8rem; line-height: 0.875rem }

.bring-back {
  flex: none;
  width: 2.5rem;
  height: var(--dispatch-height);
  min-height: 0;
  padding: 0;
  box-shadow: inset 0 0 0 1px var(--muted-foreground);
  pointer-events: auto;
}
