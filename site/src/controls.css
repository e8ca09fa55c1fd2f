section { counter-increment: step }

h3 {
  display: flex;
  align-items: center;
  gap: 0.5rem;
  margin: 0 0 0.4rem;
  font-size: 0.95rem;
}

h3::before {
  content: counter(step);
  width: 1.35rem;
  border-radius: 50%;
  background: var(--primary);
  color: var(--primary-foreground);
  font-size: 0.8rem;
  line-height: 1.35rem;
  text-align: center;
}

h3 label { font: inherit }
h3 b { margin-left: auto; color: var(--primary-text); font-variant-numeric: tabular-nums }
input[type="range"] { display: block; width: 100%; margin: 0 }

.ends {
  display: flex;
  justify-content: space-between;
  margin: 0;
  color: var(--muted-foreground);
  font-size: 0.75rem;
}

.baskets { --dispatch-height: 1.75rem; display: grid; gap: 0.3rem }
.berth { --dispatch-indent: 3.2rem; display: grid }

.choice {
  display: flex;
  grid-area: 1 / 1;
  gap: 0.5rem;
  height: auto;
  padding: 0.15rem 0.6rem 0.15rem 0.35rem;
  text-align: start;
}

.choice svg { flex: none; width: 2.3rem; height: 2.3rem }
.choice[aria-pressed="true"] {
  background: color-mix(in srgb, var(--primary) 16%, var(--card));
  box-shadow: inset 0 0 0 2px var(--primary);
}

/* A basket that has gone still has news to read, so it isn't faded. */
.choice:disabled { background: none; opacity: 1 }

.contents { display: grid; flex: 1; gap: 0.15rem }
.order { display: flex; align-items: center; justify-content: space-between; gap: 0.4rem }
.weight { color: var(--muted-foreground); font-variant-numeric: tabular-nums }

/* A waiting basket keeps room for how it will be sent, so that Push stays put when it goes. */
.contents, .weight { margin-block: calc(var(--dispatch-height) / 2) }
.choice:disabled :is(.contents, .weight) { margin-block: 0 var(--dispatch-height) }

.standing {
  padding: 0 0.45rem;
  border-radius: 1rem;
  background: #fbe0c3;
  color: #7c3a05;
  font-size: 0.75rem;
  line-height: 1.15rem;
}

.standing.good { background: #cfeec4; color: #17561f }
.send { width: 100%; min-height: 2.75rem; margin-top: 0.5rem; font-size: 1.1rem; font-weight: 700 }
[aria-disabled="true"] { opacity: 0.5 }
.retries { display: grid; grid-template-columns: 1fr 1fr; gap: 0.4rem }

/* Rows of both kinds use a contrast theme's own colors, and a thick edge shows the chosen one. */
@media (forced-colors: active) {
  .baskets :global(.choice[aria-pressed="true"]) {
    forced-color-adjust: none;
    border-color: Highlight;
    background: ButtonFace;
    color: ButtonText;
    box-shadow: inset 0 0 0 2px Highlight;
  }

  .baskets :global(.choice:disabled) { color: CanvasText }
  .baskets :global(.choice span) { color: inherit }
}
