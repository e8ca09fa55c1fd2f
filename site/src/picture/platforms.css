.planks { fill: var(--planks); stroke: #6b4528; stroke-width: 1.5 }
.brace { fill: none; stroke: var(--bark); stroke-width: 5; stroke-linejoin: round }
.board { fill: #fffdf6; stroke: var(--own); stroke-width: 1.5 }
.cord { stroke: var(--own); stroke-width: 1.5 }
.nameplate { fill: var(--own) }
.name { fill: #fff; font-size: 14px; font-weight: 700; text-anchor: middle }

/* In a picture this narrow, a nameplate would be under 11 pixels high. */
@container (max-width: 36rem) {
  .nameplate, .name { transform-origin: 0 11px; scale: 1.7 }
  .name { font-size: 16px; translate: 0 1px }
  .wishes { translate: 0 14px }
}

.ring {
  fill: #fff;
  fill-opacity: 0.3;
  stroke: color-mix(in srgb, var(--own), white var(--glow));
  stroke-width: 2.5;
  stroke-dasharray: 5 5;
  transition: fill 0.2s, fill-opacity 0.2s;
}

.ring.promised { fill-opacity: 0.6; stroke-width: 4; stroke-dasharray: none }
.ring.filled { fill: #ffe680; fill-opacity: 0.75; stroke-dasharray: none }
