svg {
  display: block;
  width: 100%;
}

.cable { fill: none; stroke: var(--ink); stroke-width: 2.5; stroke-linejoin: round }
.outlines polyline { fill: none; stroke: var(--ink); stroke-width: 1.5; stroke-dasharray: 2 5; stroke-linecap: round }
.bracket { fill: none; stroke: #8a5a33; stroke-width: 5; stroke-linecap: round; stroke-linejoin: round }
.spare { cursor: pointer }
.winch { fill: none; stroke: #4a3523; stroke-width: 2.5; stroke-linecap: round }

/* These lines would be too fine to follow on a phone. */
@media (max-width: 50rem) {
  .cable { stroke-width: 4 }
  .outlines polyline { stroke-width: 3; stroke-dasharray: 2 8 }
}

@media (prefers-reduced-motion: no-preference) {
  .winch { transition: rotate 0.2s }
  .rolling { rotate: -7deg }
  .clamped { animation: swing 0.9s ease-in-out }
}

@keyframes swing {
  0% { rotate: -7deg }
  25% { rotate: 6deg }
  50% { rotate: -3.5deg }
  75% { rotate: 1.5deg }
}
