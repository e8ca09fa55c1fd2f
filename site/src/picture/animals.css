.animal { --belly: #fbeed5 }
.squirrel { --fur: #dd7433 }
.owl { --fur: #8466b8 }
.sloth { --fur: #8d7459 }
.frog { --fur: #52a844; --belly: #e2f3b8 }
.mouse { --fur: #b9b4bd }
.badger { --fur: #74747f; --belly: #c9c9d0 }

.fur { fill: var(--fur) }
.belly { fill: var(--belly) }
.eye { fill: #2b2118 }
.arms, .mouth, .scarf { fill: none; stroke-linecap: round }
.arms { stroke: color-mix(in srgb, var(--fur), black 15%); stroke-width: 4.5 }
.mouth { stroke: #2b2118; stroke-width: 1.2 }
.scarf { stroke: var(--own); stroke-width: 4 }

@media (prefers-reduced-motion: no-preference) {
  .happy { animation: hop 0.3s ease-out 10 alternate }
}

@keyframes hop { to { translate: 0 -9px } }
