section { --acorn-width: 1.2rem; padding: 0.8rem; border-radius: 0.8rem; background: #f0ad3e2b }
h3 { margin: 0; font-family: var(--font-heading); font-size: 1.3rem }
ul { display: grid; gap: 0.3rem; margin: 0.5rem 0 0.7rem; padding: 0 }
li { display: flex; align-items: center; gap: 0.5rem; margin: 0; font-weight: 600 }
.missed { color: var(--muted-foreground); font-weight: 400 }
.button { width: 100%; min-height: 2.75rem; font-size: 1.1rem; font-weight: 700 }

@media (prefers-reduced-motion: no-preference) {
  section { animation: appear 0.35s ease-out }
}

@keyframes appear { from { opacity: 0; scale: 0.94 } }
