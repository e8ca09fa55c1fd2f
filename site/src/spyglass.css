.spyglass { padding-top: 0.7rem; border-top: 1px solid var(--border) }
label { font-weight: 600 }
.forecast { min-height: 2.9em; margin: 0.25rem 0 0; color: var(--muted-foreground); font-size: 0.8rem }
