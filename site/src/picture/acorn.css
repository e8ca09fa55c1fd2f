svg { flex: none; width: var(--acorn-width); fill: currentColor; opacity: 0.2 }
.earned { opacity: 1 }
.earned .nut { fill: #f0ad3e }
.earned .cup { fill: #a5672a }
