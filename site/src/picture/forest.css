.sky-top { stop-color: var(--sky-top) }
.sky-bottom { stop-color: var(--sky-bottom) }
.sun { fill: var(--sun) }
.far { fill: var(--far) }
.near { fill: var(--near) }
.back-leaves { fill: var(--back-leaves) }
.front-leaves { fill: var(--front-leaves) }
.bark { fill: var(--bark) }
.bough { fill: none; stroke: var(--bark); stroke-width: 7; stroke-linecap: round }
.grain { fill: none; stroke: #0002; stroke-width: 1.5; stroke-linecap: round }
.wall { fill: var(--wall) }
.roof { fill: #b5533c; stroke: #b5533c; stroke-width: 6; stroke-linejoin: round }
.window { fill: var(--window); stroke: #7a5030; stroke-width: 2.5 }
