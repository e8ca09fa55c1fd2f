.rope { fill: none; stroke: var(--ink); stroke-width: 1.3 }
.wicker { fill: #e8b86a; stroke: #7d5220; stroke-width: 1.3 }
.weave { fill: none; stroke: #b9853a; stroke-width: 1.2 }
.tag { fill: var(--own) }
.tag-rim { fill: none; stroke: #fff; stroke-width: 1.6 }
.pulley { fill: #d7dade; stroke: #3d3d45; stroke-width: 2.5 }
.sack { fill: #d8caa8; stroke: #75643e; stroke-width: 1.3; stroke-linejoin: round }
.ballast { fill: #ecdfbc; stroke: #5e4f2e; stroke-width: 2.2 }
.stencil { fill: #5e4f2e; font-size: 10px; font-weight: 700; text-anchor: middle }
.faint { fill: #fff4; stroke: var(--ink); stroke-width: 1.2; stroke-dasharray: 3 2.5 }
.crosshair { fill: none; stroke: var(--own); stroke-width: 3.2; stroke-linecap: round }
.crosshair-rim { fill: none; stroke: #fff; stroke-width: 5; stroke-linecap: round }
.numeral { fill: #4a2c0c; font-size: 12px; font-weight: 700; text-anchor: middle }
