/* A finger can still scroll the page up and down, and zoom in on the picture. */
.sling { position: relative; touch-action: pan-y pinch-zoom; user-select: none }
.pinched { touch-action: manipulation }
.ready { cursor: grab }
.ready:active { cursor: grabbing }

.band { position: absolute; inset: 0; width: 100%; pointer-events: none }
line { stroke: #b5533c; stroke-width: 5; stroke-linecap: round }
circle { fill: #b5533c; stroke: #fff; stroke-width: 2.5 }
text { fill: #fff; font-size: 20px; font-weight: 700; text-anchor: middle }
