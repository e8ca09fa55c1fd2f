svg {
  display: block;
  width: 100%;
}

.cable { fill: none; stroke: var(--ink); stroke-width: 2.5; stroke-linejoin: round }
