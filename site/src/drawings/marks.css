.outline { fill: none; stroke: var(--faint); stroke-width: 1.25; stroke-linejoin: round; vector-effect: non-scaling-stroke }

.target-mark * { fill: none; stroke: var(--ink); stroke-width: 1.25; vector-effect: non-scaling-stroke }
.target-mark .glow { fill: var(--ink); fill-opacity: .09; stroke: none }
.target-mark .dotted { stroke-dasharray: 2 4 }
