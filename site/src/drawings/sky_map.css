.sky-map { display: block; width: 100%; border-radius: 50%; user-select: none }

.night { fill: color-mix(in srgb, var(--sky), var(--wash)) }
.grid { fill: none; stroke: var(--line); stroke-width: 2.5; stroke-dasharray: 4 14 }
.ground { fill: var(--black); fill-rule: evenodd; stroke: var(--faint); stroke-width: 3; stroke-linejoin: round }

/* This thick ring hides a cloud that spills over the edge. */
.surround { fill: none; stroke: var(--black); stroke-width: 696 }

.stars { fill: none; stroke: var(--ink); stroke-linecap: round }
.magnitude-0 { stroke-width: 26; stroke: var(--bright) }
.magnitude-1 { stroke-width: 21; stroke: var(--bright) }
.magnitude-2 { stroke-width: 16 }
.magnitude-3 { stroke-width: 11.5 }
.magnitude-4 { stroke-width: 7.5; stroke: var(--soft) }
.magnitude-5 { stroke-width: 5.5; stroke: var(--faint) }
.magnitude-6 { stroke-width: 4; stroke: var(--faint) }

.compass { font-size: calc(1.15 * var(--pin-size, 44px)) }
.sky-map .compass.minor { font-size: calc(.85 * var(--pin-size, 44px)); fill: var(--faint) }

.pin circle { fill: none; stroke: var(--ink); stroke-width: 4 }
.sky-map .pin text { font-size: var(--pin-size, 44px); text-anchor: start; fill: var(--ink); stroke: var(--sky); stroke-width: 14; stroke-linejoin: round; paint-order: stroke }
.sky-map .pin.leftward text { text-anchor: end }
.pin.lit circle { stroke: var(--bright); stroke-width: 8 }
.sky-map .pin.lit text { font-weight: 600; fill: var(--bright) }
