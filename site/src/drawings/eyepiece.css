.eyepiece { display: block; width: 100%; border-radius: 50% }

.field { fill: var(--sky) }
.neighbor { fill: var(--wash); fill-opacity: .75; stroke: var(--faint); stroke-width: 5; stroke-dasharray: 18 22 }
.outlined { stroke: var(--ink); stroke-width: 9 }
.shared { fill: none; stroke: var(--bright); stroke-width: 7 }
.pointer { fill: none; stroke: var(--ink); stroke-width: 10; stroke-linecap: round; stroke-linejoin: round }

/* The bezel is a thick ring, which hides whatever spills over the rim. */
.bezel { fill: none; stroke: var(--black); stroke-width: 700 }
.rim { fill: none; stroke: var(--faint); stroke-width: 8 }

.eyepiece .hour { font-size: 72px; fill: var(--faint) }
.eyepiece .hour.lit { font-size: 112px; font-weight: 700; fill: var(--bright) }
.cardinal { font-size: 62px }
.cardinal line { stroke: var(--soft); stroke-width: 7 }

@media (max-width: 60rem) {
  .eyepiece .hour { font-size: 92px; fill: var(--ink) }
}

@media (max-width: 36rem) {
  /* The field gives up a little room to the numerals. */
  .face { transform: scale(.94) }
  .eyepiece .hour { font-size: 160px; transform: scale(1.025) }
  .eyepiece .hour.lit { font-size: 190px }
  .cardinal { font-size: 100px }
  .eyepiece .star, .eyepiece .star.corner { stroke: var(--ink); stroke-width: 14 }
  .pointer { stroke-width: 16 }
  .shared { stroke-width: 12 }
}
