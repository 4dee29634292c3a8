.guide {
  display: grid;
  grid-template: "charts directions" max-content "charts answers" auto "charts detours" auto "charts overview" minmax(9rem, 1fr) / minmax(0, 1fr) 22rem;
  gap: .6rem 2rem;
}

/* The directions keep their height, so that the buttons stay under her thumb from hop to hop. */
.directions { grid-area: directions; display: grid; gap: .6rem; align-content: start; min-height: 17rem; outline: none }
.directions h2 { font-size: 1.9rem; line-height: 1.15; text-wrap: wrap }
.hurry { display: flex; align-items: center; gap: .4rem; color: var(--bright) }
.warning { padding: .35rem .6rem; border: 1px solid var(--bright); border-radius: var(--radius); font-size: 1.15rem; font-weight: 600; line-height: 1.25; color: var(--bright) }
.detail { font-size: 1.05rem }

.charts { grid-area: charts; display: grid; gap: 1rem; align-content: start }
.aids { display: grid; gap: 1.5rem }
.pattern-buttons p { margin-bottom: .6rem; text-align: center; font-size: .8rem; color: var(--soft) }
.overview .instrument { position: absolute; top: .4rem; right: .4rem; background: var(--black); pointer-events: none }
.overview { grid-area: overview; position: relative; max-height: 22rem; overflow: hidden; border: 1px solid var(--line); border-radius: var(--radius) }

.stage { display: flex; justify-content: center; align-items: start; gap: .5rem }
.stage figure { --pin-size: 72px; width: 50% }
.stage figcaption { text-align: center; font: 1.2rem var(--font-heading); color: var(--bright) }
.stage figcaption small { display: block; font: .72rem var(--font-sans); letter-spacing: .09em; text-transform: uppercase; color: var(--soft) }
.instrument { display: inline-block; margin-bottom: .25rem; padding: .05rem .6rem; border: 1px solid var(--soft); border-radius: 1rem; font: 600 .85rem var(--font-sans); color: var(--bright) }

.answers { grid-area: answers; display: grid; grid-template-columns: 1fr 1fr; gap: .5rem; align-content: start }
.answers button { min-height: 3rem }
.answers .primary { grid-column: 1 / -1; min-height: 4rem; font-size: 1.25rem }
.detours { grid-area: detours; display: grid; grid-template-columns: 1fr 1fr; gap: .5rem }

.offer { justify-self: center; max-width: 100%; min-height: 3rem; padding-inline: 1.5rem; border: 1px solid var(--soft); font-size: 1.1rem; white-space: normal; color: var(--bright) }

.resting { display: grid; gap: 1.25rem; justify-items: center; max-width: 36rem; min-height: 70dvh; margin: 0 auto; align-content: center; text-align: center }
.prize { width: min(100%, 52dvh) }
.resting h2 { font-size: 2rem }
.resting :global(.next-up) { justify-content: center }

/* Beside the drawings, the map takes the height that the window has left. */
@media (width > 60rem) {
  .guide { height: calc(100dvh - 5.5rem); margin-bottom: -2.25rem }
  .charts { align-self: start; padding-bottom: 1rem }
  .directions:has(.warning) { min-height: 22.75rem }

  /* A headline that names an instrument is longer. */
  .guide:has(.instrument) h2 { font-size: 1.5rem }
}

/* On a phone the two views sit corner to corner, so that both fit above the buttons. */
@media (max-width: 60rem) {
  .guide { display: flex; flex-direction: column; gap: .75rem }
  .charts { display: contents }
  .news, .charts .offer { order: -1 }
  .answers, .detours { order: 1 }
  .aids, .overview { order: 2 }
  .answers { position: sticky; bottom: 0; z-index: 1; grid-template-columns: 1fr 1.5fr 1fr; padding-block: .5rem; background: var(--black) }
  .answers .primary { grid-area: 1 / 2; min-height: 3.75rem }
  .overview { align-self: center; width: min(100%, 26rem); max-height: none; aspect-ratio: 1 }
}

@media (max-width: 36rem) {
  .directions { min-height: 9.5rem; gap: .3rem }
  .directions h2 { font-size: 1.4rem }
  .warning { font-size: 1rem }
  .detail { font-size: .92rem; line-height: 1.35 }

  .stage { display: block }
  .stage figure { position: relative; width: 62% }
  .stage .to { margin: -14% 0 0 38% }
  .stage .to:only-child { width: 84%; margin: 0 auto }
  .stage figure:not(:only-child) figcaption { position: absolute; width: 58%; font-size: 1rem; line-height: 1.2 }
  .stage .from figcaption { top: 12%; left: 100%; text-align: left }
  .stage .to:not(:only-child) figcaption { right: 100%; bottom: 10%; text-align: right }

  .answers button { padding-inline: .25rem }
}
