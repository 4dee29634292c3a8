.chain-map { display: block; width: 100%; height: 100% }

.view { fill: var(--ink); fill-opacity: .055; stroke: var(--line); vector-effect: non-scaling-stroke }
.view.sought, [aria-current] .view { stroke: var(--ink); stroke-width: 1.5 }
.corner { fill: var(--bright) }

.patterns { display: flex; flex-wrap: wrap; justify-content: center; row-gap: .75rem; margin: 0; padding: 0; list-style: none }
.patterns li { flex: 0 0 5.25rem; margin: 0; text-align: center; font-size: .75rem; line-height: 1.25; color: var(--soft) }
.patterns li.passed { opacity: .6 }
.patterns li[aria-current] { color: var(--bright) }

.patterns button { display: block; width: 100%; padding: 0; border-radius: var(--radius); font: inherit; color: inherit; text-align: inherit }
.patterns button .view { stroke: var(--faint) }
.patterns [aria-current] button .view { stroke: var(--ink) }
.patterns button:enabled:hover .view { fill-opacity: .18 }

/* Each circle laps over the next, as the views do, but doesn't take its neighbor's presses. */
.patterns svg { display: block; pointer-events: none; width: 112%; max-width: none; margin: 0 -6% .3rem }
.patterns span { display: block; padding: 0 .25rem }
.patterns b { display: block; font-size: .62rem; letter-spacing: .06em; text-transform: uppercase }

/* A line parts the finder's views from the eyepiece's. */
.patterns li.change { box-sizing: content-box; margin-left: .7rem; padding-left: .7rem; border-left: 1px dashed var(--ink) }
.change b { color: var(--bright) }
