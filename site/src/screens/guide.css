.guide {
  display: grid;
  grid-template: "stage directions" auto "stage answers" 1fr / minmax(0, 1fr) 22rem;
  gap: 1.25rem 2rem;
}

/* The directions keep their height, so that the buttons stay under her thumb from hop to hop. */
.directions { grid-area: directions; display: grid; gap: .6rem; align-content: start; min-height: 19rem }
.directions h2 { font-size: 1.9rem; line-height: 1.15 }
.detail { font-size: 1.05rem }

.stage { grid-area: stage; display: flex; justify-content: center; align-items: start; gap: .5rem }
.stage figure { width: 50%; margin: 0 }
.stage figcaption { text-align: center; font: 1.2rem var(--font-heading); color: var(--bright) }
.stage figcaption small { display: block; font: .72rem var(--font-sans); letter-spacing: .09em; text-transform: uppercase; color: var(--soft) }

.answers { grid-area: answers; display: grid; grid-template-columns: 1fr 1fr; gap: .5rem; align-content: start }
.answers button { min-height: 3rem }
.answers .primary { grid-column: 1 / -1; min-height: 4rem; font-size: 1.25rem }
.answers .ghost { min-height: 2.25rem }
