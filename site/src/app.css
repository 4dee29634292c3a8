.top {
  display: grid;
  grid-template-columns: 1fr auto 1fr;
  align-items: center;
  gap: 0 1rem;
  padding: .4rem 1.5rem;
  border-bottom: 1px solid var(--line);
}

h1 { display: flex; align-items: center; font-size: 1.2rem; white-space: pre }
h1 :global(svg) { margin-right: .5rem }
h1 span { color: var(--soft) }

.top :global([role=tablist]) { border: 0; box-shadow: none }
.top :global([role=tab]) { min-height: 2.6rem; font-size: .95rem }

.status-bar { display: flex; align-items: center; justify-content: end; gap: .15rem }

.clock { margin-right: .5rem; display: flex; align-items: center; justify-content: end; gap: .5rem; white-space: nowrap; color: var(--bright); font-variant-numeric: tabular-nums }
.clock p { white-space: nowrap }
.clock small { font-size: .72rem; letter-spacing: .09em; text-transform: uppercase; color: var(--soft) }

@media (max-width: 60rem) {
  .top { grid-template-columns: auto 1fr; padding: .5rem .9rem 0 }
  h1 { font-size: 1.05rem }
  .clock { flex-wrap: wrap-reverse; row-gap: 0 }
  h1 span { display: none }
  .top :global([role=tablist]) { grid-area: 2 / 1 / 3 / -1; justify-content: space-between }
}

/* A rehearsal's time needs all the room that the title and the buttons can spare. */
@media (max-width: 36rem) {
  .top { grid-template-columns: minmax(0, auto) 1fr; column-gap: .4rem }
  h1 { overflow-x: clip }
  h1 :global(svg) { margin-right: .3rem }
  .status-bar { gap: 0; margin-right: -.4rem }
  .clock { margin-right: .2rem }
  .clock small { letter-spacing: .03em }
}
