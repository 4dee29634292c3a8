.tonight {
  display: grid;
  grid-template: "heavens intro" auto "heavens listing" 1fr / minmax(0, 1fr) minmax(0, 38rem);
  gap: 1.25rem 2rem;
}

.intro { grid-area: intro; display: grid; grid-template-columns: minmax(0, 1fr); gap: .6rem; justify-items: start }
.intro h2 { font-size: 2.1rem; line-height: 1.1 }
.preview { max-width: 100%; margin-block: .25rem; overflow-x: auto }
.preview :global(ol) { flex-wrap: nowrap; justify-content: start; padding-inline: .4rem }
.caveats { font-size: .82rem; color: var(--soft) }
.caveats button { font: inherit; text-decoration: underline }
.listing { grid-area: listing }

.heavens { grid-area: heavens; display: grid; gap: .4rem; align-content: start; justify-self: center; width: min(100%, max(26rem, 100dvh - 12rem)) }
.heavens .row { justify-content: center }
.marking :global(svg.sky-map) { cursor: crosshair }

@media (max-width: 64rem) {
  .tonight { grid-template: "intro" "heavens" "listing" / minmax(0, 1fr) }
}

@media (max-width: 36rem) {
  .intro h2 { font-size: 1.6rem }
  .heavens { --pin-size: 64px }
}
