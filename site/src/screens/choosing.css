.choosing { display: grid; grid-template-columns: 24rem minmax(0, 1fr); gap: 2rem 3rem; align-items: start }
.side { display: grid; gap: 2rem }

section { display: grid; grid-template-columns: minmax(0, 1fr); gap: .8rem }
h2 { padding-bottom: .4rem; border-bottom: 1px solid var(--line); font-size: 1.4rem }
.toggle { width: 4.5rem }
.side :global(.multi-select input) { flex-basis: 100% }

@media (max-width: 64rem) {
  .choosing { grid-template-columns: minmax(0, 1fr) }
}
