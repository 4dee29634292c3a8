.plan { margin: 0; padding: 0; list-style: none; outline: none }

.plan li, .axis { display: grid; grid-template-columns: 4.6rem 11.5rem minmax(0, 1fr) 4.75rem; gap: 0 .75rem }
.plan li { align-items: center; margin: 0; padding: .35rem 0; border-top: 1px solid var(--line) }

.axis { display: flex; justify-content: space-between; margin: 0 5.5rem .3rem 17.6rem; font-size: .72rem; color: var(--soft) }

.when { color: var(--bright); font-variant-numeric: tabular-nums }
.what strong { display: block; font: 1.05rem/1.2 var(--font-heading); color: var(--bright); overflow-wrap: anywhere }
small { display: block; font-size: .75rem; color: var(--soft) }
.unplanned .when, .unplanned strong { color: var(--soft) }

.advice { padding-top: .6rem; border-top: 1px solid var(--line); font-size: .82rem; color: var(--soft) }

.bar { position: relative; height: .6rem; margin: .35rem 0 .25rem; border-radius: 2px; background: var(--sky) }
.bar i { position: absolute; inset-block: 0; border-radius: 2px }
.span { background: var(--line) }
.stay { background: var(--bright) }
.bar .now { inset-block: -.2rem; width: 1px; background: var(--soft) }

@media (max-width: 36rem) {
  .plan li { grid-template-columns: 4.4rem minmax(0, 1fr) 4.5rem }
  .up { grid-area: 2 / 1 / 3 / -1 }
  .plan li > button { grid-area: 1 / 3 }
  .axis { margin-inline: 0 }
}
