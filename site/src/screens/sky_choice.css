.sky-choice { display: grid; gap: .8rem }
.sky-choice > h2 { padding-bottom: .4rem; border-bottom: 1px solid var(--line); font-size: 1.4rem }

.pasting[open] { display: grid; grid-template-columns: minmax(0, 1fr); gap: .8rem; width: min(44rem, 100vw - 1.5rem); max-width: none; border: 1px solid var(--faint) }
.pasting > :is(.news, footer) { margin-top: 0 }
.pasting h2 { font-size: 1.4rem }
textarea { field-sizing: fixed; resize: none; width: 100%; height: min(16rem, 32dvh); font: .82rem/1.5 ui-monospace, monospace }
select { width: auto }

.report p { color: var(--bright); overflow-wrap: anywhere }
.report ul { margin: .25rem 0 0; padding: 0; list-style: none; font-size: .85rem }
