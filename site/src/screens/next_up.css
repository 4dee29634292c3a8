.next-up { display: flex; flex-wrap: wrap; align-items: center; gap: .75rem }
.primary { min-height: 3.25rem; padding-inline: 1.5rem; font-size: 1.1rem }
