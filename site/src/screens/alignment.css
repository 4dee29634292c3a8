.alignment { justify-content: center; gap: .25rem }
output { min-width: 13rem; padding-left: .5rem; font-size: .8rem; color: var(--soft) }

@media (max-width: 60rem) {
  output { flex-basis: 100%; padding: 0; text-align: center }
}
