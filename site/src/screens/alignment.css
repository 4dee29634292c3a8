.alignment { justify-content: center; gap: .25rem }
output { min-width: 13rem; text-align: center; font-size: .8rem; color: var(--soft) }

@media (max-width: 60rem) {
  output { flex-basis: 100% }
}
