.time { display: flex; align-items: center; gap: 1rem; white-space: nowrap; color: var(--soft); font-weight: 400 }
.time input { flex: 1; min-width: 0 }
