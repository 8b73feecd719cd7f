.alternatives { flex-basis: 100% }
.button { border: 1px solid var(--input); background: var(--card) }
