.values { display: grid; grid-template-columns: auto minmax(0, 1fr); align-items: baseline; gap: .25rem 1rem; margin: 0 }
.values dt { color: var(--muted-foreground) }
.values dd { margin: 0 }

.nights ul { margin: .4rem 0 0; padding: 0; list-style: none }
.nights li { display: grid; grid-template-columns: 6.5rem minmax(0, 1fr); margin: .15rem 0; overflow-wrap: anywhere }
