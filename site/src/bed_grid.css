.inn { display: grid; grid-template-columns: minmax(0, 1fr); line-height: 1.25 }
.inn > * { overflow: hidden; text-overflow: ellipsis }
.inn > :first-child { font-weight: 600 }
.inn small { color: var(--muted-foreground) }
