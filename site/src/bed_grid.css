.inn { display: grid; line-height: 1.25 }
.inn > :first-child { font-weight: 600 }
.inn small { color: var(--muted-foreground) }
