.inn { display: grid; grid-template-columns: minmax(0, 1fr); line-height: 1.25 }
.inn > :first-child { font-weight: 600 }
.inn small { color: var(--muted-foreground) }

.beds { display: block; padding-block: .45rem; border-radius: 6px; font-variant-numeric: tabular-nums }
.shade-plain { color: var(--muted-foreground) }
.shade-tinted { background: var(--selected); color: var(--primary-text); font-weight: 550 }
.shade-solid { background: var(--primary); color: var(--primary-foreground); font-weight: 700 }
