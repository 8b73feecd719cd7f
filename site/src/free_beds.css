.beds { color: var(--muted-foreground) }
.room { background: var(--selected); color: var(--primary-text) }
.chosen { background: var(--primary); color: var(--primary-foreground); font-weight: 700 }
