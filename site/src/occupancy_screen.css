.beds { color: var(--muted-foreground) }
.beds strong { font-weight: inherit }
.some { background: var(--selected); color: var(--primary-text) }
.some strong { font-weight: 700 }
.full { background: var(--primary); color: var(--primary-foreground) }
