.chain { padding: .6rem .8rem; border-radius: var(--radius); background: var(--selected) }
