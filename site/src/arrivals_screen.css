/* A browser that can't wrap the chosen inn in its select has it under the heading too. */
@supports (appearance: base-select) {
  select, select::picker(select) { appearance: base-select }
  select { align-items: center; height: auto; padding-block: .3rem; white-space: normal; overflow-wrap: anywhere }
  select::picker(select) { max-width: min(30rem, 100vw - 2rem); border: 1px solid var(--input); border-radius: var(--radius); background: var(--card); color: var(--foreground) }
  select::picker-icon, .chosen { display: none }
  option { padding: .35rem .6rem; white-space: normal; overflow-wrap: anywhere }
}

.evening { display: grid; grid-template-columns: 9rem minmax(0, 1fr); gap: .75rem 1.5rem; align-items: start; break-inside: avoid }
.tonight { border-color: var(--ring); box-shadow: inset 4px 0 var(--ring) }
.arrivals { margin: 0; padding: 0; list-style: none }
.arrivals > li { display: grid; gap: .5rem; margin: 0; overflow-wrap: anywhere }
.arrivals > li + li { margin-top: .9rem; padding-top: .9rem; border-top: 1px solid var(--border) }
.arrivals p { margin: 0 }
.place-line { display: grid; grid-template-columns: 3.4em minmax(0, 1fr) }
.arrivals .place-line + .place-line { margin-top: -.35rem }
/* A phone number moves to the next line whole, unless it's wider than the line. */
.place-line .phone { display: inline-block }
.facts { color: var(--muted-foreground) }
.canceled strong { color: var(--muted-foreground); text-decoration: line-through }
.note { justify-self: start; padding: .35rem .65rem; border-radius: var(--radius); background: var(--warning-soft); white-space: pre-line }

@media (max-width: 40rem) {
  .evening { grid-template-columns: minmax(0, 1fr) }
}
