figure { display: grid; grid-template-columns: minmax(0, 1fr); gap: .5rem; margin: 0; break-inside: avoid; print-color-adjust: exact }
figcaption { display: flex; flex-wrap: wrap; align-items: center; gap: .25rem 1.25rem }
figcaption h2 { margin: 0; margin-inline-end: auto; color: var(--foreground) }
.key { display: inline-flex; align-items: center; gap: .4rem; color: var(--muted-foreground); font-size: .85rem }
.swatch { width: .75rem; height: .75rem; border-radius: 3px }
.key .limit { width: 1.25rem }

.scroller { overflow-x: auto }
.chart { display: grid; grid-auto-flow: column; grid-auto-columns: minmax(min-content, 1fr); margin: 0; padding: .5rem 0 0; list-style: none }
.chart li { display: grid; grid-template-rows: auto 1fr auto; min-width: 2.75rem; margin: 0; text-align: center }
.plot { position: relative; display: flex; align-items: end; justify-content: center; height: 11rem; margin-bottom: 1.6rem; border-bottom: 1px solid var(--input) }
.limit { border-top: 2px dashed var(--muted-foreground); opacity: .6 }
.plot .limit { position: absolute; inset-inline: 0 }

.bar { width: min(68%, 5rem); min-height: 2px; border-radius: 6px 6px 0 0; background: var(--chart-1); transition: height .25s }
/* A figure is under the plot, where the limit's line can't reach it. */
.bar span { position: absolute; top: calc(100% + .35rem); inset-inline: 0; font-weight: 650; line-height: 1.3; font-variant-numeric: tabular-nums }
.longest { background: var(--longest) }
.over { background: repeating-linear-gradient(135deg, var(--destructive-fill) 0 6px, var(--destructive-hover) 6px 12px) }
.place { justify-self: center; max-width: 12rem; padding-inline: .25rem; font-size: .85rem; overflow-wrap: break-word }
small { color: var(--muted-foreground); font-size: .75rem; white-space: nowrap }

/* The names are turned on their side, so that a week still fits on a phone. */
@media screen and (max-width: 40rem) {
  .place { max-width: none; max-height: 12rem; writing-mode: vertical-rl; rotate: 180deg; line-height: 1.15; text-align: end; overflow-wrap: anywhere }
}
/* Paper can't scroll, so a long tour goes on in more rows, to the same scale. */
@media print {
  .scroller { overflow-x: visible }
  .chart { grid-auto-flow: row; grid-template-columns: repeat(var(--days-in-row), auto); row-gap: 1rem }
  .chart li { min-width: 3.5rem; break-inside: avoid }
  figure:has(.several-rows) { break-inside: auto }
  .several-rows .plot { height: 6rem }
  .bar { width: 2.75rem }
  .place { max-width: 6rem; padding-inline: .1rem; font-size: .72rem; overflow-wrap: anywhere }
}
@media (prefers-reduced-motion) {
  .bar { transition: none }
}
