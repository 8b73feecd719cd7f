.planner { display: grid; grid-template-columns: minmax(0, 1fr) 19rem; gap: 2rem; align-items: start }
.month { display: grid; grid-template-columns: repeat(7, minmax(0, 1fr)); gap: .35rem }
.month > small { padding-inline: .55rem; color: var(--muted-foreground) }

.night {
  display: flex;
  flex-direction: column;
  align-items: stretch;
  justify-content: start;
  gap: .15rem;
  min-height: 5.4rem;
  padding: .45rem .55rem;
  border: 1px dashed var(--border);
  border-radius: var(--radius);
  text-align: start;
}
.night.offered { border-style: solid; background: var(--card) }
.night:enabled:hover { border-color: var(--ring) }
.night:disabled { opacity: .5 }
.night[aria-current] { border: 1px solid var(--ring); box-shadow: 0 0 0 1px var(--ring) }
.day { color: var(--muted-foreground); font-size: .85em }
.count { margin-top: auto; font-weight: 600 }
.meter { height: 4px; border-radius: 2px; background: var(--accent) }
.meter > span { display: block; height: 100%; border-radius: inherit; background: var(--chart-1) }
.booked { color: var(--muted-foreground); font-size: .85em; white-space: nowrap }
.booked.some { color: var(--primary-text); font-weight: 600 }

@media (max-width: 60rem) {
  .planner { grid-template-columns: minmax(0, 1fr) }
}
@media (max-width: 40rem) {
  .month { gap: .2rem }
  .night { min-height: 4.2rem; padding: .25rem .2rem }
  .day { color: var(--foreground); font-size: 1em; font-weight: 650 }
  .count, .booked { display: flex; flex-wrap: wrap; align-items: center; justify-content: space-between; font-size: .85em; font-weight: 400 }
  .sign { line-height: 0 }
  .legend > span { display: inline-flex; align-items: center; gap: .35rem; margin-inline-end: 1rem }
}
