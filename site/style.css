@import "stet/look";

/* The green of the Dutch cycle network's signs. Orange marks the longest day. */
@palette { color: #1f7a4d; gray: warm }

:root {
  --font-heading: "Iowan Old Style", "Palatino Linotype", Palatino, Georgia, serif;
  --longest: light-dark(#d9620b, #f59a4a);
  --longest-text: light-dark(#a84500, #f8b072);
}

.me { display: flex; align-items: center; gap: .5rem; color: inherit; text-decoration: none }
main > .empty { gap: .75rem }
.roomy { --gap: 1.5rem }
.short-form { max-width: 28rem }
.pair { display: grid; grid-template-columns: repeat(auto-fit, minmax(10rem, 1fr)); gap: 1rem; align-items: start }
footer > .aside { margin-inline-end: auto }

.sign-in { width: 100%; max-width: 24rem; margin-inline: auto }
.signed-out { visibility: hidden }
.sign-in-again { width: 26rem; border: 0; background: none; box-shadow: none }
.sign-in-again[open] { display: grid; gap: 1rem }
.sign-in-again > .row { order: -1 }
.sign-in-again::backdrop { background: var(--background) }
fieldset[name=code] { display: contents }

/* Any of these may have an inn's name, town or phone, which wraps rather than being cut. */
h1, h2, p, td.wrap, [popover], .field-error { overflow-wrap: anywhere }

/* The planner's answer, in a sentence. */
.verdict { display: flex; flex-wrap: wrap; align-items: center; gap: .75rem 1rem; padding: 1rem 1.25rem; border-radius: var(--radius); background: var(--selected) }
.verdict > hgroup { flex: 1 1 14rem }
.verdict > svg { width: 1.6rem; height: 1.6rem; color: var(--primary-text) }
.verdict.refused { background: var(--warning-soft) }
.verdict.refused > svg { color: var(--warning) }

/* Short facts about a party, each after an icon. */
.facts { display: flex; flex-wrap: wrap; gap: .35rem 1.5rem; margin: 0; padding: 0; list-style: none; overflow-wrap: anywhere }
.facts li { display: flex; gap: .4rem; margin: 0 }
.facts svg { flex: none; margin-top: .2em; color: var(--muted-foreground) }

/* The cells of a table of inns and nights. */
.bed-grid :is(th, td):not(:first-child) { padding-inline: 3px; text-align: center }
.bed-grid td { padding-block: 3px }

/* The signs in a night of the calendar. */
.night .sign svg { width: .8rem; height: .8rem }

/* An organizer's links leave no room for their name on a tablet. */
@media (max-width: 60rem) {
  .me .wide-only { display: none }
}

@media print {
  .shell > header > .row { display: none }
  .days td { font-size: .8rem }
  .days tr { break-inside: avoid }
}
