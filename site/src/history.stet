// The changes that have been made to a tour.
import locale
import ../../src/tours { PastChange }
import ./difference { NightList, Values }

pub view History(changes: List<PastChange>) {
  <section class="stack history">
    <h2>"Changes"</h2>
    for change in changes {
      <article class="card stack">
        <h3>"{locale.date_time(change.at, zone: "Europe/Amsterdam")}, by {change.by}"</h3>
        <Values before={change.before} after={change.after}/>
        if not change.nights.given_up.is_empty() or not change.nights.gained.is_empty() {
          <div class="columns">
            <NightList label="Given up" tone="danger" nights={change.nights.given_up}/>
            <NightList label="New" tone="success" nights={change.nights.gained}/>
          </div>
        }
      </article>
    }
  </section>
}
