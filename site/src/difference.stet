// What a change does to a tour, for its plan and for the tour's history alike.
import ../../src/itinerary { Night, Request }
import ./words

pub view Values(before: Request, after: Request) {
  <dl class="values">
    <dt>"Before"</dt>
    <dd>{words.all_values(before)}</dd>
    <dt>"After"</dt>
    <dd>{words.all_values(after)}</dd>
  </dl>
}

pub view NightList(label: Str, tone: Literal, nights: List<Night>) {
  <div class="nights">
    <span class="badge {tone}">{label}</span>
    <ul aria-label={label}>
      for night in nights {
        <li>
          <span class="muted">{words.short_date(night.date)}</span> " " <span>{night.inn}</span>
        </li>
      }
      if nights.is_empty() { <li class="muted">"None"</li> }
    </ul>
  </div>
}
