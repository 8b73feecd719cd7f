// An innkeeper's guests, evening by evening.
import icons { Icon }
import locale
import time { Date }
import ../../share/distance { in_km }
import ../../src/arrivals { Arrival, Evening, Place }
import ./hosting { FortnightPicker, NoInns }
import ./layout { Shell }
import ./words

view ArrivalsScreen(edit from: Date? = none, edit inn: Text? = none) at "/arrivals" in Shell {
  live coming = await Server.arrivals.fortnight(@from, @inn)
  live has_several = @coming.inns.size > 1

  <title>"Arrivals"</title>
  if @coming.inns.is_empty() {
    <NoInns/>
    return
  }

  <header>
    <hgroup>
      <h1>"Arrivals"</h1>
      <p>
        if not @has_several {
          "{@coming.inns[0].name} · "
        } else if @coming.inns.first_where(choice => choice.id == @inn) is some(chosen) {
          <span class="chosen">"{chosen.name} · "</span>
        }
        {words.date_range(@coming.first, @coming.last)}
      </p>
    </hgroup>
    if @has_several {
      <select aria-label="Inn" value={edit @inn}>
        <option value="">"All inns"</option>
        for choice in @coming.inns { <option value={choice.id}>{choice.name}</option> }
      </select>
    }
    <FortnightPicker first={@coming.first} from={edit @from}/>
  </header>
  if @coming.evenings.is_empty() {
    <div class="empty"><Icon name={icons.bike}/><p>"Nobody is booked in these two weeks."</p></div>
  }
  for evening in @coming.evenings {
    <EveningCard
      evening={evening}
      today={@coming.today}
      names_inns={@has_several and @inn is none}
    />
  }
  if @coming.next is some(next) {
    <p>
      <button class="link" on.click={@from = next}>
        "The next guests come on {locale.date(next, :long)}"
      </button>
    </p>
  }
}

view EveningCard(evening: Evening, today: Date, names_inns: Bool) {
  <article class="card evening" class.tonight={evening.date == today}>
    <hgroup>
      <h2>
        match time.days_between(today, evening.date) {
          0 => "Tonight"
          1 => "Tomorrow"
          else => "{words.short_date(evening.date)}"
        }
      </h2>
      <p class="guests">{evening.guests.with_noun("guest", "guests")}</p>
    </hgroup>
    <ul class="arrivals">
      // A party that has moved to another of these inns is listed at both.
      for arrival in evening.arrivals key (arrival.tour_id, arrival.inn_id) {
        <ArrivalRow arrival={arrival} names_inn={names_inns}/>
      }
    </ul>
  </article>
}

view ArrivalRow(arrival: Arrival, names_inn: Bool) {
  <li class.canceled={arrival.is_canceled}>
    <p class="row">
      <strong>{arrival.party}</strong>
      <span class="badge" class.primary={not arrival.is_canceled}>
        {words.people(arrival.party_size)}
        if arrival.size_before is some(size) { ", was {size}" }
      </span>
      if arrival.is_canceled { <span class="badge danger">"Canceled"</span> }
    </p>
    if arrival.from is some(from) { <PlaceLine label="From" place={from}/> }
    if arrival.next is some(next) { <PlaceLine label="Next" place={next}/> }
    <ul class="facts">
      if names_inn { <li><Icon name={icons.house}/>{arrival.inn}</li> }
      if not arrival.is_canceled {
        <li><Icon name={icons.bike}/>"Riding {in_km(arrival.ride)}"</li>
      }
      if not arrival.phone.is_blank() { <li><Icon name={icons.phone}/>{arrival.phone}</li> }
      <li><Icon name={icons.user}/>"Booked by {arrival.agent}"</li>
    </ul>
    if not arrival.note.is_blank() { <p class="note">{arrival.note}</p> }
  </li>
}

view PlaceLine(label: Str, place: Place) {
  <p class="place-line">
    <span class="muted">"{label}: "</span>
    <span>
      match place {
        :start(name) => "{name}"
        :finish(name) => "{name} (the finish)"
        :inn(inn) => {
          "{inn.name}, {inn.town}"
          if not inn.phone.is_blank() { ", " <span class="phone">{inn.phone}</span> }
        }
      }
    </span>
  </p>
}
