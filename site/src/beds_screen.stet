// One inn's beds, a month at a time.
import icons { Icon }
import locale
import time { Date, YearMonth }
import ../../src/beds { NightBeds }
import ./bed_forms { NightDialog, SeasonForm }
import ./layout { Shell }
import ./words

view InnBeds(id: Text, month: YearMonth? = none) at "/beds/{id}" in Shell {
  live inn = await Server.beds.month(id, month)
  var open_date: Date? = none

  <title>"Beds at {@inn.inn_name}"</title>
  <header>
    <hgroup>
      <h1>{@inn.inn_name}</h1>
      <p>"{@inn.town} · Choose a night to change its beds."</p>
    </hgroup>
  </header>
  <div class="planner">
    <div class="stack">
      <nav class="row" aria-label="Months">
        <h2>{locale.date(@inn.month.first_day(), :month_and_year)}</h2>
        if @inn.month.plus_months(-1) is some(previous) {
          <a class="button icon end" href="/beds/{id}?month={previous}" aria-label="Previous month">
            <Icon name={icons.chevron_left}/>
          </a>
        }
        if @inn.month.plus_months(1) is some(next) {
          <a class="button icon" href="/beds/{id}?month={next}" aria-label="Next month">
            <Icon name={icons.chevron_right}/>
          </a>
        }
      </nav>
      <div class="month">
        for weekday in 1..=7 {
          <small aria-hidden="true">{locale.weekday_name(weekday, short: true)}</small>
        }
        for night in @inn.nights {
          <NightTile night={night} today={@inn.today} on.open={@open_date = night.date}/>
        }
      </div>
      <small class="legend muted narrow-only">
        <span><Icon name={icons.bed_double}/>"Beds on offer"</span>
        <span><Icon name={icons.user}/>"Booked"</span>
      </small>
    </div>
    <SeasonForm inn_id={id} first={max(@inn.today, @inn.month.first_day())}/>
  </div>
  if @inn.nights.first_where(night => night.date == @open_date) is some(night) {
    <NightDialog inn_id={id} night={night} on.close={@open_date = none}/>
  }
}

view NightTile(night: NightBeds, today: Date, on.open) {
  live summary = if night.offered == 0 { "No beds" } else { words.beds(night.offered) }

  <button
    class="plain night"
    class.offered={night.offered > 0}
    style.grid-column-start={night.date.weekday()}
    aria-label="{locale.date(night.date, :month_and_day)}: {@summary}, {night.booked} booked"
    aria-current={if night.date == today { "date" }}
    disabled={not night.is_open}
    on.click={on.open()}
  >
    <span class="day">{night.date.day}</span>
    if night.offered > 0 {
      <span class="count">
        <span class="sign narrow-only"><Icon name={icons.bed_double}/></span>
        {night.offered} <span class="wide-only">
          {if night.offered == 1 { " bed" } else { " beds" }}
        </span>
      </span>
      <span class="meter"><span style.width="{100 * night.booked / night.offered}%"></span></span>
      <span class="booked" class.some={night.booked > 0}>
        <span class="sign narrow-only"><Icon name={icons.user}/></span>
        {night.booked} <span class="wide-only">" booked"</span>
      </span>
    }
  </button>
}
