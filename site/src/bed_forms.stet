// An innkeeper's two ways to offer beds: for one night, or for a run of them.
import editing { Draft }
import locale
import time { Date }
import widgets/dialog
import widgets/toasts
import ../../src/beds { Night }
import ./layout { DialogButtons, Field }
import ./words

pub view NightDialog(inn_id: Text, night: Night, on.close) {
  var draft = Draft.of(night.offered)
  live title = locale.date(night.date, :full)

  <dialog.Dialog aria-label={@title} on.close={on.close()}>
    <h2>{@title}</h2>
    <form
      edits={edit @draft}
      key={night.date}
      on.submit={
        await Server.beds.set_night(inn_id, night.date, form)
        on.close()
      }
    >
      <Field label="Beds on offer" type="number" min="0" value={edit @draft} required autofocus/>
      if night.booked > 0 {
        <small class="muted">
          "Count the {words.beds(night.booked)} that agents have booked too."
        </small>
      }
      <DialogButtons on.cancel={on.close()}/>
    </form>
  </dialog.Dialog>
}

pub view SeasonForm(inn_id: Text, first: Date) {
  // allow(unchecked-edit): it only suggests dates, and shows no saved number of beds.
  <form
    class="card"
    on.submit={
      nights = await Server.beds.set_season(inn_id, form)
      toasts.show("The beds are set for {words.nights(nights)}.", kind: :success)
    }
  >
    <h2>"Set many nights"</h2>
    <Field label="First night" name="first" type="date" value="{first}" required/>
    <Field
      label="Last night"
      name="last"
      type="date"
      value="{first.year_month().last_day()}"
      required
    />
    <fieldset name="weekdays" class="weekdays">
      <legend>"On these days"</legend>
      for weekday in 1..=7 {
        <label>
          <input type="checkbox" name="weekdays" value="{weekday}" checked/>
          {locale.weekday_name(weekday, short: true)}
        </label>
      }
    </fieldset>
    <Field label="Beds each night" name="beds" type="number" min="0" required/>
    <small class="muted">"This replaces the numbers for those nights. Enter 0 to close."</small>
    <button class="primary">"Set beds"</button>
  </form>
}
