// An innkeeper's two ways to offer beds: for one night, or for a run of them.
import editing { Draft }
import locale
import router
import time { Date }
import widgets/dialog
import widgets/toasts
import ../../src/beds { NightBeds }
import ./layout { DialogButtons, Field }
import ./words

pub view NightDialog(inn_id: Text, night: NightBeds, on.close) {
  var draft = Draft.of(night.offered)
  live title = locale.date(night.date, :full)

  <dialog.Dialog aria-label={@title} on.close={on.close()}>
    <h2>{@title}</h2>
    <form
      edits={edit @draft}
      key={night.date}
      on.submit={
        await Server.beds.set_night(inn_id, night.date, form)
        on.close()
      }
    >
      <Field label="Beds on offer" type="number" min="0" value={edit @draft} required autofocus/>
      if night.booked > 0 {
        <small class="muted">
          "Count the {words.beds(night.booked)} that agents have booked too."
        </small>
      }
      <DialogButtons on.cancel={on.close()}/>
    </form>
  </dialog.Dialog>
}

// It suggests the rest of the month from `first`. A number of beds is only meant for the dates that
// it was entered with, so it's emptied whenever a suggestion replaces one.
pub view SeasonForm(inn_id: Text, first: Date) {
  var is_first_unsaved = false
  var is_last_unsaved = false
  var beds_each_night = ""
  live beds_field = keyed_by_month(first)

  // allow(unchecked-edit): it only suggests dates, and shows no saved number of beds.
  <form
    class="card"
    on.submit={
      nights = await Server.beds.set_season(inn_id, form)
      @is_first_unsaved = false
      @is_last_unsaved = false
      toasts.show("The beds are set for {words.nights(nights)}.", kind: :success)
    }
  >
    <h2>"Set many nights"</h2>
    <DateField
      label="First night"
      name="first"
      is_unsaved={edit @is_first_unsaved}
      suggested={first}
      on.replace={@beds_each_night = ""}
    />
    <DateField
      label="Last night"
      name="last"
      is_unsaved={edit @is_last_unsaved}
      suggested={first.year_month().last_day()}
      on.replace={@beds_each_night = ""}
    />
    <fieldset name="weekdays" class="weekdays">
      <legend>"On these days"</legend>
      for weekday in 1..=7 {
        <label>
          <input type="checkbox" name="weekdays" value="{weekday}" checked/>
          {locale.weekday_name(weekday, short: true)}
        </label>
      }
    </fieldset>
    <Field
      label="Beds each night"
      name="beds"
      key={@beds_field.key}
      value={edit @beds_each_night}
      type="number"
      min="0"
      required
    />
    <small class="muted">"This replaces the numbers for those nights. Enter 0 to close."</small>
    <button class="primary">"Set beds"</button>
  </form>
}

// After a reload or Back, Stet only puts back what was typed since the month was turned, which may
// be a number without its dates. It leaves a field alone if that has another key by then, so the
// number's key has the turns, and the date that the form opened with.
helper keyed_by_month(first: Date) {
  var first_suggested = first
  var address = router.url
  var turns = 0
  pub live key = (@first_suggested, @turns)

  task count_turns {
    restart on router.url

    if router.url != @address { @turns += 1 }
    @address = router.url
  }
}

// Takes each new suggestion, unless it has a date that was typed and isn't saved yet.
view DateField(label: Str, edit is_unsaved: Bool, suggested: Date, on.replace, ...input) {
  var text = "{suggested}"

  task suggest {
    restart on suggested

    if @is_unsaved or @text == "{suggested}" { return }
    @text = "{suggested}"
    on.replace()
  }

  <Field label={label} type="date" value={edit @text} on.input={@is_unsaved = true} required .../>
}
