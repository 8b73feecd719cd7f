// The form above a plan.
import icons { Icon }
import page
import router
import ../../share/distance { figure }
import ../../src/itinerary { Request }
import ./choices { Choices, TourToChange }
import ./layout { Field }

// What's in a field. Unless it's chosen, it follows the tour that's being changed.
data Entry { text: Text, is_chosen: Bool }

data Entries { party_size: Entry, start: Entry, nights: Entry, daily_limit: Entry }

fn Entries.of(request: Request, choices: Choices) -> Entries {
  Entries {
    party_size: Entry { text: "{request.party_size}", is_chosen: choices.party_size is not none },
    start: Entry { text: "{request.start}", is_chosen: choices.start is not none },
    nights: Entry { text: "{request.nights}", is_chosen: choices.nights is not none },
    daily_limit: Entry {
      text: figure(request.daily_limit),
      is_chosen: choices.daily_limit is not none,
    },
  }
}

fn Entries.choices(self, entered: Request) -> Choices {
  Choices {
    party_size: if @party_size.is_chosen { entered.party_size } else { none },
    start: if @start.is_chosen { entered.start } else { none },
    nights: if @nights.is_chosen { entered.nights } else { none },
    daily_limit: if @daily_limit.is_chosen { entered.daily_limit } else { none },
  }
}

// `request` is what the plan below is for, and `choices` are what led to that.
//
// When Back draws a form anew, Stet puts back what was last typed in it, which is for some other
// plan. So this one stays from plan to plan, and has a new key each time that its screen is opened.
// `autocomplete` stops the browser from putting it back too.
pub view RequestForm(
  request: Request,
  choices: Choices,
  tour: TourToChange?,
  edit is_edited: Bool,
) {
  var visit = page.uuid()
  var entries = Entries.of(request, choices)
  var date_being_typed: Text? = none
  live booked = tour.map(it => Entries.of(it.booked, choices))

  fn show_plan() {
    @entries = Entries.of(request, choices)
    @is_edited = false
  }

  task follow_plan {
    restart on choices

    show_plan()
  }

  // Two addresses may have the same plan.
  task follow_history {
    restart on router.url

    if router.arrival is :back_forward { show_plan() }
  }

  // A date field that someone is typing in only shows a new value once the focus has left it.
  task show_new_date {
    restart on @entries.start.text

    if @date_being_typed is some(typed) and typed != @entries.start.text { Window.focus("find") }
  }

  fn search(entered: Request) {
    wanted = @entries.choices(entered)
    if wanted == choices { @is_edited = false } else { router.push(wanted.address(tour)) }
  }

  <form
    class="card request"
    key={@visit}
    autocomplete="off"
    data-never-store=""
    on.input={@is_edited = true}
    on.submit={search(form)}
  >
    <EntryField
      label="People"
      name="party_size"
      type="number"
      entry={edit @entries.party_size}
      booked={@booked?.party_size.text}
    />
    <EntryField
      label="Start date"
      name="start"
      type="date"
      entry={edit @entries.start}
      booked={@booked?.start.text}
      on.input={@date_being_typed = @entries.start.text}
      on.blur={@date_being_typed = none}
    />
    <EntryField
      label="Nights"
      name="nights"
      type="number"
      entry={edit @entries.nights}
      booked={@booked?.nights.text}
    />
    <EntryField
      label="Daily limit in km"
      name="daily_limit"
      type="number"
      step="0.1"
      entry={edit @entries.daily_limit}
      booked={@booked?.daily_limit.text}
    />
    <button id="find" class.primary={@is_edited}>
      <Icon name={icons.search}/>"Find the chain"
    </button>
  </form>
}

// `booked` is the tour's value, if one is being changed. Typing that leaves it to the tour again.
view EntryField(label: Str, edit entry: Entry, booked: Text?, ...input) {
  task follow_tour {
    restart on booked

    if booked is some(text) and not @entry.is_chosen { @entry.text = text }
  }

  <Field
    label={label}
    value={edit @entry.text}
    on.input={@entry.is_chosen = not is_booked(@entry.text, booked)}
    required
    ...
  />
}

// "65.0" is the same as "65".
fn is_booked(typed: Str, booked: Text?) -> Bool {
  booked == typed or (typed.to_float() is some(number) and booked?.to_float() == number)
}
