// The form above a plan.
import icons { Icon }
import page
import router
import ../../src/itinerary { Request }
import ./choices { Choice, Choices, TourToChange }
import ./layout { Field }

// `choices` are what the plan below is for.
//
// When Back draws a form anew, Stet puts back what was last typed in it, which is for some other
// plan. So this one stays from plan to plan, and has a new key each time that its screen is opened.
// `autocomplete` stops the browser from putting it back too.
pub view RequestForm(choices: Choices, edit is_edited: Bool) {
  var visit = page.uuid()
  var typed = choices.list
  live address = choices.address()

  fn show_plan() {
    @typed = choices.list
    @is_edited = false
  }

  task follow_plan {
    restart on @address

    show_plan()
  }

  // Two addresses may have the same plan.
  task follow_history {
    restart on router.url

    if router.arrival is :back_forward { show_plan() }
  }

  fn search(entered: Request) {
    altered = @typed.filter(choice => choice.is_altered).map(choice => choice.value)
    wanted = Choices.of(entered, tour: choices.tour, altered: altered).address()
    if wanted == @address { @is_edited = false } else { router.push(wanted) }
  }

  <form
    class="card"
    key={@visit}
    autocomplete="off"
    data-never-store=""
    on.input={@is_edited = true}
    on.submit={search(form)}
  >
    for index, _ in @typed key index {
      <ChoiceField choice={edit @typed[index]} tour={choices.tour}/>
    }
    <button id="find" class.primary={@is_edited}>
      <Icon name={icons.search}/>"Find the chain"
    </button>
  </form>
}

view ChoiceField(edit choice: Choice, tour: TourToChange?) {
  var being_typed: Text? = none
  live is_date = @choice.value is :start
  live booked = tour.map(it => @choice.value.text_in(it.booked))

  task follow_tour {
    restart on @booked

    if @booked is some(text) and not @choice.is_altered { @choice.text = text }
  }

  // A date field that someone is typing in only shows a new value once the focus has left it.
  task show_new_date {
    restart on @choice.text

    if @is_date and @being_typed is some(typed) and typed != @choice.text { Window.focus("find") }
  }

  <Field
    label={@choice.value.label}
    name={@choice.value.name}
    type={if @is_date { "date" } else { "number" }}
    step={@choice.value.step}
    value={edit @choice.text}
    required
    on.input={
      @choice.enter(@choice.text, tour)
      @being_typed = @choice.text
    }
    on.blur={@being_typed = none}
  />
}
