// Takes random steps on Plan and on "Change the tour". After each, the form and the plan below it
// are compared with a plain model of what the person has asked for.
import random
import test_tabs { BrowserTab, css }
import server/scenarios
import ./changes { set_up_summer }
import ./main { play }
import ./tours

// The model keeps the four values as lists in this order. The start is a day of June.
const labels = ["People", "Start date", "Nights", "Daily limit in km"]

// Each of these has a chain to show, though one night takes a limit of 100 km.
const options = [[3, 4, 5], [10, 15, 20], [1, 2, 3], [65, 80, 100]]

type Step = enter | find | take_suggestion | back | forward | reload | leave_and_return

const steps: List<Step> = Step.all + [:enter, :enter, :find, :find, :back]

type Model {
  tab: BrowserTab,
  history: List<List<Int>>,  // the plans that Back and Forward go through
  position: Int = 0,
  form: List<Int>,
  is_edited: Bool = false,
}

fn field_text(index: Int, value: Int) -> Text {
  if index == 1 { "2027-06-{value.zero_pad(2)}" } else { "{value}" }
}

fn Model.planned(self) -> List<Int> { copy @history[@position] }

fn Model.go_to(edit self, position: Int) {
  @position = position
  @form = copy @history[position]
  @is_edited = false
}

fn Model.ask(edit self) {
  if @form != @history[@position] {
    @history.truncate(@position + 1)
    @history.push(copy @form)
    @position += 1
  }

  @is_edited = false
}

fn Model.take_step(edit self, edit rng: random.Rng) {
  match steps[rng.below(steps.size)] {
    :enter => {
      index = rng.below(4)
      @form[index] = options[index][rng.below(3)]
      @is_edited = true
      @tab.type(labels[index], field_text(index, @form[index]))
    }
    :find => {
      if @is_edited and rng.below(2) == 0 {
        @tab.press("enter")
      } else {
        @tab.click("Find the chain")
      }

      @ask()
    }
    :take_suggestion => if not @is_edited and @form[2] == 1 and @form[3] < 100 {
      (label, index, value) =
        [("Take 2 nights", 2, 2), ("Allow 100 km a day", 3, 100)][rng.below(2)]
      @tab.click(label)
      @form[index] = value
      @ask()
    }
    :back => if @position > 0 {
      @tab.back()
      @go_to(@position - 1)
    }
    :forward => if @position + 1 < @history.size {
      @tab.forward()
      @go_to(@position + 1)
    }
    :reload => {
      @tab.reload()
      @go_to(@position)
    }
    :leave_and_return => {
      @tab.click("Tours")
      @tab.back()
      @history.truncate(@position + 1)
      @go_to(@position)
    }
  }
}

fn Model.compare(self) {
  for index, label in labels { expect @tab.value(label) == field_text(index, @form[index]) }
  expect (@tab.attribute(css(".outcome"), "inert") is not none) == @is_edited

  [people, start, nights, limit] = @planned() else panic("not four values")
  expect @tab.has_text(css(".outcome"), "Shaded inns have room for {people} people.")
  expect @tab.texts(css(".chart small")) == List.filled_by(nights + 1, day => "Jun {start + day}")
  expect @tab.texts(css(".key")).last() == "Limit of {limit} km"
}

test "whatever the steps, a plan that isn't dimmed is for the values in its form"
    with scenarios, test_tabs {
  set_time_limit(3m)
  (is_change, seed) = (each(false, true), each(1..=3))
  play(() => {
    at = set_up_summer()
    at.veer.open()
    at.haven.open()
    if not is_change { at.ann.send(Server.tours.cancel(at.visser)) }
    first: List<Int> = [4, 3, 2, 65]
    tab = at.ann.open_tab(
      if is_change {
        "/tours/{at.visser}/change"
      } else {
        "/plan?people=4&start=2027-06-03&nights=2&limit=65"
      }
    )

    var rng = random.new(u64(seed))
    var model = Model { tab, history: [copy first], form: first }
    for _ in 0..60 {
      model.take_step(edit rng)
      model.compare()
    }
  })
}
