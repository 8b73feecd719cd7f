// Takes random steps on Plan and on "Change the tour". After each, the form and the plan below it
// are compared with a plain model of what the person has asked for.
import random
import test_tabs { BrowserTab, css }
import server/scenarios
import ./helpers/planner { is_dimmed, labels }
import ./helpers/summer { set_up_summer, Summer, wish }
import ./itinerary { Request }
import ./main { play }
import ./tour { DailyLimit }
import ./tours

// The model keeps the four values as lists, in the order of `labels`. The start is a day of June.
// Each of these has a chain to show, though one night takes a limit of 100 km.
const options = [[3, 4, 5], [10, 15, 20], [1, 2, 3], [65, 80, 100]]

type Step =
  | enter
  | find
  | take_suggestion
  | back
  | forward
  | reload
  | leave_and_return
  | change_elsewhere
  | confirm

const steps: List<Step> =
  Step.all + [:enter, :enter, :enter, :find, :find, :back, :change_elsewhere, :take_suggestion]

// In `history` and `form`, a value that the person has left as the tour had it is none.
type Model {
  at: Summer,
  tab: BrowserTab,
  tour: List<Int>?,           // This is none on Plan.
  history: List<List<Int?>>,  // the plans that Back and Forward go through
  position: Int = 0,
  form: List<Int?>,
  is_edited: Bool = false,
  has_changed_under_plan: Bool = false,
}

fn field_text(index: Int, value: Int) -> Text {
  if index == 1 { "2027-06-{value.zero_pad(2)}" } else { "{value}" }
}

fn fits(values: [Int]) -> Bool { values[2] > 1 or values[3] == 100 }

fn request_of(values: [Int]) -> Request {
  wish(people: values[0], start: values[1], nights: values[2], limit: DailyLimit(values[3]))
}

fn Model.values(self, altered: [Int?]) -> List<Int> {
  List.filled_by(4, index => altered[index] else @tour?.get(index) else panic("no value"))
}

fn Model.planned(self) -> List<Int> { @values(@history[@position]) }

fn Model.alter(edit self, index: Int, value: Int) {
  @form[index] = if @tour?.get(index) == value { none } else { value }
}

fn Model.go_to(edit self, position: Int) {
  @position = position
  @form = copy @history[position]
  @is_edited = false
  @has_changed_under_plan = false
}

fn Model.ask(edit self) {
  @is_edited = false
  if @form == @history[@position] { return }
  @history.truncate(@position + 1)
  @history.push(copy @form)
  @go_to(@position + 1)
}

// Saves the plan, and opens "Change the tour" afresh.
fn Model.confirm(edit self, booked: [Int]) {
  if @has_changed_under_plan {
    @tab.click("Confirm the change")
    expect @at.tour().itinerary.request == request_of(booked)
  }

  @tab.click("Confirm the change")
  expect @at.tour().itinerary.request == request_of(@planned())
  @tab.click("Change the tour")
  @tour = @planned()
  @history = [[none, none, none, none]]
  @go_to(0)
}

fn Model.take_step(edit self, edit rng: random.Rng) {
  match steps[rng.below(steps.size)] {
    :enter => {
      index = rng.below(4)
      value = options[index][rng.below(3)]
      @tab.type(labels[index], field_text(index, value))
      @alter(index, value)
      @is_edited = true
    }
    :find => {
      if @is_edited and rng.below(2) == 0 {
        @tab.press("enter")
      } else {
        @tab.click("Find the chain")
      }

      @ask()
    }
    :take_suggestion => if not @is_edited and not fits(@planned()) {
      (label, index, value) =
        [("Take 2 nights", 2, 2), ("Allow 100 km a day", 3, 100)][rng.below(2)]
      @tab.click(label)
      @alter(index, value)
      @ask()
    }
    :back => if @position > 0 {
      @tab.back()
      @go_to(@position - 1)
    }
    :forward => if @position + 1 < @history.size {
      @tab.forward()
      @go_to(@position + 1)
    }
    :reload => {
      @tab.reload()
      @go_to(@position)
    }
    :leave_and_return => {
      @tab.click("Tours")
      @tab.back()
      @history.truncate(@position + 1)
      @go_to(@position)
    }
    :change_elsewhere => {
      values = List.filled_by(4, index => options[index][rng.below(3)])
      if @tour is some(booked) and values != booked and fits(values) {
        @at.change(request_of(values), by: @at.organizer)
        @tour = values
        @has_changed_under_plan = true
      }
    }
    :confirm => if copy @tour is some(booked)
        and not @is_edited
        and fits(@planned())
        and @planned() != booked {
      @confirm(booked)
    }
  }
}

fn Model.compare(self) {
  for index, value in @values(@form) {
    expect @tab.value(labels[index]) == field_text(index, value)
  }

  expect is_dimmed(@tab) == @is_edited

  [people, start, nights, limit] = @planned() else panic("not four values")
  expect @tab.has_text(css(".outcome"), "Shaded inns have room for {people} people.")
  expect @tab.texts(css(".chart small")) == List.filled_by(nights + 1, day => "Jun {start + day}")
  expect @tab.texts(css(".key")).last() == "Limit of {limit} km"
}

fn set_up_inns() -> Summer {
  at = set_up_summer()
  at.veer.open()
  at.haven.open()
  at
}

fn Model.run(edit self, seed: Int) {
  var rng = random.new(u64(seed))
  for _ in 0..60 {
    @take_step(edit rng)
    @compare()
  }
}

test "whatever the steps, a plan that isn't dimmed is for the values in its form"
    with scenarios, test_tabs {
  set_time_limit(3m)
  seed = each(1..=3)
  play(() => {
    at = set_up_inns()
    at.ann.send(Server.tours.cancel(at.visser))
    tab = at.ann.open_tab("/plan?people=4&start=2027-06-03&nights=2&limit=65")
    form: List<Int?> = [4, 3, 2, 65]
    var model = Model { at, tab, tour: none, history: [copy form], form }
    model.run(seed)
  })
}

test "whatever the steps, a change alters just the values that its person altered"
    with scenarios, test_tabs {
  set_time_limit(3m)
  seed = each(1..=5)
  play(() => {
    at = set_up_inns()
    tab = at.ann.open_tab("/tours/{at.visser}/change")
    form: List<Int?> = [none, none, none, none]
    var model = Model { at, tab, tour: [4, 3, 2, 65], history: [copy form], form }
    model.run(seed)
  })
}
