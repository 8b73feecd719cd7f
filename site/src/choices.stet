// What an agent has asked the planner for, as the form above the plan and its address have it. A
// change's address has just the values that they've altered, so that the rest are the tour's
// whenever its plan is worked out.
import ../../share/distance { figure }
import ../../src/itinerary { Request }

// Each is named for its field of a `Request`.
pub table Value | label: Str          | step: Str? {
  party_size    | "People"            | none
  start         | "Start date"        | none
  nights        | "Nights"            | none
  daily_limit   | "Daily limit in km" | "0.1"
}

pub fn Value.text_in(self, request: Request) -> Text {
  match self {
    :party_size => "{request.party_size}"
    :start => "{request.start}"
    :nights => "{request.nights}"
    :daily_limit => figure(request.daily_limit)
  }
}

// The tour that's being changed, with the values that it has now.
pub data TourToChange { id: Text, booked: Request }

// Unless it's altered, a value follows the tour that's being changed.
pub data Choice { value: Value, text: Text, is_altered: Bool }

// Whatever is typed or suggested alters the value, unless it's what the tour has.
pub fn Choice.enter(edit self, text: Text, tour: TourToChange?) {
  @is_altered = not (tour is some(changing) and is_same(text, @value.text_in(changing.booked)))
  @text = text
}

// "65.0" is the same as "65".
fn is_same(one: Str, other: Str) -> Bool {
  one == other or (one.to_float() is some(number) and other.to_float() == number)
}

// `list` is in the order of `Value.all`.
pub data Choices { list: List<Choice>, tour: TourToChange? }

pub fn Choices.of(
  request: Request,
  tour: TourToChange? = none,
  altered: [Value] = Value.all,
) -> Choices {
  list = Value.all.map(value => {
    Choice { value, text: value.text_in(request), is_altered: altered.has(value) }
  })

  Choices { list, tour }
}

// The choices after taking a suggestion. The values that it leaves alone aren't entered again, so
// one that was altered stays so, even if the tour has come to have it too.
pub fn Choices.taking(self, other: Request) -> Choices {
  var taken = copy self
  for edit choice in taken.list {
    text = choice.value.text_in(other)
    if text != choice.text { choice.enter(text, @tour) }
  }

  taken
}

// A value that's blank there is read as none.
pub fn Choices.address(self) -> Href {
  texts = @list.map(choice => if choice.is_altered { choice.text } else { "" })
  [people, start, nights, limit] = texts else panic("there are four values")
  match @tour?.id {
    some(id) => "/tours/{id}/change?people={people}&start={start}&nights={nights}&limit={limit}"
    none => "/plan?people={people}&start={start}&nights={nights}&limit={limit}"
  }
}
