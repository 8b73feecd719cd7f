// A tour's printout, which the party can't scroll.
import test_tabs { BrowserTab, css }
import server/scenarios { TestClient }
import ../share/distance { figure, Km }
import ./account { signed_in }
import ./booking { book_best }
import ./inns { add_inn, change_inn }
import ./itinerary { Request }
import ./main { play }
import ./route { set_length }
import ./sample { couple, offer_nine_beds, set_up_sample }
import ./tour { NightCount }
import ./tours

// Upright A4 has this many pixels between Chromium's margins.
const paper_width = 718

fn print_tour(agent: TestClient, id: Str, width: Int = paper_width) -> BrowserTab {
  tab = agent.open_tab("/tours/{id}")
  tab.resize(width, 1000)
  tab.set_printing(true)
  tab
}

// Each day has its bar, distance, place and date on the paper, clear of every other, and its row.
fn expect_whole_printout(agent: TestClient, id: Str, width: Int) {
  (days, tab) =
    (agent.send(Server.tours.one(id)).itinerary.days, print_tour(agent, id, width: width))
  expect tab.texts(css(".bar span")) == days.map(day => figure(day.distance))
  expect tab.texts(css(".chart .place")) == days.map(day => copy day.to)
  expect tab.texts(css(".chart small")).map(date => date.cut(' ').1?.to_int())
    == days.map(day => some(Int(day.date.day)))
  expect tab.texts(css(".days tbody strong")) == days.filter_map(day => day.inn)
  expect tab.count(css(".days tbody .ride")) == days.size

  for holder in ["html", "figure, figure *", ".days, .days td"] {
    expect not tab.overflows_horizontally(css(holder))
  }

  parts = tab.bounding_boxes(css(".bar, .bar span, .chart .place, .chart small"))
  expect parts.size == days.size * 4
  for index, part in parts {
    expect part.x >= 0.0 and part.x + part.width <= F64(width)
    expect not parts[..index].any(earlier => earlier.overlaps(part))
  }

  // Shrinking the labels until they fit won't do.
  expect tab.bounding_boxes(css(".chart span, .chart small")).all(label => label.height >= 14.0)
  tab.close()
}

fn add_five_inns(organizer: TestClient) {
  for km in [10, 140, 210, 270, 400] {
    offer_nine_beds(organizer, add_inn(organizer, "Inn {km}", Km(km)))
  }
}

fn book_and_print(organizer: TestClient, request: Request) {
  id = book_best(organizer, "Visser", request)
  expect_whole_printout(organizer, id, paper_width)
  organizer.send(Server.tours.cancel(id))
}

test "a tour of any length is printed whole" with scenarios, test_tabs {
  set_time_limit(5m)
  play(() => {
    organizer = set_up_sample()
    for nights in [10, 13] { book_and_print(organizer, couple(nights)) }
    add_five_inns(organizer)
    for nights in 1..=21 {
      book_and_print(organizer, Request { ..couple(nights), daily_limit: 250 })
    }
  })
}

test "a printed chart shares its days evenly among rows of up to eight, all to one scale"
    with scenarios, test_tabs {
  set_time_limit(2m)
  play(() => {
    organizer = set_up_sample()
    add_five_inns(organizer)
    cases: List<(NightCount, List<Int>)> = [(7, [8]), (8, [5, 4]), (21, [8, 8, 6])]
    for (nights, rows) in cases {
      id = book_best(organizer, "Visser", Request { ..couple(nights), daily_limit: 250 })
      tab = print_tour(organizer, id)
      var bars_by_top = Map<Int, Int>()
      for plot in tab.bounding_boxes(css(".plot")) {
        bars_by_top.get_or_insert(plot.y.round().to_int() else panic("not a number"), 0) += 1
      }

      expect bars_by_top.values() == rows

      days = organizer.send(Server.tours.one(id)).itinerary.days
      bars = tab.bounding_boxes(css(".bar"))
      scale = bars[0].height / F64(days[0].distance.units)
      for index, bar in bars {
        expect (bar.height - scale * F64(days[index].distance.units)).abs() < 1.0
      }
    }
  })
}

// Wider margins leave as little paper as a phone has screen.
test "the longest tour is printed whole with the longest names and days, at any margin"
    with scenarios, test_tabs {
  set_time_limit(3m)
  play(() => {
    organizer = signed_in("admin")
    set_length(organizer, 10_000)
    for number in 1..=21 {
      inn_id = add_inn(organizer, "Inn", Km.units(1005 * number))
      offer_nine_beds(organizer, inn_id)
      change_inn(organizer, inn_id, inn => {
        (inn.name, inn.town, inn.phone) = ("W".repeat(100), "M".repeat(100), "8".repeat(40))
      })
    }

    id = book_best(organizer, "Visser", Request { ..couple(21), daily_limit: 10_000 })
    for width in [600, paper_width, 794] { expect_whole_printout(organizer, id, width) }
  })
}
