// What can be read on the screens, which only a real browser's layout shows.
import test_tabs { BrowserTab, css }
import server/scenarios
import ./beds { offer_beds }
import ./booking { book_best }
import ./helpers/dates { march }
import ./helpers/dike { Dike, set_up_dike, usual_request }
import ./inns { change_inn }
import ./main { play }

// The days are 70, 65.5 and 64.5 km.
fn open_plan(dike: Dike, width: Int, limit: Int = 75) -> BrowserTab {
  tab = dike.organizer.open_tab("/plan?start=2027-03-10&nights=2&limit={limit}")
  tab.resize(width, 800)
  tab
}

test "the limit's line never runs through a day's figure" with scenarios, test_tabs {
  set_time_limit(3m)
  width = each(390, 1200)
  play(() => {
    dike = set_up_dike()
    for limit in [1, 66, 70, 75, 140] {
      tab = open_plan(dike, width, limit: limit)
      figures = tab.bounding_boxes(css(".bar span"))
      for line in tab.bounding_boxes(css(".plot .limit")) {
        expect not figures.any(figure => figure.overlaps(line))
      }
    }
  })
}

test "on a phone, only a day whose inn has a phone number has a row for it"
    with scenarios, test_tabs {
  play(() => {
    dike = set_up_dike()
    change_inn(dike.organizer, dike.mill, inn => inn.phone = "0517 42")
    expect open_plan(dike, 390).texts(css(".days tbody td:last-child")) == ["0517 42"]
  })
}

test "on a phone, a night's beds and its booked ones each have a sign" with scenarios, test_tabs {
  play(() => {
    dike = set_up_dike()
    _ = book_best(dike.organizer, "Visser", usual_request())
    offer_beds(dike.organizer, dike.mill, march(10), march(10), 999)
    tab = dike.organizer.open_tab("/beds/{dike.mill}")
    tab.resize(390, 800)
    expect tab.count(css(".count svg")) == 31 and tab.count(css(".booked svg")) == 31
    expect tab.texts(css(".legend > span")) == ["Beds on offer", "Booked"]
    expect not tab.overflows_horizontally(css(".night"))
  })
}
