// An inn's name, town and phone are shown whole, at any width.
import test_tabs { BrowserTab, css }
import server/scenarios
import ./booking { book_best }
import ./inns { change_inn }
import ./main { play }
import ./sample { couple, set_up_sample }
import ./tours

test "a tour's page has an inn's whole name and phone on a wide screen" with scenarios, test_tabs {
  set_time_limit(2m)
  play(() => {
    organizer = set_up_sample()
    id = book_best(organizer, "Visser", couple(6))
    first = organizer.send(Server.tours.one(id)).itinerary.days[0]
    expect first.inn == "De Gouden Hoorn"
    change_inn(organizer, first.inn_id else panic("no inn"), inn => {
      inn.name = "Hotel Café Restaurant De Gouden Hoorn"
      inn.phone = "+31 227 123 456 / +31 6 1234 5678"
    })

    tab = organizer.open_tab("/tours/{id}")
    for width in [1024, 1280, 1920] {
      tab.resize(width, 800)
      expect not tab.overflows_horizontally(css(".days td"))
    }
  })
}
