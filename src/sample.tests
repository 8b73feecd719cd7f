import test_tabs { css }
import server/scenarios { TestClient }
import ./account { signed_in }
import ./beds { offer_beds }
import ./helpers/dates { march }
import ./inns
import ./main { play }
import ./people { invited }
import ./tours

// Loads the sample, and has every inn offer 9 beds from 20 to 100 days ahead. Returns the
// organizer.
pub fn set_up_sample() -> TestClient {
  organizer = signed_in("admin")
  organizer.send(Server.sample.load())
  for inn in organizer.send(Server.inns.list()) { offer_nine_beds(organizer, inn.id) }
  organizer
}

pub fn offer_nine_beds(organizer: TestClient, inn_id: Str) {
  (first, last) = (calendar.days_after(march(1), 20), calendar.days_after(march(1), 100))
  offer_beds(organizer, inn_id, first, last, 9)
}

// Two people, who start 30 days ahead with a limit of 90 km.
pub fn couple(nights: NightCount) -> Request {
  Request { party_size: 2, start: march(31), nights, daily_limit: 90 }
}

test "the organizer loads the sample, which has a chain to show" with scenarios, test_tabs {
  play(() => {
    tab = signed_in("admin").open_tab("/route")
    tab.click("Load a sample route")
    expect tab.is_visible("Amsterdam to Amsterdam · 414 km · 16 inns")
    tab.click("Plan")
    expect tab.count(css(".bar")) == 7 and tab.count(css(".bar.over")) == 0
  })
}

test "the sample is only for the organizer, and never replaces a route" with scenarios {
  play(() => {
    (organizer, (ann, _)) = (signed_in("admin"), invited("ann", :agent))
    expect ann.send(Server.sample.load()) fails e and e.kind is :forbidden
    organizer.send(Server.sample.load())
    expect organizer.send(Server.sample.load()) fails e and e.message.starts_with("There's a route")
  })
}

// The pattern of beds repeats after 17 days.
test "the sample has tours, whichever day it's loaded" with scenarios {
  days = each(0..17)
  play(() => {
    scenarios.move_clock(24h * days)
    organizer = signed_in("admin")
    organizer.send(Server.sample.load())
    expect organizer.send(Server.tours.list(:current)).size >= 4
  })
}
