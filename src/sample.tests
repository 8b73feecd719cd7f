import test_tabs { css }
import server/scenarios
import ./account { signed_in }
import ./main { play }
import ./people { invited }
import ./tours

test "the organizer loads the sample, which has a chain to show" with scenarios, test_tabs {
  play(() => {
    tab = signed_in("admin").open_tab("/route")
    tab.click("Load a sample route")
    expect tab.is_visible("Amsterdam to Amsterdam · 414 km · 16 inns")
    tab.click("Plan")
    expect tab.count(css(".bar")) == 7 and tab.count(css(".bar.over")) == 0
  })
}

test "the sample is only for the organizer, and never replaces a route" with scenarios {
  play(() => {
    (organizer, (ann, _)) = (signed_in("admin"), invited("ann", :agent))
    expect ann.send(Server.sample.load()) fails e and e.kind is :forbidden
    organizer.send(Server.sample.load())
    expect organizer.send(Server.sample.load()) fails e and e.message.starts_with("There's a route")
  })
}

// The pattern of beds repeats after 17 days.
test "the sample has tours, whichever day it's loaded" with scenarios {
  days = each(0..17)
  play(() => {
    scenarios.move_clock(24h * days)
    organizer = signed_in("admin")
    organizer.send(Server.sample.load())
    expect organizer.send(Server.tours.list(:current)).size >= 4
  })
}
