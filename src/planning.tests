import test_tabs { BrowserTab, css }
import server/scenarios { TestClient, becomes_true, wait }
import ./account { signed_in }
import ./beds { offer_beds }
import ./booking { book_best }
import ./helpers/dates { june, march }
import ./helpers/dike { set_up_dike, usual_request }
import ./helpers/planner { is_dimmed, search }
import ./helpers/summer { set_up_summer, wish }
import ./inns { add_inn }
import ./main { play }
import ./people { invited }
import ./route { set_length }

pub fn plan_for(agent: TestClient, request: Request) -> Plan {
  Request { party_size, start, nights, daily_limit } = request
  agent.send(Server.planning.plan(party_size, start, nights, daily_limit))
}

fn open_planner() -> BrowserTab { invited("ann", :agent).0.open_tab("/plan") }

test "the planner shows the best chain's figures, bars and days" with scenarios, test_tabs {
  play(() => {
    (_, tab) = (set_up_dike(), open_planner())
    search(tab, Request { ..usual_request(), daily_limit: 100 })
    expect tab.texts(css(".stats dd")) == [
      "70 km",
      "30 km under the limit",
      "66.7 km",
      "200 km in 3 days",
      "Fri, Mar 12",
      "in Harlingen",
    ]
    expect tab.texts(css(".bar")) == ["70", "65.5", "64.5"]
    expect tab.texts(css(".bar.longest")) == ["70"]
    expect tab.texts(css(".chart .place")) == ["Milltown", "Ferrytown", "Harlingen"]
    expect tab.texts(css(".chart small")) == ["Mar 10", "Mar 11", "Mar 12"]

    // With a limit of 100 km, each kilometer is a hundredth of the way up to its line.
    plot = tab.bounding_boxes(css(".plot"))[0]
    for i, bar in tab.bounding_boxes(css(".bar")) {
      expect (bar.height / plot.height * 100.0 - [70.0, 65.5, 64.5][i]).abs() < 1.0
    }

    expect (tab.bounding_boxes(css(".plot .limit"))[0].y - plot.y).abs() < 3.0
    expect tab.texts(css(".days tbody .ride"))
      == ["Amsterdam → Milltown", "Milltown → Ferrytown", "Ferrytown → Harlingen"]
    expect tab.texts(css(".days tbody .date")) == ["Wed, Mar 10", "Thu, Mar 11", "Fri, Mar 12"]
    expect tab.texts(css(".days tbody .distance")) == ["70 km", "65.5 km", "64.5 km"]
    expect tab.texts(css(".days tbody strong")) == ["Mill", "Ferry"]
  })
}

test "the chart has the limit for as long as that's within twice the longest day"
    with scenarios, test_tabs {
  play(() => {
    tab = set_up_summer().ann.open_tab("/plan")
    cases: List<(DailyLimit, Text, Bool)> = [
      (60, "Right at the limit", true),
      (120, "60 km under the limit", true),
      (120.1, "60.1 km under the limit", false),
    ]
    for (limit, words, is_charted) in cases {
      search(tab, wish(people: 2, start: 15, limit: limit))
      expect tab.is_visible(words)
      expect tab.count(css(".plot .limit")) == if is_charted { 3 } else { 0 }
      expect tab.count(css(".key .limit")) == if is_charted { 1 } else { 0 }
    }
  })
}

test "an open plan follows the beds, until it no longer fits" with scenarios, test_tabs {
  play(() => {
    (dike, tab) = (set_up_dike(), open_planner())
    search(tab, usual_request())
    offer_beds(dike.organizer, dike.ferry, march(11), march(11), 3)
    expect becomes_true(15s, () => tab.texts(css(".bar")) == ["70", "80", "50"])

    offer_beds(dike.organizer, dike.mill, march(10), march(10), 3)
    expect becomes_true(15s, () => tab.is_visible("No chain keeps every day within 90 km"))
    expect tab.texts(css(".bar.over")) == ["110"] and tab.is_visible("20 km over the limit")
  })
}

test "the planner says why there's no chain" with scenarios, test_tabs {
  play(() => {
    tab = open_planner()
    expect tab.is_visible("There's no route yet")
    _ = set_up_dike()
    search(tab, Request { ..usual_request(), start: march(31), nights: 3 })
    expect tab.is_visible("No inn has 4 beds free on Apr 1 and Apr 2.")
    search(tab, Request { ..usual_request(), nights: 5 })
    expect tab.is_visible("That's too many nights")
    for year in [2026, 9999] {
      search(tab, Request { ..usual_request(), start: Date { year, month: 12, day: 31 } })
      expect tab.is_visible("A tour can't start on that date")
    }

    tab.type("People", "0")
    tab.click("Find the chain")
    expect tab.is_visible("A party has 1 to 60 people.")
  })
}

test "the planner says when the inns with room are in the wrong order" with scenarios, test_tabs {
  play(() => {
    at = set_up_summer()
    offer_beds(at.molen.keeper, at.molen.id, june(10), june(10), 0)
    offer_beds(at.brug.keeper, at.brug.id, june(11), june(11), 0)
    tab = at.ann.open_tab("/plan")
    search(tab, wish(people: 2, start: 10))
    expect tab.is_visible(
      "Some inn has room on each night, but they don't come in order along the route."
    )
    expect tab.texts(css(".alternatives a")) == ["Start on Wed, Jun 9", "Start on Fri, Jun 11"]
  })
}

test "a day may be exactly the limit, and a party may take exactly the beds" with scenarios {
  play(() => {
    agent = set_up_dike().organizer
    exact = Request { ..usual_request(), party_size: 6, daily_limit: 70 }
    expect plan_for(agent, exact).outcome is :fits(_)
    expect plan_for(agent, Request { ..exact, daily_limit: 69.9 }).outcome is :too_long(_)
    expect plan_for(agent, Request { ..exact, party_size: 7 }).outcome
      == :no_room([march(10), march(11)])
  })
}

test "each alternative changes one thing by as little as it can, and has a chain"
    with scenarios, test_tabs {
  play(() => {
    (dike, tab) = (set_up_dike(), open_planner())
    offer_beds(dike.organizer, dike.mill, march(9), march(10), 0)
    search(tab, Request { ..usual_request(), daily_limit: 70 })
    expect tab.texts(css(".alternatives a"))
      == ["Start on Mon, Mar 8", "Start on Thu, Mar 11", "Take 3 nights", "Allow 95.5 km a day"]

    tab.click("Take 3 nights")
    expect tab.value("Nights") == "3" and tab.texts(css(".bar")) == ["40", "30", "65.5", "64.5"]
    expect tab.is_enabled("Book this chain")
    tab.back()
    tab.click("Allow 95.5 km a day")
    expect tab.is_visible("Right at the limit") and tab.is_enabled("Book this chain")
  })
}

test "another start is suggested up to two weeks away, and no further" with scenarios {
  play(() => {
    dike = set_up_dike()
    offer_beds(dike.organizer, dike.mill, march(2), march(29), 0)
    for (day, suggested) in [(15, 1), (16, 30)] {
      request = Request { ..usual_request(), start: march(day), daily_limit: 70 }
      starts = plan_for(dike.organizer, request).alternatives.map(other => other.start.day)
      expect starts.filter(start => start != day) == [suggested]
    }
  })
}

test "as many as 21 nights are suggested, if it takes that many" with scenarios {
  play(() => {
    organizer = signed_in("admin")
    set_length(organizer, 220)
    for number in 1..=21 {
      offer_beds(organizer, add_inn(organizer, "Inn", Km(10 * number)), march(1), march(31), 4)
    }

    request = Request { ..usual_request(), nights: 1, daily_limit: 10 }
    expect plan_for(organizer, request).alternatives
      == [Request { ..request, nights: 21 }, Request { ..request, daily_limit: 110 }]
  })
}

test "no alternative starts in the past" with scenarios {
  play(() => {
    dike = set_up_dike()
    offer_beds(dike.organizer, dike.mill, march(2), march(2), 0)
    wait(24h)
    request = Request { ..usual_request(), start: march(2), daily_limit: 70 }
    expect plan_for(dike.organizer, request).alternatives.all(other => other.start >= march(2))
  })
}

test "the grid has each inn's free beds, and marks the chain" with scenarios, test_tabs {
  play(() => {
    (dike, tab) = (set_up_dike(), open_planner())
    _ = book_best(dike.organizer, "Visser", Request { ..usual_request(), party_size: 2 })
    offer_beds(dike.organizer, dike.ferry, march(11), march(11), 5)
    search(tab, usual_request())
    expect tab.texts(css(".bed-grid td:nth-child(2) .beds")) == ["6", "4 (chosen)", "6", "6"]
    expect tab.texts(css(".bed-grid td:nth-child(3) .beds")) == ["6", "6", "3", "6 (chosen)"]
    expect tab.texts(css(".shade-plain")) == ["3"]
  })
}

test "a plan can't be booked while the form above it says something else"
    with scenarios, test_tabs {
  play(() => {
    (_, tab) = (set_up_dike(), open_planner())
    search(tab, usual_request())
    for size in ["6", "6"] {
      tab.type("People", size)
      expect is_dimmed(tab)
      tab.click("Find the chain")
      expect not is_dimmed(tab)
      expect tab.is_visible("6 people · 2 nights from Wed, Mar 10, 2027")
    }
  })
}
