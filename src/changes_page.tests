// Changing a tour, as agents do it on the page.
import calls { Edit }
import test_tabs { BrowserTab, css }
import server/scenarios { becomes_true, wait }
import ./helpers/planner { entries, is_dimmed, search }
import ./helpers/summer { set_up_summer, Summer, wish }
import ./itinerary { Request }
import ./main { play }
import ./route { dike_route, RouteDetails }
import ./tours

fn show_change(at: Summer, request: Request) -> BrowserTab {
  tab = at.ann.open_tab("/tours/{at.visser}/change")
  search(tab, request)
  tab
}

// The nights that are kept, new and given up.
fn compared(tab: BrowserTab) -> List<List<Text>> {
  ["Kept", "New", "Given up"].map(label => tab.texts(css(".comparison [aria-label='{label}'] li")))
}

test "an agent adds two riders, and is back at the same tour" with scenarios, test_tabs {
  play(() => {
    at = set_up_summer()
    tab = at.ann.open_tab("/tours/{at.visser}")
    tab.click("Change the tour")
    expect entries(tab) == ["4", "2027-06-03", "2", "65"]
    expect tab.is_visible("There's nothing to change") and not tab.is_visible("Confirm the change")

    tab.type("People", "6")
    expect is_dimmed(tab)
    tab.click("Find the chain")
    expect tab.is_visible("The longest day stays at 60 km.")
    expect compared(tab) == [["Thu, Jun 3 Molen", "Fri, Jun 4 Brug"], ["None"], ["None"]]
    expect tab.texts(css(".bar")) == ["40", "60", "60"]
    expect tab.texts(css(".bed-grid td:nth-child(2) .beds")) == ["6 (chosen)", "0", "6", "0"]
    expect at.booked() == ["Molen 3: 4", "Brug 4: 4"]

    tab.click("Confirm the change")
    expect tab.address() == "/tours/{at.visser}"
    expect tab.is_visible("6 people · 2 nights from Thu, Jun 3, 2027")
    expect tab.count(css(".history article")) == 1 and at.booked() == ["Molen 3: 6", "Brug 4: 6"]

    at.ann.send(Server.tours.cancel(at.visser))
    expect becomes_true(15s, () => not tab.is_visible("Change the tour"))
  })
}

test "a better chain for the same values can be read and confirmed on a phone"
    with scenarios, test_tabs {
  play(() => {
    at = set_up_summer()
    at.veer.open()
    at.haven.open()
    tab = at.ann.open_tab("/tours/{at.visser}/change")
    tab.resize(320, 700)
    expect tab.is_visible("The longest day goes down from 60 km to 55 km.")
    expect compared(tab) == [
      ["None"],
      ["Thu, Jun 3 Veer", "Fri, Jun 4 Haven"],
      ["Thu, Jun 3 Molen", "Fri, Jun 4 Brug"],
    ]
    expect not tab.overflows_horizontally(css(".comparison"))
    tab.click("Confirm the change")
    expect tab.texts(css(".days tbody strong")) == ["Veer", "Haven"]
    expect not tab.overflows_horizontally(css(".history article"))
  })
}

test "a change that's over the limit can't be confirmed, and its suggestions are for the same tour"
    with scenarios, test_tabs {
  play(() => {
    at = set_up_summer()
    tab = show_change(at, wish(nights: 1))
    expect tab.is_visible("No chain keeps every day within 65 km")
    expect tab.texts(css(".bar.over")) == ["100"] and not tab.is_visible("Confirm the change")
    expect tab.is_visible("The longest day goes up from 60 km to 100 km.")
    expect tab.texts(css(".alternatives a")) == ["Take 2 nights", "Allow 100 km a day"]

    tab.click("Allow 100 km a day")
    tab.click("Confirm the change")
    expect at.booked() == ["Brug 3: 4"]
  })
}

test "a change is made once whatever the network does, and another screen's plan is then refused"
    with scenarios, test_tabs {
  set_time_limit(2m)
  play(() => {
    at = set_up_summer()
    (first, second) = (show_change(at, wish(people: 5)), show_change(at, wish(people: 3)))
    first.set_network(each(:lost_request(1), :lost_reply(1), :repeat(5s)))
    first.click("Confirm the change")
    wait(45s)
    expect first.address() == "/tours/{at.visser}"

    second.click("Confirm the change")
    expect second.has_text(css("body"), "has changed since")
    expect at.tour().history.size == 1 and at.booked() == ["Molen 3: 5", "Brug 4: 5"]
  })
}

test "a confirmation that arrives after another change is refused, and says so"
    with scenarios, test_tabs {
  play(() => {
    at = set_up_summer()
    tab = show_change(at, wish(people: 3))
    tab.set_network(:late_request(2s))
    tab.click("Confirm the change")
    at.change(wish(people: 5))
    expect tab.has_text(css("body"), "This tour has been changed since")
    expect at.tour().history.size == 1 and at.booked() == ["Molen 3: 5", "Brug 4: 5"]
  })
}

test "an open plan is withdrawn when its tour is canceled" with scenarios, test_tabs {
  play(() => {
    at = set_up_summer()
    tab = show_change(at, wish(people: 5))
    at.organizer.send(Server.tours.cancel(at.visser))
    expect becomes_true(15s, () => tab.is_visible("This tour is canceled, so it can't be changed."))
    expect not tab.is_visible("Confirm the change")
  })
}

test "one press cancels a tour that was moved while the question was open"
    with scenarios, test_tabs {
  play(() => {
    at = set_up_summer()
    tab = at.ann.open_tab("/tours/{at.visser}")
    tab.click("Cancel the tour")
    expect tab.is_visible("Cancel the tour for Visser?")
    at.change(wish(start: 20), by: at.organizer)
    tab.click("Cancel every night")
    expect at.tour().status is :canceled and at.tour().itinerary.request == wish(start: 20)
    expect at.booked().is_empty()
  })
}

test "a new name for the finish is nothing to change, and comes with the next change"
    with scenarios, test_tabs {
  play(() => {
    at = set_up_summer()
    renamed = RouteDetails { ..dike_route(160), finish: "Franeker" }
    _ = at.organizer.send(Server.route.describe(Edit.of(some(dike_route(160)), some(renamed))))
    tab = at.ann.open_tab("/tours/{at.visser}/change")
    expect tab.is_visible("There's nothing to change") and not tab.is_visible("Confirm the change")
    expect at.change(wish()) fails e and e.kind is :invalid
    expect at.tour().itinerary.days.last()?.to == "Harlingen"

    search(tab, wish(people: 5))
    tab.click("Confirm the change")
    expect at.tour().itinerary.days.last()?.to == "Franeker"
  })
}
