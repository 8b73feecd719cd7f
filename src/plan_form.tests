// The form above a plan, on Plan and on "Change the tour".
import calls { Edit }
import test_tabs { BrowserTab, css }
import server/scenarios { becomes_true }
import ./beds { offer_beds }
import ./booking { book_best }
import ./helpers/dates { june }
import ./helpers/planner { entries, find, is_dimmed }
import ./helpers/summer { set_up_summer, Summer, vissers, wish }
import ./itinerary { Request }
import ./main { play }
import ./people { invited }
import ./sample { couple, set_up_sample }
import ./tours { PartyDetails }

// ## Back and Forward

fn expect_nights(tab: BrowserTab, nights: Int) {
  expect tab.value("Nights") == "{nights}" and tab.count(css(".bar")) == nights + 1
  expect not is_dimmed(tab) and not tab.has_text(css("body"), "You had typed")
}

// Starts at the plan for 6 nights, and ends at the one for 7.
fn compare_plans(tab: BrowserTab) {
  find(tab, "Nights", "7")
  find(tab, "Nights", "8")
  tab.back()
  expect_nights(tab, 7)
  tab.back()
  expect_nights(tab, 6)
  tab.forward()
  expect_nights(tab, 7)
  tab.type("Nights", "9")
  expect is_dimmed(tab)
  tab.forward()
  expect_nights(tab, 8)
  tab.back()
  expect_nights(tab, 7)
}

test "an agent goes Back to a plan that they've compared, and books it" with scenarios, test_tabs {
  set_time_limit(2m)
  play(() => {
    (_, (ann, _)) = (set_up_sample(), invited("ann", :agent))
    tab = ann.open_tab("/plan?people=2&start=2027-03-31&nights=6&limit=90")
    compare_plans(tab)
    tab.click("Book this chain")
    tab.type("Party name", "Visser")
    tab.click("Book 7 nights")
    expect ann.send(Server.tours.list(:current)).map(tour => tour.nights) == [7]
  })
}

test "an agent goes Back to a change that they've compared, and confirms it"
    with scenarios, test_tabs {
  set_time_limit(2m)
  play(() => {
    (_, (ann, _)) = (set_up_sample(), invited("ann", :agent))
    id = book_best(ann, "Visser", couple(6))
    tab = ann.open_tab("/tours/{id}/change")
    compare_plans(tab)
    tab.click("Confirm the change")
    expect ann.send(Server.tours.one(id)).itinerary.request == couple(7)
  })
}

test "Back drops what was typed, even if it was refused or its plan is the same"
    with scenarios, test_tabs {
  play(() => {
    tab = set_up_sample().open_tab("/plan?nights=6")
    tab.click("Plan")
    find(tab, "Nights", "0")
    expect tab.is_visible("A tour has 1 to 21 nights.")
    tab.back()
    expect_nights(tab, 6)
    expect not tab.is_visible("A tour has 1 to 21 nights.")
  })
}

test "Back replaces a date that's still being typed" with scenarios, test_tabs {
  play(() => {
    tab = set_up_sample().open_tab("/plan?start=2027-03-31")
    find(tab, "Start date", "2027-04-01")
    tab.type("Start date", "2027-04-02")
    tab.back()
    expect tab.value("Start date") == "2027-03-31"
    expect_nights(tab, 6)
    tab.forward()
    expect tab.value("Start date") == "2027-04-01"
    expect_nights(tab, 6)
  })
}

// ## When someone else changes the tour

fn open_change(at: Summer) -> BrowserTab { at.ann.open_tab("/tours/{at.visser}/change") }

// The first press saves nothing, and the second saves this request.
fn expect_second_press_saves(at: Summer, tab: BrowserTab, request: Request) {
  changes_before = at.tour().history.size
  tab.click("Confirm the change")
  expect tab.has_text(css("body"), "changed since") and at.tour().history.size == changes_before
  tab.click("Confirm the change")
  expect at.tour().itinerary.request == request
}

test "a change of size doesn't undo the organizer's move" with scenarios, test_tabs {
  play(() => {
    at = set_up_summer()
    tab = open_change(at)
    find(tab, "People", "5")
    at.change(wish(start: 20), by: at.organizer)
    expect entries(tab) == ["5", "2027-06-20", "2", "65"]
    expect tab.is_visible("5 people · 2 nights from Sun, Jun 20, 2027")
    expect_second_press_saves(at, tab, wish(people: 5, start: 20))
    expect at.tour().history.size == 2 and at.booked() == ["Molen 20: 5", "Brug 21: 5"]

    tab.click("Change the tour")
    find(tab, "Start date", "2027-06-03")
    tab.click("Confirm the change")
    expect at.booked() == ["Molen 3: 5", "Brug 4: 5"]
  })
}

test "after a reload, a planned start stays and the size follows the tour"
    with scenarios, test_tabs {
  play(() => {
    at = set_up_summer()
    tab = open_change(at)
    find(tab, "Start date", "2027-06-10")
    at.change(wish(people: 3, start: 20), by: at.organizer)
    tab.reload()
    expect entries(tab) == ["3", "2027-06-10", "2", "65"]
    expect tab.is_visible("3 people · 2 nights from Thu, Jun 10, 2027")
  })
}

test "the form follows a move that's made before the chain is found" with scenarios, test_tabs {
  play(() => {
    at = set_up_summer()
    tab = open_change(at)
    tab.type("People", "5")
    at.change(wish(start: 20), by: at.organizer)
    expect entries(tab) == ["5", "2027-06-20", "2", "65"] and is_dimmed(tab)
    tab.click("Find the chain")
    tab.click("Confirm the change")
    expect at.tour().itinerary.request == wish(people: 5, start: 20)
  })
}

test "taking a suggestion alters just its own value" with scenarios, test_tabs {
  play(() => {
    at = set_up_summer()
    tab = open_change(at)
    find(tab, "Nights", "1")
    tab.click("Allow 100 km a day")
    at.change(wish(start: 20), by: at.organizer)
    expect tab.texts(css(".bar")) == ["100", "60"]
    expect_second_press_saves(at, tab, wish(start: 20, nights: 1, limit: 100))
    expect at.booked() == ["Brug 20: 4"]
  })
}

test "a value that's typed as the tour has it follows the tour" with scenarios, test_tabs {
  play(() => {
    at = set_up_summer()
    tab = open_change(at)
    find(tab, "Start date", "2027-06-10")
    tab.type("People", "5")
    tab.type("Daily limit in km", "65.0")
    tab.type("Start date", "2027-06-03")
    at.change(wish(start: 20, limit: 70), by: at.organizer)
    expect entries(tab) == ["5", "2027-06-20", "2", "70"]
    tab.press("enter")
    expect entries(tab) == ["5", "2027-06-20", "2", "70"] and not is_dimmed(tab)

    tab.focus("Start date")
    at.change(wish(start: 21, limit: 70), by: at.organizer)
    expect entries(tab) == ["5", "2027-06-21", "2", "70"]
    expect_second_press_saves(at, tab, wish(people: 5, start: 21, limit: 70))
  })
}

test "an altered value stays, even if the tour has it too for a while" with scenarios, test_tabs {
  play(() => {
    at = set_up_summer()
    tab = open_change(at)
    tab.type("People", "5")
    at.change(wish(people: 5), by: at.organizer)
    find(tab, "Nights", "1")
    tab.click("Allow 100 km a day")
    at.change(wish(people: 3), by: at.organizer)
    expect entries(tab) == ["5", "2027-06-03", "1", "100"]
  })
}

test "Back to a plan has the tour's new values for what wasn't altered" with scenarios, test_tabs {
  play(() => {
    at = set_up_summer()
    tab = open_change(at)
    find(tab, "People", "5")
    find(tab, "Start date", "2027-06-10")
    at.change(wish(start: 20), by: at.organizer)
    tab.back()
    expect entries(tab) == ["5", "2027-06-20", "2", "65"] and not is_dimmed(tab)
    expect tab.is_visible("5 people · 2 nights from Sun, Jun 20, 2027")
  })
}

test "a press is stopped even if the plan had no beds in between" with scenarios, test_tabs {
  play(() => {
    at = set_up_summer()
    offer_beds(at.organizer, at.molen.id, june(10), june(10), 4)
    tab = open_change(at)
    find(tab, "People", "5")
    at.change(wish(start: 10), by: at.organizer)
    expect not tab.is_visible("Confirm the change")
    at.change(wish(start: 20), by: at.organizer)
    expect_second_press_saves(at, tab, wish(people: 5, start: 20))
  })
}

test "an edit to the party doesn't stop a press, and the printout leaves the change out"
    with scenarios, test_tabs {
  play(() => {
    at = set_up_summer()
    tab = open_change(at)
    find(tab, "People", "5")
    edited = PartyDetails { ..vissers, name: "De Visser", note: "Two vegans" }
    _ = at.organizer.send(Server.tours.edit_party(at.visser, Edit.of(vissers, edited)))
    expect becomes_true(15s, () => tab.is_visible("Change the tour for De Visser"))
    tab.click("Confirm the change")
    expect at.tour().itinerary.request == wish(people: 5)
    expect tab.is_visible("Changes") and tab.is_visible("Cancel the tour")

    tab.set_printing(true)
    expect tab.is_visible("Molen") and tab.is_visible("Brug")
    expect not tab.is_visible("Changes") and not tab.is_visible("Cancel the tour")
  })
}

test "a link that has all four values alters them all, at the first press"
    with scenarios, test_tabs {
  play(() => {
    at = set_up_summer()
    at.change(wish(start: 20), by: at.organizer)
    tab = at.ann.open_tab("/tours/{at.visser}/change?people=5&start=2027-06-03&nights=2&limit=65")
    tab.click("Confirm the change")
    expect at.tour().itinerary.request == wish(people: 5)
  })
}
