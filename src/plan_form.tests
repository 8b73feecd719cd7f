// The form above a plan, on Plan and on "Change the tour".
import test_tabs { BrowserTab, css }
import server/scenarios
import ./booking { book_best }
import ./main { play }
import ./people { invited }
import ./sample { couple, set_up_sample }
import ./tours

fn is_dimmed(tab: BrowserTab) -> Bool { tab.attribute(css(".outcome"), "inert") is not none }

fn find(tab: BrowserTab, label: Str, text: Str) {
  tab.type(label, text)
  tab.click("Find the chain")
}

// ## Back and Forward

fn expect_nights(tab: BrowserTab, nights: Int) {
  expect tab.value("Nights") == "{nights}" and tab.count(css(".bar")) == nights + 1
  expect not is_dimmed(tab) and not tab.has_text(css("body"), "You had typed")
}

// Starts at the plan for 6 nights, and ends at the one for 7.
fn compare_plans(tab: BrowserTab) {
  find(tab, "Nights", "7")
  find(tab, "Nights", "8")
  tab.back()
  expect_nights(tab, 7)
  tab.back()
  expect_nights(tab, 6)
  tab.forward()
  expect_nights(tab, 7)
  tab.type("Nights", "9")
  expect is_dimmed(tab)
  tab.forward()
  expect_nights(tab, 8)
  tab.back()
  expect_nights(tab, 7)
}

test "an agent goes Back to a plan that they've compared, and books it" with scenarios, test_tabs {
  set_time_limit(2m)
  play(() => {
    (_, (ann, _)) = (set_up_sample(), invited("ann", :agent))
    tab = ann.open_tab("/plan?people=2&start=2027-03-31&nights=6&limit=90")
    compare_plans(tab)
    tab.click("Book this chain")
    tab.type("Party name", "Visser")
    tab.click("Book 7 nights")
    expect ann.send(Server.tours.list(:current)).map(tour => tour.nights) == [7]
  })
}

test "an agent goes Back to a change that they've compared, and confirms it"
    with scenarios, test_tabs {
  set_time_limit(2m)
  play(() => {
    (_, (ann, _)) = (set_up_sample(), invited("ann", :agent))
    id = book_best(ann, "Visser", couple(6))
    tab = ann.open_tab("/tours/{id}/change")
    compare_plans(tab)
    tab.click("Confirm the change")
    expect ann.send(Server.tours.one(id)).itinerary.request == couple(7)
  })
}

test "Back drops what was typed, even if it was refused or its plan is the same"
    with scenarios, test_tabs {
  play(() => {
    tab = set_up_sample().open_tab("/plan?nights=6")
    tab.click("Plan")
    find(tab, "Nights", "0")
    expect tab.is_visible("A tour has 1 to 21 nights.")
    tab.back()
    expect_nights(tab, 6)
    expect not tab.is_visible("A tour has 1 to 21 nights.")
  })
}

test "Back replaces a date that's still being typed" with scenarios, test_tabs {
  play(() => {
    tab = set_up_sample().open_tab("/plan?start=2027-03-31")
    find(tab, "Start date", "2027-04-01")
    tab.type("Start date", "2027-04-02")
    tab.back()
    expect tab.value("Start date") == "2027-03-31"
    expect_nights(tab, 6)
    tab.forward()
    expect tab.value("Start date") == "2027-04-01"
    expect_nights(tab, 6)
  })
}
