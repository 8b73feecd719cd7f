// Booking and looking after tours, as agents do it on the page.
import test_tabs { BrowserTab, css }
import server/scenarios { TestClient, becomes_true, wait }
import ./beds { offer_beds }
import ./helpers/dates { march }
import ./helpers/dike { booked_on, set_up_dike, usual_request }
import ./helpers/planner { search }
import ./inns { change_inn }
import ./itinerary { Request }
import ./main { play, table_rows }
import ./people { invited }
import ./booking { book_best }

fn start_booking(agent: TestClient, party: Str) -> BrowserTab {
  tab = agent.open_tab("/plan")
  search(tab, usual_request())
  tab.click("Book this chain")
  tab.type("Party name", party)
  tab
}

test "an agent books a chain, and is shown the tour" with scenarios, test_tabs {
  play(() => {
    (dike, (ann, _)) = (set_up_dike(), invited("ann", :agent))
    tab = start_booking(ann, "Visser")
    expect tab.is_visible("Mill → Ferry. The longest day is 70 km.")
    tab.type("Phone on the road", "06 1234")
    tab.type("Note for the inns", "Two e-bikes")
    tab.click("Book 2 nights")
    expect tab.address().starts_with("/tours/") and tab.is_visible("Upcoming")
    expect tab.is_visible("4 people · 2 nights from Wed, Mar 10, 2027")
    expect tab.texts(css(".facts li")) == ["Booked by ann", "06 1234", "Two e-bikes"]
    expect tab.texts(css(".bar")) == ["70", "65.5", "64.5"]
    expect tab.texts(css(".days tbody strong")) == ["Mill", "Ferry"]

    change_inn(dike.organizer, dike.ferry, inn => {
      inn.name = "New Ferry"
      inn.phone = "0517 42"
    })

    expect becomes_true(15s, () => tab.texts(css(".days tbody strong")) == ["Mill", "New Ferry"])
    expect tab.texts(css("tbody tr:has(strong) .phone")).last() == "0517 42"
  })
}

test "of two agents who want the last beds, the slower is told that nothing was booked"
    with scenarios, test_tabs {
  play(() => {
    dike = set_up_dike()
    (anns, bos) = (
      start_booking(invited("ann", :agent).0, "Visser"),
      start_booking(invited("bo", :agent).0, "Bakker"),
    )
    bos.set_network(:late_request(2s))
    bos.click("Book 2 nights")
    anns.click("Book 2 nights")
    expect becomes_true(10s, () => bos.has_text(css("body"), "Nothing was booked."))
    expect anns.address().starts_with("/tours/") and bos.address().starts_with("/plan")
    expect booked_on(dike, 10) == [0, 4, 0, 0] and booked_on(dike, 11) == [0, 0, 4, 0]
  })
}

test "a chain that changes while the agent is typing needs a second press"
    with scenarios, test_tabs {
  play(() => {
    (dike, (ann, _)) = (set_up_dike(), invited("ann", :agent))
    tab = start_booking(ann, "Visser")
    offer_beds(dike.organizer, dike.ferry, march(11), march(11), 0)
    expect becomes_true(15s, () => tab.is_visible("Mill → Tulip. The longest day is 80 km."))
    tab.click("Book 2 nights")
    expect tab.has_text(css("body"), "has changed since") and booked_on(dike, 10) == [0, 0, 0, 0]
    tab.click("Book 2 nights")
    expect booked_on(dike, 11) == [0, 0, 0, 4]
  })
}

test "a tour is booked once, whatever the network does" with scenarios, test_tabs {
  set_time_limit(2m)
  play(() => {
    (dike, (ann, _)) = (set_up_dike(), invited("ann", :agent))
    for id in [dike.mill, dike.ferry] { offer_beds(dike.organizer, id, march(10), march(11), 12) }
    tab = start_booking(ann, "Visser")
    tab.set_network(each(:lost_request(1), :lost_reply(1), :repeat(5s)))
    tab.click("Book 2 nights")
    wait(45s)
    expect tab.address().starts_with("/tours/") and booked_on(dike, 10) == [0, 4, 0, 0]
  })
}

test "a tour is only shown to its agent and the organizer" with scenarios, test_tabs {
  play(() => {
    (dike, (ann, _), (bo, _)) = (set_up_dike(), invited("ann", :agent), invited("bo", :agent))
    address = "/tours/{book_best(ann, "Visser", usual_request())}"
    expect dike.organizer.open_tab(address).title() == "Visser"
    expect bo.open_tab(address).is_visible("That isn't one of your tours.")
  })
}

test "agents list their own tours, and the organizer everyone's" with scenarios, test_tabs {
  play(() => {
    (dike, (ann, _), (bo, _)) = (set_up_dike(), invited("ann", :agent), invited("bo", :agent))
    tab = ann.open_tab("/tours")
    expect tab.is_visible("No tours are coming up.")
    _ = book_best(ann, "Visser", usual_request())
    _ = book_best(bo, "Bakker", Request { ..usual_request(), start: march(5) })
    _ = book_best(ann, "Smit", Request {
      party_size: 2,
      start: march(1),
      nights: 3,
      daily_limit: 99,
    })

    tab.reload()
    expect table_rows(tab, "Tours") == [
      "Smit | Mar 1, 2027 | 3 | 2 | 65.5 km | On the road",
      "Visser | Mar 10, 2027 | 2 | 4 | 70 km | Upcoming",
    ]

    office = dike.organizer.open_tab("/tours")
    expect office.texts(css("tbody a")) == ["Smit", "Bakker", "Visser"]
    expect office.texts(css("tbody .agent")) == ["ann", "bo", "ann"]
  })
}

test "an agent edits a party, and then cancels its tour" with scenarios, test_tabs {
  play(() => {
    (dike, (ann, _)) = (set_up_dike(), invited("ann", :agent))
    _ = book_best(ann, "Visser", usual_request())
    tab = ann.open_tab("/tours")
    tab.click("Visser")
    tab.click("Edit the party")
    tab.type("Party name", "De Vries")
    tab.click("Save")
    expect tab.title() == "De Vries"

    tab.click("Cancel the tour")
    tab.click("Keep the tour")
    expect booked_on(dike, 10) == [0, 4, 0, 0]
    tab.click("Cancel the tour")
    tab.click("Cancel every night")
    expect tab.is_visible("Canceled") and not tab.is_visible("Cancel the tour")
    expect booked_on(dike, 10) == [0, 0, 0, 0] and booked_on(dike, 11) == [0, 0, 0, 0]
  })
}
