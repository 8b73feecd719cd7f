import calls { Edit, Seen }
import test_tabs { css }
import server/scenarios { TestClient, becomes_true }
import ./beds { night_in_march, offer_beds }
import ./booking { best_chain, book_best }
import ./helpers/dates { june, march, set_clock }
import ./helpers/dike { keeper_of, set_up_dike, usual_request }
import ./helpers/summer { set_up_summer, vissers }
import ./inns { change_inn, find_inn }
import ./itinerary { Request }
import ./main { play }
import ./people { invited }
import ./roles { Role }
import ./tours { PartyDetails }

pub fn inns_of(keeper: TestClient) -> List<Text> {
  keeper.send(Server.arrivals.fortnight(none, none)).inns.map(inn => inn.name)
}

// The two weeks from June 1.
pub fn evenings_of(host: TestClient, inn_id: Text? = none) -> List<Evening> {
  host.send(Server.arrivals.fortnight(june(1), inn_id)).evenings
}

fn parties_seen(keeper: TestClient, inn_id: Text? = none) -> List<Text> {
  coming = keeper.send(Server.arrivals.fortnight(none, inn_id))
  coming.evenings.flat_map(evening => evening.arrivals.map(arrival => arrival.party))
}

test "an innkeeper sees who comes each evening, and who has canceled" with scenarios, test_tabs {
  play(() => {
    (dike, (ann, _)) = (set_up_dike(), invited("ann", :agent))
    kees = keeper_of(dike, dike.ferry, "kees")
    for (name, party_size) in [("Smit", 1), ("Visser", 3), ("Bakker", 2)] {
      chain = best_chain(ann, Request { ..usual_request(), party_size })
      party = PartyDetails { name, phone: "06 {party_size}", note: "Diet {party_size}" }
      id = ann.send(Server.booking.book(Seen.of(chain), party))
      if name == "Smit" { ann.send(Server.tours.cancel(id)) }
    }

    _ = book_best(ann, "Jansen", Request { ..usual_request(), start: march(1) })
    _ = book_best(ann, "Mulder", Request { ..usual_request(), start: march(14) })

    tab = kees.open_tab("/")
    expect tab.is_visible("Ferry · Mar 1 to Mar 14, 2027")
    expect tab.texts(css(".evening h2")) == ["Tomorrow", "Thu, Mar 11"]
    expect tab.texts(css(".guests")) == ["4 guests", "5 guests"]
    expect tab.texts(css(".evening strong")) == ["Jansen", "Visser", "Bakker", "Smit"]
    expect tab.texts(css(".evening .badge"))
      == ["4 people", "3 people", "2 people", "1 person", "Canceled"]
    expect tab.texts(css(".note")) == ["Diet 3", "Diet 2"]
    expect tab.texts(css(".arrivals > li:first-child .facts li"))
      == ["Riding 65.5 km", "Booked by ann", "Riding 65.5 km", "06 3", "Booked by ann"]
    expect not tab.received_text().contains("06 1")

    tab.click("The next guests come on March 15, 2027")
    expect tab.texts(css(".evening strong")) == ["Mulder"]
    tab.click("Two weeks later")
    expect tab.is_visible("Nobody is booked in these two weeks.")
  })
}

test "innkeepers see only their own guests, and only while the inn is theirs" with scenarios {
  play(() => {
    (dike, (ann, _)) = (set_up_dike(), invited("ann", :agent))
    (kees, tess) = (keeper_of(dike, dike.ferry, "kees"), keeper_of(dike, dike.tulip, "tess"))
    _ = book_best(ann, "Visser", usual_request())
    _ = book_best(ann, "Bakker", Request {
      party_size: 2,
      start: march(5),
      nights: 4,
      daily_limit: 90,
    })

    expect parties_seen(kees) == ["Bakker", "Visser"] and parties_seen(tess) == ["Bakker"]
    expect parties_seen(tess, inn_id: dike.ferry) fails e and e.kind is :not_found
    expect parties_seen(ann) fails e and e.kind is :forbidden

    change_inn(dike.organizer, dike.ferry, inn => inn.keeper_id = none)
    expect parties_seen(kees).is_empty()
  })
}

test "a keeper who loses the role loses the inn's guests and beds, until they're named again"
    with scenarios {
  role = each(Role.newcomer, Role.agent)
  play(() => {
    (dike, (kees, kees_id)) = (set_up_dike(), invited("kees", :innkeeper))
    change_inn(dike.organizer, dike.ferry, inn => inn.keeper_id = kees_id)
    id = book_best(dike.organizer, "Visser", usual_request())
    adding_beds = Server.beds.set_night(dike.ferry, march(11), Edit.of(6, 9))

    _ = dike.organizer.send(Server.people.set_role(kees_id, role))
    expect find_inn(dike.organizer, dike.ferry).details.keeper_id is none
    expect parties_seen(kees) fails e and e.kind is :forbidden
    expect kees.send(Server.tours.one(id)) fails e
      and e.kind == if role is :agent { :not_found } else { :forbidden }
    expect night_in_march(kees, dike.ferry, 11) fails e and e.kind is :forbidden
    expect kees.send(Server.beds.occupancy(none)) fails e and e.kind is :forbidden
    expect kees.send(adding_beds) fails e and e.kind is :forbidden
    expect offer_beds(kees, dike.ferry, march(11), march(12), 9) fails e and e.kind is :forbidden

    _ = dike.organizer.send(Server.people.set_role(kees_id, :innkeeper))
    expect parties_seen(kees).is_empty()
    expect kees.send(adding_beds) fails e and e.kind is :not_found
    change_inn(dike.organizer, dike.ferry, inn => inn.keeper_id = kees_id)
    expect parties_seen(kees) == ["Visser"] and kees.send(adding_beds) == 9
  })
}

test "a keeper who loses the inn that they had chosen isn't told that their other one is empty"
    with scenarios, test_tabs {
  play(() => {
    (dike, (kees, kees_id)) = (set_up_dike(), invited("kees", :innkeeper))
    for id in [dike.mill, dike.ferry] {
      change_inn(dike.organizer, id, inn => inn.keeper_id = kees_id)
    }

    _ = book_best(dike.organizer, "Visser", usual_request())
    tab = kees.open_tab("/arrivals")
    tab.type("Inn", "Ferry")
    change_inn(dike.organizer, dike.ferry, inn => inn.keeper_id = none)
    expect becomes_true(15s, () => not tab.is_visible("Visser"))
    expect not tab.is_visible("Nobody is booked in these two weeks.")
    expect tab.is_visible("That isn't one of your inns.")

    tab.click("Go to the first page")
    expect tab.is_visible("Mill · Mar 1 to Mar 14, 2027") and tab.is_visible("Visser")
  })
}

test "from the day after a tour's last, no innkeeper is sent its phone or note"
    with scenarios, test_tabs {
  play(() => {
    at = set_up_summer()
    arrival = Arrival {
      tour_id: at.visser,
      inn_id: at.molen.id,
      inn: "Molen",
      party: "Visser",
      party_size: 4,
      ride: 40,
      from: :start("Amsterdam"),
      next: :inn(InnAddress { name: "Brug", town: "Makkum", phone: "0515 222" }),
      agent: "ann",
      phone: vissers.phone,
      note: vissers.note,
      is_canceled: false,
    }

    in_full = Evening { date: june(3), guests: 4, arrivals: [arrival] }
    withheld = Evening { ..in_full, arrivals: [Arrival { ..arrival, phone: "", note: "" }] }

    set_clock("2027-06-05T23:59:00+02:00")
    expect evenings_of(at.molen.keeper) == [in_full]
    set_clock("2027-06-06T00:00:00+02:00")
    expect evenings_of(at.molen.keeper) == [withheld]
    change_inn(at.organizer, at.molen.id, inn => inn.keeper_id = at.brug.keeper_id)
    expect evenings_of(at.brug.keeper, inn_id: at.molen.id) == [withheld]
    expect evenings_of(at.organizer, inn_id: at.molen.id) == [in_full]
    expect at.ann.send(Server.tours.one(at.visser)).party == vissers

    tab = at.brug.keeper.open_tab("/arrivals?from=2027-06-03&inn={at.molen.id}")
    expect tab.is_visible("Visser") and tab.is_visible("4 people") and tab.is_visible("4 guests")
    expect tab.texts(css(".facts li")) == ["Riding 40 km", "Booked by ann"]
    expect not tab.received_text().contains(vissers.phone)
    expect not tab.received_text().contains(vissers.note)
  })
}

test "the organizer sees every inn's arrivals, or one's" with scenarios, test_tabs {
  play(() => {
    dike = set_up_dike()
    _ = book_best(dike.organizer, "Visser", usual_request())
    tab = dike.organizer.open_tab("/arrivals")
    expect tab.texts(css(".facts li:first-child")) == ["Mill", "Ferry"]
    tab.type("Inn", "Ferry")
    expect tab.texts(css(".evening h2")) == ["Thu, Mar 11"]
    tab.type("Inn", "All inns")
    expect tab.count(css(".evening")) == 2
  })
}

test "an innkeeper with no inn is told what to do" with scenarios, test_tabs {
  play(() => {
    expect invited("kees", :innkeeper).0.open_tab("/").is_visible("You have no inns yet")
  })
}
