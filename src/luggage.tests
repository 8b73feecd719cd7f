// Where Arrivals says that a party comes from, and where its luggage goes next.
import calls { Edit }
import test_tabs { BrowserTab, css }
import server/scenarios { TestClient }
import ./arrivals { Fortnight, Place }
import ./beds { offer_beds }
import ./booking { book_best }
import ./changes { confirming }
import ./helpers/dates { june, set_clock }
import ./helpers/summer { set_up_summer, Summer, wish }
import ./inns { change_inn }
import ./main { play }
import ./route { dike_route, RouteDetails }
import ./tours

fn sent_to(host: TestClient) -> Fortnight { host.send(Server.arrivals.fortnight(june(1), none)) }

// A line for each arrival, which begins with its day of June.
pub fn ways_of(host: TestClient) -> List<Text> {
  sent_to(host).evenings.flat_map(evening => evening.arrivals.map(arrival => {
    "{evening.date.day} {arrival.party}: {in_short(arrival.from)} > {in_short(arrival.next)}"
  }))
}

fn in_short(place: Place?) -> Text {
  match (place else return "nothing") {
    :start(name) => "start {name}"
    :inn(inn) => "{inn.name}/{inn.town}/{inn.phone}"
    :finish(name) => "finish {name}"
  }
}

pub const visser_at_molen = "3 Visser: start Amsterdam > Brug/Makkum/0515 222"
pub const visser_at_brug = "4 Visser: Molen/Edam/0299 111 > finish Harlingen"

// Brug is too small for them, so they'd go from Molen to Haven.
fn make_room_for_seven(at: Summer) {
  offer_beds(at.molen.keeper, at.molen.id, june(3), june(3), 8)
  offer_beds(at.haven.keeper, at.haven.id, june(4), june(4), 8)
}

// ## What's sent

test "a keeper and the organizer have a party's places of the nights before and after"
    with scenarios {
  play(() => {
    at = set_up_summer()
    expect ways_of(at.molen.keeper) == [visser_at_molen]
    expect ways_of(at.brug.keeper) == [visser_at_brug]
    expect ways_of(at.organizer) == [visser_at_molen, visser_at_brug]
  })
}

test "each party has its own places, and the inn before learns nothing of the others"
    with scenarios {
  play(() => {
    at = set_up_summer()
    sent = sent_to(at.molen.keeper)
    _ = book_best(at.ann, "Smit", wish(people: 2, start: 4, nights: 1, limit: 100))
    expect ways_of(at.brug.keeper) == [visser_at_brug, "4 Smit: start Amsterdam > finish Harlingen"]

    expect sent_to(at.molen.keeper) == sent
    expect at.molen.keeper.send(Server.arrivals.fortnight(none, at.brug.id)) fails e
      and e.kind is :not_found
    expect at.molen.keeper.send(Server.beds.month(at.brug.id, june(1).year_month())) fails e
      and e.kind is :not_found
  })
}

test "the places follow a change once it's confirmed, and a night that it gave up has none"
    with scenarios {
  play(() => {
    at = set_up_summer()
    make_room_for_seven(at)
    shown = at.plan(wish(people: 7))
    expect shown.plan.outcome is :fits(chain)
      and chain.days.map(day => day.distance) == [40, 65, 55]
    expect ways_of(at.molen.keeper) == [visser_at_molen]

    at.ann.send(confirming(at.visser, shown))
    expect ways_of(at.molen.keeper) == ["3 Visser: start Amsterdam > Haven/Pingjum/"]
    expect ways_of(at.haven.keeper) == [visser_at_brug]
    expect ways_of(at.brug.keeper) == ["4 Visser: nothing > nothing"]
  })
}

test "a night that's taken back has its places again, and a canceled one has none" with scenarios {
  play(() => {
    at = set_up_summer()
    at.change(wish(start: 4))
    expect ways_of(at.molen.keeper)
      == ["3 Visser: nothing > nothing", "4 Visser: start Amsterdam > Brug/Makkum/0515 222"]
    at.change(wish())
    expect ways_of(at.molen.keeper) == [visser_at_molen, "4 Visser: nothing > nothing"]

    at.ann.send(Server.tours.cancel(at.visser))
    expect ways_of(at.molen.keeper)
      == ["3 Visser: nothing > nothing", "4 Visser: nothing > nothing"]
  })
}

test "an inn has its current name and phone, and the route's ends the names that the tour has"
    with scenarios {
  play(() => {
    at = set_up_summer()
    change_inn(at.organizer, at.brug.id, inn => {
      inn.name = "De Oude Brug"
      inn.phone = "0515 999"
    })

    renamed = RouteDetails { ..dike_route(160), start: "Mokum", finish: "Harns" }
    _ = at.organizer.send(Server.route.describe(Edit.of(some(dike_route(160)), some(renamed))))
    expect ways_of(at.molen.keeper) == ["3 Visser: start Amsterdam > De Oude Brug/Makkum/0515 999"]
    expect ways_of(at.brug.keeper) == [visser_at_brug]

    at.change(wish(people: 5))
    expect ways_of(at.molen.keeper) == ["3 Visser: start Mokum > De Oude Brug/Makkum/0515 999"]
    expect ways_of(at.brug.keeper) == ["4 Visser: Molen/Edam/0299 111 > finish Harns"]
  })
}

test "an inn that has moved keeps the town that it had, and a removed one its name too"
    with scenarios {
  play(() => {
    at = set_up_summer()
    set_clock("2027-06-06T09:00:00+02:00")
    change_inn(at.organizer, at.molen.id, inn => {
      inn.town = "Hoorn"
      inn.km = 55
    })

    expect ways_of(at.brug.keeper) == [visser_at_brug]
    at.remove(at.brug)
    expect ways_of(at.molen.keeper) == ["3 Visser: start Amsterdam > Brug/Makkum/"]
  })
}

// ## The page

fn lines_in(tab: BrowserTab) -> List<Text> { tab.texts(css(".place-line")) }

test "Arrivals has two lines for each party, and marks the finish" with scenarios, test_tabs {
  play(() => {
    at = set_up_summer()
    at_molen: List<Text> = ["From: Amsterdam", "Next: Brug, Makkum, 0515 222"]
    at_brug: List<Text> = ["From: Molen, Edam, 0299 111", "Next: Harlingen (the finish)"]
    expect lines_in(at.molen.keeper.open_tab("/arrivals")) == at_molen
    expect lines_in(at.organizer.open_tab("/arrivals")) == at_molen + at_brug

    _ = book_best(at.ann, "Smit", wish(people: 2, start: 4, nights: 1, limit: 100))
    expect lines_in(at.brug.keeper.open_tab("/arrivals"))
      == at_brug + ["From: Amsterdam", "Next: Harlingen (the finish)"]
  })
}

test "an open page follows a change, and leaves no gap for an inn that has no phone"
    with scenarios, test_tabs {
  play(() => {
    at = set_up_summer()
    (molen, brug) = (at.molen.keeper.open_tab("/arrivals"), at.brug.keeper.open_tab("/arrivals"))
    make_room_for_seven(at)
    at.change(wish(people: 7))
    expect molen.is_visible("7 people, was 4")
    expect lines_in(molen) == ["From: Amsterdam", "Next: Haven, Pingjum"]

    expect brug.is_visible("Canceled")
    expect lines_in(brug).is_empty() and not brug.received_text().contains("Haven")

    change_inn(at.organizer, at.haven.id, inn => inn.phone = "  ")
    molen.reload()
    expect lines_in(molen) == ["From: Amsterdam", "Next: Haven, Pingjum"]
  })
}
