// Where Arrivals says that a party comes from, and where its luggage goes next.
import calls { Edit, Seen }
import test_tabs { BrowserTab, css }
import server/scenarios { TestClient, becomes_true }
import ../share/distance { Milestone }
import ./account { signed_in }
import ./arrivals { Fortnight, Place }
import ./beds { offer_beds }
import ./booking { book_best }
import ./changes { confirming, KeptInn, plan_change, wish }
import ./helpers/dates { june, set_clock }
import ./inns { change_inn, find_inn, InnDetails }
import ./itinerary { Request }
import ./main { play }
import ./people { invited }
import ./route { dike_route, RouteDetails, set_length }
import ./tours

// It's June 1, on a route of 160 km. Molen at 40 km offers 8 beds on every night of June, Brug at
// 100 offers 6, and Haven at 105 none. Ann has booked Visser at Molen on June 3 and Brug on June 4.
data Coast {
  organizer: TestClient,
  ann: TestClient,
  molen: KeptInn,
  brug: KeptInn,
  haven: KeptInn,
  visser: Text,
}

fn set_up_coast() -> Coast {
  scenarios.move_clock(24h * 92)
  (organizer, (ann, _)) = (signed_in("admin"), invited("ann", :agent))
  set_length(organizer, 160)
  molen = kept_inn(organizer, "Molen", "Edam", 40, "0299 111")
  brug = kept_inn(organizer, "Brug", "Makkum", 100, "0515 222")
  haven = kept_inn(organizer, "Haven", "Pingjum", 105, "")
  offer_beds(molen.keeper, molen.id, june(1), june(30), 8)
  offer_beds(brug.keeper, brug.id, june(1), june(30), 6)
  Coast { organizer, ann, molen, brug, haven, visser: book_best(ann, "Visser", wish()) }
}

fn kept_inn(organizer: TestClient, name: Str, town: Str, km: Milestone, phone: Str) -> KeptInn {
  (keeper, keeper_id) = invited(name.lower_ascii(), :innkeeper)
  details = InnDetails { name, town, km, phone, keeper_id }
  KeptInn { id: organizer.send(Server.inns.add(details)), keeper }
}

fn Coast.change(self, request: Request) {
  @ann.send(confirming(@visser, plan_change(@ann, @visser, request)))
}

fn sent_to(host: TestClient) -> Fortnight { host.send(Server.arrivals.fortnight(june(1), none)) }

// A line for each arrival, which begins with its day of June.
pub fn ways_of(host: TestClient) -> List<Text> {
  sent_to(host).evenings.flat_map(evening => evening.arrivals.map(arrival => {
    "{evening.date.day} {arrival.party}: {in_short(arrival.from)} > {in_short(arrival.next)}"
  }))
}

fn in_short(place: Place?) -> Text {
  match (place else return "nothing") {
    :start(name) => "start {name}"
    :inn(inn) => "{inn.name}/{inn.town}/{inn.phone}"
    :finish(name) => "finish {name}"
  }
}

pub const visser_at_molen = "3 Visser: start Amsterdam > Brug/Makkum/0515 222"
pub const visser_at_brug = "4 Visser: Molen/Edam/0299 111 > finish Harlingen"

// ## What's sent

test "a keeper and the organizer have a party's places of the nights before and after"
    with scenarios {
  play(() => {
    at = set_up_coast()
    expect ways_of(at.molen.keeper) == [visser_at_molen]
    expect ways_of(at.brug.keeper) == [visser_at_brug]
    expect ways_of(at.organizer) == [visser_at_molen, visser_at_brug]
  })
}

test "each party has its own places, and the inn before learns nothing of the others"
    with scenarios {
  play(() => {
    at = set_up_coast()
    sent = sent_to(at.molen.keeper)
    _ = book_best(at.ann, "Smit", wish(people: 2, start: 4, nights: 1, limit: 100))
    expect ways_of(at.brug.keeper) == [visser_at_brug, "4 Smit: start Amsterdam > finish Harlingen"]

    expect sent_to(at.molen.keeper) == sent
    expect at.molen.keeper.send(Server.arrivals.fortnight(none, at.brug.id)) fails e
      and e.kind is :not_found
    expect at.molen.keeper.send(Server.beds.month(at.brug.id, june(1).year_month())) fails e
      and e.kind is :not_found
  })
}

test "the places follow a change once it's confirmed, and a night that it gave up has none"
    with scenarios {
  play(() => {
    at = set_up_coast()
    offer_beds(at.haven.keeper, at.haven.id, june(4), june(4), 8)
    shown = plan_change(at.ann, at.visser, wish(people: 7))
    expect shown.plan.outcome is :fits(chain)
      and chain.days.map(day => day.distance) == [40, 65, 55]
    expect ways_of(at.molen.keeper) == [visser_at_molen]

    at.ann.send(confirming(at.visser, shown))
    expect ways_of(at.molen.keeper) == ["3 Visser: start Amsterdam > Haven/Pingjum/"]
    expect ways_of(at.haven.keeper) == [visser_at_brug]
    expect ways_of(at.brug.keeper) == ["4 Visser: nothing > nothing"]
  })
}

test "a night that's taken back has its places again, and a canceled one has none" with scenarios {
  play(() => {
    at = set_up_coast()
    at.change(wish(start: 4))
    expect ways_of(at.molen.keeper)
      == ["3 Visser: nothing > nothing", "4 Visser: start Amsterdam > Brug/Makkum/0515 222"]
    at.change(wish())
    expect ways_of(at.molen.keeper) == [visser_at_molen, "4 Visser: nothing > nothing"]

    at.ann.send(Server.tours.cancel(at.visser))
    expect ways_of(at.molen.keeper)
      == ["3 Visser: nothing > nothing", "4 Visser: nothing > nothing"]
  })
}

test "an inn has its current name and phone, and the route's ends the names that the tour has"
    with scenarios {
  play(() => {
    at = set_up_coast()
    change_inn(at.organizer, at.brug.id, inn => {
      inn.name = "De Oude Brug"
      inn.phone = "0515 999"
    })

    renamed = RouteDetails { ..dike_route(160), start: "Mokum", finish: "Harns" }
    _ = at.organizer.send(Server.route.describe(Edit.of(some(dike_route(160)), some(renamed))))
    expect ways_of(at.molen.keeper) == ["3 Visser: start Amsterdam > De Oude Brug/Makkum/0515 999"]
    expect ways_of(at.brug.keeper) == [visser_at_brug]

    at.change(wish(people: 5))
    expect ways_of(at.molen.keeper) == ["3 Visser: start Mokum > De Oude Brug/Makkum/0515 999"]
    expect ways_of(at.brug.keeper) == ["4 Visser: Molen/Edam/0299 111 > finish Harns"]
  })
}

test "an inn that has moved keeps the town that it had, and a removed one its name too"
    with scenarios {
  play(() => {
    at = set_up_coast()
    set_clock("2027-06-06T09:00:00+02:00")
    change_inn(at.organizer, at.molen.id, inn => {
      inn.town = "Hoorn"
      inn.km = 55
    })

    expect ways_of(at.brug.keeper) == [visser_at_brug]
    at.organizer.send(Server.inns.remove(Seen.of(find_inn(at.organizer, at.brug.id))))
    expect ways_of(at.molen.keeper) == ["3 Visser: start Amsterdam > Brug/Makkum/"]
  })
}

// ## The page

fn lines_in(tab: BrowserTab) -> List<Text> { tab.texts(css(".place-line")) }

test "Arrivals has two lines for each party, and marks the finish" with scenarios, test_tabs {
  play(() => {
    at = set_up_coast()
    at_molen: List<Text> = ["From: Amsterdam", "Next: Brug, Makkum, 0515 222"]
    at_brug: List<Text> = ["From: Molen, Edam, 0299 111", "Next: Harlingen (the finish)"]
    expect lines_in(at.molen.keeper.open_tab("/arrivals")) == at_molen
    expect lines_in(at.organizer.open_tab("/arrivals")) == at_molen + at_brug

    _ = book_best(at.ann, "Smit", wish(people: 2, start: 4, nights: 1, limit: 100))
    expect lines_in(at.brug.keeper.open_tab("/arrivals"))
      == at_brug + ["From: Amsterdam", "Next: Harlingen (the finish)"]
  })
}

test "an open page follows a change, and leaves no gap for an inn that has no phone"
    with scenarios, test_tabs {
  play(() => {
    at = set_up_coast()
    (molen, brug) = (at.molen.keeper.open_tab("/arrivals"), at.brug.keeper.open_tab("/arrivals"))
    offer_beds(at.haven.keeper, at.haven.id, june(4), june(4), 8)
    at.change(wish(people: 7))
    expect becomes_true(15s, () => molen.is_visible("7 people, was 4"))
    expect lines_in(molen) == ["From: Amsterdam", "Next: Haven, Pingjum"]

    expect becomes_true(15s, () => brug.is_visible("Canceled"))
    expect lines_in(brug).is_empty() and not brug.received_text().contains("Haven")

    change_inn(at.organizer, at.haven.id, inn => inn.phone = "  ")
    molen.reload()
    expect lines_in(molen) == ["From: Amsterdam", "Next: Haven, Pingjum"]
  })
}

test "the longest name, town and phone fit a screen that's 320 pixels wide"
    with scenarios, test_tabs {
  set_time_limit(3m)
  play(() => {
    at = set_up_coast()
    (name, town, phone) = ("W".repeat(100), "M".repeat(100), "0".repeat(40))
    change_inn(at.organizer, at.brug.id, inn => {
      inn.name = name
      inn.town = town
      inn.phone = phone
    })

    for host in [at.molen.keeper, at.brug.keeper, at.organizer] {
      tab = host.open_tab("/arrivals")
      tab.resize(320, 800)
      for part in ["html", "main", ".evening", ".place-line"] {
        expect not tab.overflows_horizontally(css(part))
      }
    }

    expect lines_in(at.molen.keeper.open_tab("/arrivals"))[1] == "Next: {name}, {town}, {phone}"
  })
}
