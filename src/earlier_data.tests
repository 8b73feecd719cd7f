// Starts the server on data that only an earlier release could have saved.
import time { Date }
import server/members { PasswordHash }
import server/private_rows { Private }
import server/rules
import server/saved_state { Tx }
import server/scenarios
import server/store
import ./account { signed_in }
import ./changes { change_tour, plan_change }
import ./helpers/dates { june }
import ./helpers/summer { wish }
import ./luggage { visser_at_brug, visser_at_molen, ways_of }
import ./main { play_with }
import ./people { id_of }
import ./roles { Role }
import ./state { BedCount, Inn, Name, Party, Route }
import ./tour { DailyLimit, NightCount, PartySize, Stop }
import ./inns
import ./tours
import ./beds
import ./arrivals { inns_of }

// A tour as it was saved before one could be changed.
data Tour {
  agent_id: Text,
  party_size: PartySize,
  start: Date,
  nights: NightCount,
  daily_limit: DailyLimit,
  route: Route,
  stops: List<Stop>,
  is_canceled: Bool = false,
}

// The tables that State had then, without its rules.
type Unruled {
  names: store.Table<Text, Name> = store.Table(),
  route: Route? = none,
  inns: store.Table<Text, Inn> = store.Table(),
  offers: store.Table<(Text, Date), BedCount> = store.Table(),
  tours: store.Table<Text, Tour> = store.Table(),
  parties: store.Table<Text, Private<Party>> = store.Table(),
}

Unruled is store.Tables

Unruled is saved_state.Stored {
  keeps_members = true
  keeps_jobs = true

  fn rules(_before: Unruled, _after: Unruled, edit _tx: Tx) {}
}

const unruled = saved_state.Database<Unruled>.new()

fn add_person(
  edit db: Unruled,
  edit tx: Tx,
  name: Name,
  role: Role,
  password: PasswordHash,
) -> Text {
  email = "{name}@example.com"
  id = members.add_account(edit tx, email, password, unruled).id
  members.confirm_address(edit tx, id, email, members.allowed_by_app(), unruled)
  members.set_role(edit tx, id, role.rank(), members.allowed_by_app(), unruled)
  db.names.put(id, name)
  id
}

// Molen names an agent, Brug someone who is disabled, and Sluis someone whose invitation was
// withdrawn. Haven's keeper is as they should be.
fn add_rows(edit db: Unruled, edit tx: Tx, password: PasswordHash) {
  ann = add_person(edit db, edit tx, "ann", :agent, password)
  aad = add_person(edit db, edit tx, "aad", :agent, password)
  bep = add_person(edit db, edit tx, "bep", :innkeeper, password)
  cor = add_person(edit db, edit tx, "cor", :innkeeper, password)
  members.disable(edit tx, bep, members.allowed_by_app(), unruled)

  route = Route { name: "Dike Route", start: "Amsterdam", finish: "Harlingen", length: 150 }
  db.route = route
  db.inns.put("molen", Inn { name: "Molen", town: "Edam", km: 50, keeper_id: aad })
  db.inns.put("brug", Inn { name: "Brug", town: "Hoorn", km: 100, keeper_id: bep })
  db.inns.put("haven", Inn { name: "Haven", town: "Makkum", km: 120, keeper_id: cor })
  db.inns.put("sluis", Inn { name: "Sluis", town: "Zurich", km: 130, keeper_id: "withdrawn" })
  for id in ["molen", "brug"] {
    for day in 1..=30 { db.offers.put((id, june(day)), 6) }
  }

  stops: List<Stop> = [
    Stop { inn_id: "molen", inn: "Molen", town: "Edam", km: 50 },
    Stop { inn_id: "brug", inn: "Brug", town: "Hoorn", km: 100 },
  ]
  visser = Tour {
    agent_id: ann,
    party_size: 4,
    start: june(3),
    nights: 2,
    daily_limit: 60,
    route,
    stops,
  }

  db.tours.put("visser", visser)
  db.tours.put("smit", Tour { ..visser, party_size: 2, is_canceled: true })
  db.parties.put("smit", Private(ann, Party { name: "Smit", phone: "06 98" }))
  db.parties.put("visser", Private(ann, Party { name: "Visser", phone: "06 1234", note: "Vegan" }))
}

// These are Molen, Brug and Visser as `set_up_summer` has them.
fn add_summer(edit db: Unruled, edit tx: Tx, password: PasswordHash) {
  route = Route { name: "Dike Route", start: "Amsterdam", finish: "Harlingen", length: 160 }
  db.route = route
  molen = Inn { name: "Molen", town: "Edam", km: 40, phone: "0299 111" }
  brug = Inn { name: "Brug", town: "Makkum", km: 100, phone: "0515 222" }
  var stops = List<Stop>()
  for (id, inn) in [("molen", molen), ("brug", brug)] {
    keeper_id = add_person(edit db, edit tx, id, :innkeeper, password)
    db.inns.put(id, Inn { ..inn, keeper_id })
    for day in 1..=30 { db.offers.put((id, june(day)), 6) }
    stops.push(Stop { inn_id: id, inn: inn.name, town: inn.town, km: inn.km })
  }

  ann = add_person(edit db, edit tx, "ann", :agent, password)
  db.parties.put("visser", Private(ann, Party { name: "Visser" }))
  db.tours.put("visser", Tour {
    agent_id: ann,
    party_size: 4,
    start: june(3),
    nights: 2,
    daily_limit: 65,
    route,
    stops,
  })
}

fn save_rows(program: Str) {
  with saved_state.Store = unruled.open(state.store_options) {
    password = members.hash_password("a-password", unruled)
    unruled.change(rules.no_caller(), (db, tx) => match program {
      "summer" => add_summer(edit db, edit tx, password)
      else => add_rows(edit db, edit tx, password)
    })
  }
}

fn earlier_release(program: Str) -> u8 {
  save_rows(program) catch e { panic("{e}") }
  0
}

test "saved inns that name a former keeper have none, and don't go back to them" with scenarios {
  play_with(earlier_release, () => {
    expect scenarios.run_command("DATA=earlier", program: "earlier").exit_code == 0

    // This start also adds the organizer, which is a change that has to pass the rules.
    scenarios.start(["DATA=earlier"])
    organizer = signed_in("admin")
    listed = organizer.send(Server.inns.list())
    expect listed.map(inn => inn.keeper) == [none, none, some("cor"), none]
    expect listed.count(inn => inn.details.keeper_id is none) == 3

    _ = organizer.send(Server.people.set_role(id_of(organizer, "aad"), :innkeeper))
    _ = organizer.send(Server.people.set_disabled(id_of(organizer, "bep"), false))
    expect organizer.send(Server.inns.list()) == listed
    for name in ["aad", "bep"] { expect inns_of(signed_in(name)).is_empty() }

    booked = signed_in("ann").send(Server.tours.one("visser"))
    expect booked.party.phone == "06 1234" and booked.status is :upcoming
    expect booked.itinerary.days.filter_map(day => day.inn) == ["Molen", "Brug"]
    for (id, day) in [("molen", 3), ("brug", 4)] {
      for night in organizer.send(Server.beds.month(id, june(1).year_month())).nights {
        expect night.offered == 6 and night.booked == if night.date == june(day) { 4 } else { 0 }
      }
    }
  })
}

test "tours that were saved before they could be changed have no history, and can be now"
    with scenarios {
  play_with(earlier_release, () => {
    expect scenarios.run_command("DATA=earlier", program: "earlier").exit_code == 0
    scenarios.start(["DATA=earlier"])
    (organizer, ann) = (signed_in("admin"), signed_in("ann"))
    expect ann.send(Server.tours.list(:current)).map(listed => listed.status)
      == [:canceled, :upcoming]
    for id in ["smit", "visser"] { expect ann.send(Server.tours.one(id)).history.is_empty() }
    expect sizes_at_molen(organizer) == [(4, none, false), (2, none, true)]

    expect plan_change(ann, "smit", wish(people: 2)) fails e and e.kind is :forbidden
    change_tour(ann, "visser", wish(people: 6))
    expect sizes_at_molen(organizer) == [(6, some(4), false), (2, none, true)]
    expect ann.send(Server.tours.one("visser")).history.size == 1
  })
}

test "a tour that was saved before Arrivals had From and Next has them" with scenarios {
  play_with(earlier_release, () => {
    expect scenarios.run_command("DATA=earlier", program: "summer").exit_code == 0
    scenarios.start(["DATA=earlier"])
    expect ways_of(signed_in("molen")) == [visser_at_molen]
    expect ways_of(signed_in("brug")) == [visser_at_brug]
    expect ways_of(signed_in("admin")) == [visser_at_molen, visser_at_brug]
  })
}

// Each arrival's size and earlier size, and whether it's canceled.
fn sizes_at_molen(organizer: scenarios.TestClient) -> List<(Int, Int?, Bool)> {
  organizer.send(Server.arrivals.fortnight(june(1), "molen")).evenings.flat_map(evening => {
    evening.arrivals.map(arrival => (arrival.party_size, arrival.size_before, arrival.is_canceled))
  })
}
