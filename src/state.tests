// These tests break each rule in `State.rules` on purpose. The mutations never do, so nothing else
// would notice if a rule were weakened or removed.
import ./helpers/dates { march }

fn route_of(length: Milestone) -> Route {
  Route { name: "Dike Route", start: "Amsterdam", finish: "Harlingen", length }
}

// One night, on March 20.
fn tour_of(agent_id: Str, party_size: tour.PartySize, inn_id: Str) -> Tour {
  km: Milestone = if inn_id == "swan" { 40 } else { 70 }
  stops: List<tour.Stop> = [tour.Stop { inn_id, inn: "An inn", town: "A town", km }]
  Tour {
    agent_id,
    party_size,
    start: march(20),
    nights: 1,
    daily_limit: 80,
    route: route_of(100),
    stops,
  }
}

fn add_tour(edit db: State, id: Str, booked: Tour) {
  db.tours.put(id, booked)
  db.parties.put(id, Private(booked.agent_id, Party { name: "Visser" }))
}

// The Swan makes the better chain, and Ann has booked 4 of its 6 beds.
fn sample_state(keeper_id: Text?) -> State {
  var sample = State { route: route_of(100) }
  sample.inns.insert("swan", Inn { name: "De Zwaan", town: "Edam", km: 40, keeper_id })
  sample.inns.insert("ferry", Inn { name: "Het Veer", town: "Hoorn", km: 70 })
  for inn_id in ["swan", "ferry"] {
    for day in [9, 20] { sample.offers.put((inn_id, march(day)), 6) }
  }

  add_tour(edit sample, "first", tour_of("ann", 4, "swan"))
  sample
}

fn cancel(edit db: State) {
  _ = db.tours.update("first", booked => { booked.is_canceled = true })
}

// Saves `wanted` as the first tour's next revision, with all that goes with that.
fn change_tour(edit db: State, user_id: Str, wanted: Tour) {
  before = db.tours.get("first") else panic("the sample has it")
  after = Tour { ..wanted, revision: before.revision + 1 }
  db.tours.put("first", after)
  at = march(10).start_of_day()
  db.changes.put(("first", after.revision), Change { at, user_id, before, after })
}

fn change_by(user_id: Str, role: Role) -> saved_state.Tx {
  saved_state.fake_tx(user_id, march(10).start_of_day(), role.rank())
}

// Returns accounts that have only Kees's, and his id.
fn accounts_with_kees(role: Role, is_disabled: Bool = false) -> (members.Members, Text) {
  var tx = change_by("olga", :organizer)
  id = members.add_account(edit tx, "kees", members.no_password(), database).id
  members.set_role(edit tx, id, role.rank(), members.allowed_by_app(), database)
  if is_disabled {
    members.disable(edit tx, id, members.allowed_by_app(), database)
  }

  (tx.members, id)
}

// Returns the name of the rule that this edit of the sample breaks on March 10, if any. Kees keeps
// the Swan.
fn broken_by(user_id: Str, role: Role, make_edit: fn(edit State)) -> Text? {
  (accounts, kees) = accounts_with_kees(:innkeeper)
  tx = change_by(if user_id == "kees" { kees[..] } else { user_id }, role)
  broken_rule(sample_state(kees), accounts, tx, make_edit)
}

fn broken_rule(
  before: State,
  accounts: members.Members,
  take tx: saved_state.Tx,
  make_edit: fn(edit State),
) -> Text? {
  var after = copy before
  tx.members = copy accounts
  make_edit(edit after)
  saved_state.run_rules(before, after, edit tx)
  tx.broken_rule.map(rule => Text(rule.text()))
}

test "only the organizer sets someone else's name" {
  expect broken_by("ann", :agent, db => db.names.put("ann", "Ann")) is none
  expect broken_by("olga", :organizer, db => db.names.put("ann", "Ann")) is none
  expect broken_by("bo", :agent, db => db.names.put("ann", "Ann"))
    == "only the organizer sets someone else's name"
}

test "only the organizer changes the route" {
  rule = "only the organizer changes the route"
  role = each(Role.newcomer, Role.innkeeper, Role.agent)
  mill = Inn { name: "De Molen", town: "Hoorn", km: 60 }
  expect broken_by("olga", :organizer, db => db.inns.put("mill", mill)) is none
  expect broken_by("bo", role, db => db.inns.put("mill", mill)) == rule
  expect broken_by("bo", role, db => db.inns.remove("ferry")) == rule
  expect broken_by("bo", role, db => db.route = route_of(120)) == rule
  expect broken_by("bo", role, db => db.inns.put("swan", swan_with_no_keeper)) == rule
}

const swan_with_no_keeper = Inn { name: "De Zwaan", town: "Edam", km: 40 }

test "a start may take a former keeper off an inn, and change nothing else about it" {
  (accounts, kees) = accounts_with_kees(:agent)
  for (phone, broken) in [("", none), ("0299 1", some("only the organizer changes the route"))] {
    swan = Inn { ..swan_with_no_keeper, phone }
    tx = change_by("", :newcomer)
    expect broken_rule(sample_state(kees), accounts, tx, db => db.inns.put("swan", swan)) == broken
  }
}

test "only an enabled innkeeper is named on an inn" {
  rule = "only an enabled innkeeper is named on an inn"
  (role, is_disabled) = (each(Role.all), each(false, true))
  (accounts, kees) = accounts_with_kees(role, is_disabled: is_disabled)
  mill = Inn { name: "De Molen", town: "Hoorn", km: 70, keeper_id: kees }
  for id in ["mill", "ferry"] {
    tx = change_by("olga", :organizer)
    expect broken_rule(sample_state(none), accounts, tx, db => db.inns.put(id, mill))
      == if role is :innkeeper and not is_disabled { none } else { some(rule) }
  }
}

test "no inn is left with a former keeper" {
  rule = "no inn is left with a former keeper"
  (role, is_disabled) = (each(Role.all), each(false, true))
  (accounts, kees) = accounts_with_kees(role, is_disabled: is_disabled)
  expect broken_rule(sample_state(kees), accounts, change_by("olga", :organizer), _ => {})
    == if role is :innkeeper and not is_disabled { none } else { some(rule) }
  expect broken_rule(sample_state("gone"), accounts, change_by("olga", :organizer), _ => {}) == rule
}

test "a change of keeper changes no beds and no tour" {
  also = each("nothing", "beds", "tour", "party")
  broken = broken_by("olga", :organizer, db => {
    db.inns.put("swan", swan_with_no_keeper)
    if also == "beds" { db.offers.put(("swan", march(20)), 9) }
    if also == "tour" { cancel(edit db) }
    if also == "party" {
      db.parties.put("first", Private("ann", Party { name: "Bakker" }))
    }
  })

  rule = "a change of keeper changes no beds and no tour"
  expect broken == if also == "nothing" { none } else { some(rule) }
}

test "every inn lies between the start and the finish" {
  rule = "every inn lies between the start and the finish"
  far = Inn { name: "De Molen", town: "Hoorn", km: 100 }
  expect broken_by("olga", :organizer, db => db.inns.put("mill", far)) == rule
  for route in [some(route_of(70)), none] {
    expect broken_by("olga", :organizer, db => {
      cancel(edit db)
      db.route = route
    }) == rule
  }
}

test "only its keeper or the organizer sets an inn's beds" {
  night = (Text("swan"), march(20))
  expect broken_by("kees", :innkeeper, db => db.offers.put(night, 9)) is none
  expect broken_by("olga", :organizer, db => db.offers.put(night, 9)) is none
  expect broken_by("bo", :innkeeper, db => db.offers.put(night, 9))
    == "only its keeper or the organizer sets an inn's beds"
}

test "a keeper who has lost that role can't set the beds of an inn that still names them" {
  role = each(Role.newcomer, Role.agent)
  expect broken_by("kees", role, db => db.offers.put(("swan", march(20)), 9))
    == "only its keeper or the organizer sets an inn's beds"
}

test "the beds of a past night can't be changed" {
  expect broken_by("kees", :innkeeper, db => db.offers.put(("swan", march(10)), 9)) is none
  expect broken_by("kees", :innkeeper, db => db.offers.put(("swan", march(9)), 9))
    == "the beds of a past night can't be changed"
}

test "only agents book tours, each in their own name" {
  rule = "only agents book tours, each in their own name"
  bos = tour_of("bo", 2, "swan")
  expect broken_by("bo", :agent, db => add_tour(edit db, "second", bos)) is none
  expect broken_by("bo", :innkeeper, db => add_tour(edit db, "second", bos)) == rule
  expect broken_by("ann", :agent, db => add_tour(edit db, "second", bos)) == rule
}

test "only its agent or the organizer changes a tour" {
  rule = "only its agent or the organizer changes a tour"
  renamed = Private("ann", Party { name: "Bakker" })
  expect broken_by("ann", :agent, db => cancel(edit db)) is none
  expect broken_by("olga", :organizer, db => cancel(edit db)) is none
  expect broken_by("bo", :agent, db => cancel(edit db)) == rule
  expect broken_by("bo", :agent, db => change_tour(edit db, "bo", tour_of("ann", 5, "swan")))
    == rule
  expect broken_by("bo", :agent, db => db.parties.put("first", renamed)) == rule
}

test "an agent who has lost that role can't change the tours that they booked" {
  rule = "only its agent or the organizer changes a tour"
  role = each(Role.newcomer, Role.innkeeper)
  renamed = Private("ann", Party { name: "Bakker" })
  expect broken_by("ann", :agent, db => db.parties.put("first", renamed)) is none
  expect broken_by("ann", role, db => db.parties.put("first", renamed)) == rule
  expect broken_by("ann", role, db => cancel(edit db)) == rule
}

test "all that can happen to a booked tour is that it's canceled, or changed on record" {
  rule = "all that can happen to a booked tour is that it's canceled, or changed on record"
  expect broken_by("ann", :agent, db => db.tours.put("first", tour_of("ann", 5, "swan"))) == rule
  expect broken_by("ann", :agent, db => db.tours.remove("first")) == rule

  larger = tour_of("ann", 5, "swan")
  expect broken_by("ann", :agent, db => change_tour(edit db, "ann", larger)) is none
  expect broken_by("olga", :organizer, db => change_tour(edit db, "olga", larger)) is none
  expect broken_by("olga", :organizer, db => change_tour(edit db, "ann", larger)) == rule
  for wanted in [Tour { ..larger, agent_id: "olga" }, Tour { ..larger, is_canceled: true }] {
    expect broken_by("olga", :organizer, db => change_tour(edit db, "olga", wanted)) == rule
  }

  expect broken_after(db => cancel(edit db), db => change_tour(edit db, "ann", larger)) == rule
}

// The rule that Ann breaks by the second edit, once the sample has had the first.
fn broken_after(prepare: fn(edit State), make_edit: fn(edit State)) -> Text? {
  var before = sample_state(none)
  prepare(edit before)
  broken_rule(before, accounts_with_kees(:innkeeper).0, change_by("ann", :agent), make_edit)
}

test "a tour's history only gains the changes that are made" {
  forgery = each("removal", "edit", "addition")
  broken = broken_after(
    db => change_tour(edit db, "ann", tour_of("ann", 5, "swan")),
    db => {
      made = db.changes.get(("first", 1)) else panic("it was changed")
      match forgery {
        "removal" => db.changes.remove(("first", 1))
        "edit" => db.changes.put(("first", 1), Change { ..made, user_id: "bo" })
        else => db.changes.put(("first", 2), made)
      }
    },
  )

  expect broken == "a tour's history only gains the changes that are made"
}

test "a tour isn't booked, changed or canceled after its start date" {
  late = Tour { ..tour_of("bo", 2, "swan"), start: march(9) }
  rule = "a tour isn't booked, changed or canceled after its start date"
  expect broken_by("bo", :agent, db => add_tour(edit db, "second", late)) == rule

  (coming, started) = (tour_of("ann", 4, "swan"), Tour { ..late, agent_id: "ann" })
  expect broken_by("ann", :agent, db => change_tour(edit db, "ann", started)) == rule
  expect broken_after(
    db => db.tours.put("first", started),
    db => change_tour(edit db, "ann", coming),
  ) == rule
}

test "a tour is booked or changed to the best chain" {
  rule = "a tour is booked or changed to the best chain"
  expect broken_by("bo", :agent, db => add_tour(edit db, "second", tour_of("bo", 3, "ferry")))
    is none
  expect broken_by("bo", :agent, db => add_tour(edit db, "second", tour_of("bo", 2, "ferry")))
    == rule
  expect broken_by("bo", :agent, db => add_tour(edit db, "second", tour_of("bo", 3, "nowhere")))
    == rule

  // The Swan only has room for six because Ann's own four beds are there.
  expect broken_by("ann", :agent, db => change_tour(edit db, "ann", tour_of("ann", 6, "ferry")))
    == rule
}

test "a chain that's better by a hundred meters is noticed, though it shares a full inn" {
  stops: List<tour.Stop> = [
    tour.Stop { inn_id: "swan", inn: "An inn", town: "A town", km: 40 },
    tour.Stop { inn_id: "ferry", inn: "An inn", town: "A town", km: 70 },
  ]

  // The first day is the longest, so only an earlier inn with room on the first night is better.
  (at, beds, is_better) = each((399, 2, true), (399, 1, false), (400, 2, false), (300, 2, false))
  broken = broken_by("olga", :organizer, db => {
    db.inns.put("mill", Inn { name: "De Molen", town: "Hoorn", km: Km.units(at) })
    db.offers.put(("mill", march(20)), beds)
    db.offers.put(("ferry", march(21)), 2)
    add_tour(edit db, "second", Tour { ..tour_of("olga", 2, "swan"), nights: 2, stops })
  })

  expect broken
    == if is_better { some("a tour is booked or changed to the best chain") } else { none }
}

test "an unfinished tour's inns and finish stay where they are" {
  rule = "an unfinished tour's inns and finish stay where they are"
  expect broken_by("olga", :organizer, db => db.inns.remove("ferry")) is none
  expect broken_by("olga", :organizer, db => db.inns.remove("swan")) == rule
  expect broken_by("olga", :organizer, db => _ = db.inns.update("swan", inn => { inn.km = 10 }))
    == rule
  expect broken_by("olga", :organizer, db => db.route = route_of(130)) == rule
}

test "no inn has more guests than beds" {
  rule = "no inn has more guests than beds"
  night = (Text("swan"), march(20))
  expect broken_by("bo", :agent, db => add_tour(edit db, "second", tour_of("bo", 3, "swan")))
    == rule
  expect broken_by("ann", :agent, db => change_tour(edit db, "ann", tour_of("ann", 7, "swan")))
    == rule
  expect broken_by("kees", :innkeeper, db => db.offers.put(night, 4)) is none
  expect broken_by("kees", :innkeeper, db => db.offers.put(night, 3)) == rule
  expect broken_by("kees", :innkeeper, db => db.offers.remove(night)) == rule
}

test "every tour has a party, which its agent owns" {
  rule = "every tour has a party, which its agent owns"
  expect broken_by("bo", :agent, db => db.tours.put("second", tour_of("bo", 2, "swan"))) == rule
  expect broken_by("ann", :agent, db => db.parties.remove("first")) == rule
}
