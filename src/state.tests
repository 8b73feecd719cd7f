// These tests break each rule in `State.rules` on purpose. The mutations never do, so nothing else
// would notice if a rule were weakened or removed.
import ./beds { march }

fn route_of(length: Milestone) -> Route {
  Route { name: "Dike Route", start: "Amsterdam", finish: "Harlingen", length }
}

fn sample_state() -> State {
  var sample = State { route: route_of(100) }
  sample.inns.insert("swan", Inn { name: "De Zwaan", town: "Edam", km: 40, keeper_id: "kees" })
  sample
}

// Returns the name of the rule that this edit of the sample breaks on March 10, if any.
fn broken_by(user_id: Str, role: Role, make_edit: fn(edit State)) -> Text? {
  before = sample_state()
  var after = copy before, tx = saved_state.fake_tx(user_id, march(10).start_of_day(), role.rank())
  make_edit(edit after)
  saved_state.run_rules(before, after, edit tx)
  tx.broken_rule.map(rule => Text(rule.text()))
}

test "only the organizer sets someone else's name" {
  expect broken_by("ann", :agent, db => db.names.put("ann", "Ann")) is none
  expect broken_by("olga", :organizer, db => db.names.put("ann", "Ann")) is none
  expect broken_by("bo", :agent, db => db.names.put("ann", "Ann"))
    == "only the organizer sets someone else's name"
}

test "only the organizer changes the route" {
  rule = "only the organizer changes the route"
  role = each(Role.newcomer, Role.innkeeper, Role.agent)
  mill = Inn { name: "De Molen", town: "Hoorn", km: 60 }
  expect broken_by("olga", :organizer, db => db.inns.put("mill", mill)) is none
  expect broken_by("bo", role, db => db.inns.put("mill", mill)) == rule
  expect broken_by("bo", role, db => db.inns.remove("swan")) == rule
  expect broken_by("bo", role, db => db.route = route_of(120)) == rule
}

test "every inn lies between the start and the finish" {
  rule = "every inn lies between the start and the finish"
  far = Inn { name: "De Molen", town: "Hoorn", km: 100 }
  expect broken_by("olga", :organizer, db => db.inns.put("mill", far)) == rule
  expect broken_by("olga", :organizer, db => db.route = route_of(40)) == rule
  expect broken_by("olga", :organizer, db => db.route = none) == rule
}

test "only its keeper or the organizer sets an inn's beds" {
  night = (Text("swan"), march(20))
  expect broken_by("kees", :innkeeper, db => db.offers.put(night, 9)) is none
  expect broken_by("olga", :organizer, db => db.offers.put(night, 9)) is none
  expect broken_by("bo", :innkeeper, db => db.offers.put(night, 9))
    == "only its keeper or the organizer sets an inn's beds"
}

test "the beds of a past night can't be changed" {
  expect broken_by("kees", :innkeeper, db => db.offers.put(("swan", march(10)), 9)) is none
  expect broken_by("kees", :innkeeper, db => db.offers.put(("swan", march(9)), 9))
    == "the beds of a past night can't be changed"
}
