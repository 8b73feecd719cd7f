import calls { Seen }
import server/scenarios { TestClient }
import ../share/distance
import ./account { signed_in }
import ./beds { offer_beds }
import ./booking { best_chain }
import ./inns { add_inn }
import ./itinerary { Night }
import ./keepers { june }
import ./main { play }
import ./people { invited }
import ./planning { plan_for }
import ./route { set_length }
import ./tours { PartyDetails }

pub data KeptInn { id: Text, keeper: TestClient }

// It's June 1, on a route of 160 km. Molen at 40 km and Brug at 100 offer 6 beds on every night of
// June, and Veer at 50 and Haven at 105 offer none. Ann has booked Visser at Molen and Brug.
pub data Summer {
  organizer: TestClient,
  ann: TestClient,
  molen: KeptInn,
  veer: KeptInn,
  brug: KeptInn,
  haven: KeptInn,
  visser: Text,
}

pub const vissers = PartyDetails { name: "Visser", phone: "06 1234", note: "One wheelchair" }

// With no arguments, these are the values that Visser was booked with.
pub fn wish(
  people: PartySize = 4,
  start: Int = 3,
  nights: NightCount = 2,
  limit: DailyLimit = 65,
) -> Request {
  Request { party_size: people, start: june(start), nights, daily_limit: limit }
}

pub fn set_up_summer() -> Summer {
  scenarios.move_clock(24h * 92)
  (organizer, (ann, _)) = (signed_in("admin"), invited("ann", :agent))
  set_length(organizer, 160)
  (molen, veer) = (kept_inn(organizer, "Molen", 40), kept_inn(organizer, "Veer", 50))
  (brug, haven) = (kept_inn(organizer, "Brug", 100), kept_inn(organizer, "Haven", 105))
  molen.open()
  brug.open()
  visser = ann.send(Server.booking.book(Seen.of(best_chain(ann, wish())), vissers))
  Summer { organizer, ann, molen, veer, brug, haven, visser }
}

fn kept_inn(organizer: TestClient, name: Str, km: distance.Milestone) -> KeptInn {
  (keeper, keeper_id) = invited(name.lower_ascii(), :innkeeper)
  KeptInn { id: add_inn(organizer, name, km, keeper_id: keeper_id), keeper }
}

pub fn KeptInn.open(self) { offer_beds(@keeper, @id, june(1), june(30), 6) }

// Each inn and day of June that has beds booked, as in "Molen 3: 4".
pub fn Summer.booked(self) -> List<Text> {
  [@molen, @veer, @brug, @haven].flat_map(inn => {
    month = inn.keeper.send(Server.beds.month(inn.id, june(1).year_month()))
    month.nights
      .filter(night => night.booked > 0)
      .map(night => "{month.inn_name} {night.date.day}: {night.booked}")
  })
}

pub fn plan_change(agent: TestClient, id: Str, request: Request) -> ChangePlan {
  Request { party_size, start, nights, daily_limit } = request
  agent.send(Server.changes.plan(id, party_size, start, nights, daily_limit))
}

fn Summer.plan(self, request: Request) -> ChangePlan { plan_change(@ann, @visser, request) }

// Returns "Molen 40, Brug 60, finish 60".
fn rides(chain: Itinerary) -> Text {
  chain.days.map(day => "{day.inn else "finish"} {distance.figure(day.distance)}").join(", ")
}

pub fn named(nights: [Night]) -> List<Text> { nights.map(night => "{night.inn} {night.date.day}") }

// The nights that are kept, gained and given up.
fn compared(shown: ChangePlan) -> List<List<Text>> {
  nights = shown.nights else panic("there's no chain")
  [named(nights.kept), named(nights.gained), named(nights.given_up)]
}

// ## Planning a change

test "a tour's own beds count as free for its change, and for nobody else" with scenarios {
  play(() => {
    at = set_up_summer()
    expect plan_for(at.ann, wish(people: 6)).outcome == :no_room([])
    shown = at.plan(wish(people: 6))
    expect shown.plan.outcome is :fits(_) and not shown.changes_nothing
    expect shown.plan.inns.map(inn => inn.free) == [[6, 6], [0, 0], [6, 6], [0, 0]]
    expect compared(shown) == [["Molen 3", "Brug 4"], [], []]
    expect at.booked() == ["Molen 3: 4", "Brug 4: 4"]

    too_many = at.plan(wish(people: 7))
    expect too_many.plan.outcome == :no_room([june(3), june(4)])
    expect too_many.plan.alternatives.is_empty() and too_many.nights is none
  })
}

test "a change keeps its nights for as long as no chain has a shorter longest day" with scenarios {
  play(() => {
    at = set_up_summer()
    at.veer.open()
    expect rides(best_chain(at.ann, wish(people: 2))) == "Veer 50, Brug 50, finish 60"
    expect compared(at.plan(wish(people: 5))) == [["Molen 3", "Brug 4"], [], []]
    expect at.plan(wish()).changes_nothing

    at.haven.open()
    shown = at.ann.send(Server.changes.plan(at.visser, none, none, none, none))
    expect shown.plan.request == wish() and not shown.changes_nothing
    expect rides(shown.booked) == "Molen 40, Brug 60, finish 60"
    expect shown.plan.outcome is :fits(chain) and rides(chain) == "Veer 50, Haven 55, finish 55"
    expect compared(shown) == [[], ["Veer 3", "Haven 4"], ["Molen 3", "Brug 4"]]
  })
}

test "a change's reasons and suggestions count its own beds as free" with scenarios {
  play(() => {
    at = set_up_summer()
    shorter = at.plan(wish(nights: 1)).plan
    expect shorter.outcome is :too_long(chain) and rides(chain) == "Brug 100, finish 60"
    expect shorter.alternatives == [wish(), wish(nights: 1, limit: 100)]

    // On June 3 the only room is Visser's own.
    offer_beds(at.organizer, at.molen.id, june(2), june(2), 0)
    for day in [2, 3] {
      offer_beds(at.organizer, at.brug.id, june(day), june(day), 0)
    }

    earlier = at.plan(wish(start: 2)).plan
    expect earlier.outcome == :no_room([june(2)]) and earlier.alternatives == [wish()]
  })
}
