import calls { Edit, ExportCall }
import tasks
import server/scenarios { TestClient }
import ../share/distance
import ./account { signed_in }
import ./arrivals
import ./beds { offer_beds }
import ./booking { best_chain, book_best, booking_of }
import ./helpers/dates { june, set_clock }
import ./helpers/summer { set_up_summer, vissers, wish }
import ./inns { add_inn, change_inn }
import ./itinerary { Night }
import ./main { play }
import ./people { invited }
import ./planning { plan_for }
import ./route { set_length }
import ./tours

pub fn plan_change(agent: TestClient, id: Str, request: Request) -> ChangePlan {
  Request { party_size, start, nights, daily_limit } = request
  agent.send(Server.changes.plan(id, party_size, start, nights, daily_limit))
}

// The call that confirms the chain that was shown, even if that's over the limit.
pub fn confirming(id: Str, shown: ChangePlan) -> ExportCall<()> {
  match shown.plan.outcome {
    :fits(chain) | :too_long(chain) =>
      Server.changes.confirm(Seen.of(Proposal { tour_id: id, revision: shown.revision, chain }))
    else => panic("there's no chain")
  }
}

pub fn change_tour(agent: TestClient, id: Str, request: Request) {
  agent.send(confirming(id, plan_change(agent, id, request)))
}

// Returns "Molen 40, Brug 60, finish 60".
fn rides(chain: Itinerary) -> Text {
  chain.days.map(day => "{day.inn else "finish"} {distance.figure(day.distance)}").join(", ")
}

pub fn named(nights: [Night]) -> List<Text> { nights.map(night => "{night.inn} {night.date.day}") }

// The nights that are kept, gained and given up.
fn compared(shown: ChangePlan) -> List<List<Text>> {
  nights = shown.nights else panic("there's no chain")
  [named(nights.kept), named(nights.gained), named(nights.given_up)]
}

// ## Planning a change

test "a tour's own beds count as free for its change, and for nobody else" with scenarios {
  play(() => {
    at = set_up_summer()
    expect plan_for(at.ann, wish(people: 6)).outcome == :no_room([])
    shown = at.plan(wish(people: 6))
    expect shown.plan.outcome is :fits(_) and not shown.changes_nothing
    expect shown.plan.inns.map(inn => inn.free) == [[6, 6], [0, 0], [6, 6], [0, 0]]
    expect compared(shown) == [["Molen 3", "Brug 4"], [], []]
    expect at.booked() == ["Molen 3: 4", "Brug 4: 4"]

    too_many = at.plan(wish(people: 7))
    expect too_many.plan.outcome == :no_room([june(3), june(4)])
    expect too_many.plan.alternatives.is_empty() and too_many.nights is none
  })
}

test "a change keeps its nights for as long as no chain has a shorter longest day" with scenarios {
  play(() => {
    at = set_up_summer()
    at.veer.open()
    expect rides(best_chain(at.ann, wish(people: 2))) == "Veer 50, Brug 50, finish 60"
    expect compared(at.plan(wish(people: 5))) == [["Molen 3", "Brug 4"], [], []]
    expect at.plan(wish()).changes_nothing

    at.haven.open()
    shown = at.ann.send(Server.changes.plan(at.visser, none, none, none, none))
    expect shown.plan.request == wish() and not shown.changes_nothing
    expect rides(shown.booked) == "Molen 40, Brug 60, finish 60"
    expect shown.plan.outcome is :fits(chain) and rides(chain) == "Veer 50, Haven 55, finish 55"
    expect compared(shown) == [[], ["Veer 3", "Haven 4"], ["Molen 3", "Brug 4"]]
  })
}

test "a change's reasons and suggestions count its own beds as free" with scenarios {
  play(() => {
    at = set_up_summer()
    shorter = at.plan(wish(nights: 1)).plan
    expect shorter.outcome is :too_long(chain) and rides(chain) == "Brug 100, finish 60"
    expect shorter.alternatives == [wish(), wish(nights: 1, limit: 100)]

    // On June 3 the only room is Visser's own.
    offer_beds(at.organizer, at.molen.id, june(2), june(2), 0)
    for day in [2, 3] {
      offer_beds(at.organizer, at.brug.id, june(day), june(day), 0)
    }

    earlier = at.plan(wish(start: 2)).plan
    expect earlier.outcome == :no_room([june(2)]) and earlier.alternatives == [wish()]
  })
}

// ## Confirming it

test "a changed tour is the same tour, with its new beds and none of its old" with scenarios {
  play(() => {
    at = set_up_summer()
    at.change(wish(people: 6))
    expect at.booked() == ["Molen 3: 6", "Brug 4: 6"]
    expect at.ann.send(Server.tours.list(:current)).map(listed => listed.id) == [at.visser]
    expect at.tour().party == vissers and at.tour().itinerary.request == wish(people: 6)

    at.change(wish(start: 4))
    expect at.booked() == ["Molen 4: 4", "Brug 5: 4"]
    expect plan_for(at.ann, wish(people: 6)).outcome is :fits(_)
  })
}

test "the same four values are saved only if they give a better chain" with scenarios {
  play(() => {
    at = set_up_summer()
    at.veer.open()
    expect at.change(wish()) fails e and e.message == nothing_to_change
    expect at.tour().history.is_empty()

    at.haven.open()
    at.change(wish())
    expect at.booked() == ["Veer 3: 4", "Haven 4: 4"]
    offer_beds(at.brug.keeper, at.brug.id, june(4), june(4), 0)
    at.remove(at.molen)
    expect at.remove(at.veer) fails e and e.message.contains("can't be removed")
    expect change_inn(at.organizer, at.haven.id, inn => inn.km = 110) fails e
      and e.message.contains("can't be moved")
  })
}

test "a chain that's too long, forged or out of date is refused, and the tour stays as it was"
    with scenarios {
  play(() => {
    at = set_up_summer()
    as_booked = at.tour()
    expect at.change(wish(nights: 1)) fails e and e.message == none_left

    var forged = at.plan(wish(people: 5))
    if edit forged.plan.outcome is :fits(chain) { chain.days[0].inn_id = at.veer.id }
    expect at.ann.send(confirming(at.visser, forged)) fails e and e.message == plan_changed

    (later, larger) = (at.proposal(wish(start: 10)), at.proposal(wish(people: 5)))
    offer_beds(at.brug.keeper, at.brug.id, june(11), june(11), 3)
    expect at.ann.send(later) fails e and e.message == none_left
    at.veer.open()
    at.haven.open()
    expect at.ann.send(larger) fails e and e.message == plan_changed
    expect at.tour() == as_booked and at.booked() == ["Molen 3: 4", "Brug 4: 4"]
  })
}

test "a plan is refused once its tour has been changed, changed back or canceled" with scenarios {
  play(() => {
    at = set_up_summer()
    smaller = at.proposal(wish(people: 3))
    for request in [wish(people: 5), wish()] {
      at.change(request)
      expect at.ann.send(smaller) fails e and e.message == tour_changed
      expect at.tour().itinerary.request == request
    }

    larger = at.proposal(wish(people: 6))
    at.ann.send(Server.tours.cancel(at.visser))
    expect at.ann.send(larger) fails e
      and e.message == "This tour is canceled, so it can't be changed."
    expect at.plan(wish()) fails e and e.kind is :forbidden
    expect at.booked().is_empty()
  })
}

test "only a tour's agent and the organizer can plan or confirm its change" with scenarios {
  play(() => {
    (at, (bo, _)) = (set_up_summer(), invited("bo", :agent))
    shown = at.plan(wish(people: 3))
    not_yours = "That isn't one of your tours."
    for id in [at.visser, "no-such-tour"] {
      expect plan_change(bo, id, wish()) fails e and e.kind is :not_found and e.message == not_yours
      expect bo.send(confirming(id, shown)) fails e
        and e.kind is :not_found
        and e.message == not_yours
      expect plan_change(at.molen.keeper, id, wish()) fails e and e.kind is :forbidden
      expect at.molen.keeper.send(confirming(id, shown)) fails e and e.kind is :forbidden
    }

    at.change(wish(people: 3), by: at.organizer)
    expect at.tour().agent == "ann" and at.booked() == ["Molen 3: 3", "Brug 4: 3"]
  })
}

test "a tour can be changed until the end of its start date, and then goes by its new one"
    with scenarios {
  is_in_time = each(true, false)
  play(() => {
    at = set_up_summer()
    set_clock("2027-06-03T23:59:00+02:00")
    expect at.plan(wish(start: 2)).plan.outcome is :closed_date
    expect at.tour().may_change
    moving = at.proposal(wish(start: 10))
    if not is_in_time {
      set_clock("2027-06-04T00:00:00+02:00")
      expect at.ann.send(moving) fails e
        and e.message == "This tour started on 3 June 2027, so it can't be changed."
      expect not at.tour().may_change and at.booked() == ["Molen 3: 4", "Brug 4: 4"]
      return
    }

    at.ann.send(moving)
    expect at.tour().status is :upcoming
    set_clock("2027-06-10T12:00:00+02:00")
    expect at.remove(at.molen) fails e and e.message.contains("can't be removed")
    at.change(wish(people: 2, start: 10))
    at.ann.send(Server.tours.cancel(at.visser))
  })
}

test "a move to a date that has passed since it was shown is refused" with scenarios {
  play(() => {
    at = set_up_summer()
    earlier = at.proposal(wish(start: 1))
    set_clock("2027-06-02T00:00:00+02:00")
    expect at.ann.send(earlier) fails e and e.message == "That date has passed."
  })
}

// ## Races and crashes

test "a change and a booking race for the last two beds, and just one of them succeeds"
    with scenarios {
  play(() => {
    (at, (bo, _)) = (set_up_summer(), invited("bo", :agent))
    as_booked = at.tour()
    racing = [
      at.ann.new_call(at.proposal(wish(people: 6))),
      bo.new_call(booking_of(best_chain(bo, wish(people: 2)), name: "Bakker")),
    ]
    simulate(only: [], () => {
      have_worked = tasks.map_index(2, i => racing[i].send().status() < 400)
      expect have_worked[0] != have_worked[1]
      expect at.booked() == ["Molen 3: 6", "Brug 4: 6"]
      expect (at.tour() == as_booked) == have_worked[1]
    })
  })
}

// The set-up is as short as it can be, so that the simulation has time for more orders.
test "a move races another, a closing or a cancellation, and the party has one night or none"
    with scenarios {
  rival = each("same tour", "other tour", "closing", "cancellation")
  play(() => {
    office = signed_in("admin")
    set_length(office, 100)
    swan = add_inn(office, "Swan", 50)
    offer_beds(office, swan, june(3), june(5), 4)
    id = book_best(office, "Visser", wish(nights: 1))
    other_id = book_best(office, "Bakker", wish(start: 5, nights: 1))
    moving = confirming(id, plan_change(office, id, wish(start: 4, nights: 1)))
    racing = [
      office.new_call(moving),
      match rival {
        "same tour" => office.new_call(moving)
        "other tour" => office.new_call(
          confirming(other_id, plan_change(office, other_id, wish(start: 4, nights: 1)))
        )
        "closing" => office.new_call(Server.beds.set_night(swan, june(4), Edit.of(4, 0)))
        else => office.new_call(Server.tours.cancel(id))
      },
    ]

    simulate(only: [], () => {
      have_worked = tasks.map_index(2, i => racing[i].send().status() < 400)
      expect if rival == "cancellation" { have_worked[1] } else { have_worked[0] != have_worked[1] }
      nights =
        office.send(Server.beds.occupancy(june(3))).inns[0].nights[..3].map(night => night.booked)
      expect nights == match (rival, have_worked[0]) {
        ("cancellation", _) => [0, 0, 4]
        ("same tour", _) | (_, true) => [0, 4, 4]
        ("other tour", false) => [4, 4, 0]
        else => [4, 0, 4]
      }
    })
  })
}

test "a change is made whole and once, even if the server crashes or its disk fails"
    with scenarios {
  play(() => {
    at = set_up_summer()
    moving = at.proposal(wish(people: 5, start: 4))
    same_call = at.ann.with_header("idempotency-key", "first-change")
    as_booked = at.booked()
    as_changed: List<Text> = ["Molen 4: 5", "Brug 5: 5"]
    _ = simulate(() => same_call.post_call(moving))
    made = at.tour().history.size
    expect at.booked() == if made == 0 { as_booked } else { as_changed }
    expect at.molen.keeper.send(Server.arrivals.fortnight(none, none)).evenings.size == 1 + made

    same_call.send(moving)
    scenarios.kill()
    scenarios.start([])
    expect at.booked() == as_changed and at.tour().history.size == 1
  })
}
