import server/access_test { Customer }
import server/request_search
import server/scenarios { anonymous }
import server/two_worlds
import ./account { joined, signed_in }
import ./beds { offer_beds }
import ./booking { best_chain, book_best, booking_of }
import ./changes { change_tour, confirming, plan_change }
import ./helpers/dates { march }
import ./helpers/dike { keeper_of, set_up_dike, usual_request }
import ./inns { add_inn, find_inn, InnDetails }
import ./itinerary { Request }
import ./main { play }
import ./people { id_of, invited }
import ./roles { Role }
import ./route { dike_route, set_length }
import ./tours { PartyDetails }
import ./sample
import ./arrivals

// This fails if a user can see or change what's another's, or use what's only for the organizer. It
// finds each export by itself. What the app is meant to share is listed here.
test "each route keeps users apart" with scenarios {
  set_time_limit(5m)
  access_test.run(play, set_up_users, [
    :shared("/_calls/account/join"),
    :shared("/_calls/reset/*"),
    :shared("/_calls/inns/list"),
    :shared("/_calls/route/details"),
    :shared("/_calls/planning/plan"),

    // Any agent's party can be an innkeeper's guests, and take their beds. The next test checks
    // that no other party shows.
    :shared_reply("/_calls/arrivals/fortnight /_calls/beds/month /_calls/beds/occupancy"),

    // A change's plan has the same inns and free beds as the planner's.
    :shared_reply("/_calls/changes/plan"),
  ])
}

// These calls only work once, so the test above can't try them as everyone while they still would.
test "only the organizer loads the sample, describes the route or withdraws an invitation"
    with scenarios {
  role = each(Role.newcomer, Role.innkeeper, Role.agent)
  play(() => {
    (organizer, (other, _)) = (signed_in("admin"), invited("bo", role))
    _ = organizer.send(Server.people.invite("Cy", "cy@example.com", :newcomer))
    withdrawing = Server.people.withdraw(id_of(organizer, "cy"))
    describing = Server.route.describe(calls.Edit.of(none, some(dike_route(200))))
    expect other.send(Server.sample.load()) fails e and e.kind is :forbidden
    expect other.send(describing) fails e and e.kind is :forbidden
    expect other.send(withdrawing) fails e and e.kind is :forbidden
    expect organizer.send(describing) succeeds and organizer.send(withdrawing) succeeds
  })
}

// The first test lets a `:shared` route send anything. These play a scene twice, changing only a
// secret, and fail if any route then sends an outsider something different.
test "an innkeeper can't tell that a party is staying at other inns" with scenarios {
  set_time_limit(5m)
  two_worlds.run(play, worlds => {
    (dike, (ann, _)) = (set_up_dike(), invited("ann", :agent))
    (tess, chain) = (keeper_of(dike, dike.tulip, "tess"), best_chain(ann, usual_request()))
    _ = worlds.secretly(
      owner: ann,
      outsiders: [tess, joined("nina"), anonymous()],
      () => ann.post_call(booking_of(chain)),
    )
    for inn_id in [dike.mill, dike.ferry, dike.tulip] {
      _ = tess.post_call(Server.beds.month(inn_id, march(1).year_month()))
      _ = tess.post_call(Server.beds.set_night(inn_id, march(10), calls.Edit.of(6, 0)))
    }
  })
}

// Their party goes on to Ferry, so they're sent its name, town and phone.
test "an innkeeper can't tell the next inn's beds, keeper or other guests" with scenarios {
  set_time_limit(5m)
  secret = each("beds", "keeper", "guests")
  two_worlds.run(play, worlds => {
    (dike, (_, kees_id)) = (set_up_dike(), invited("kees", :innkeeper))
    (office, mia) = (copy dike.organizer, keeper_of(dike, dike.mill, "mia"))
    _ = book_best(office, "Visser", usual_request())
    ferry = find_inn(office, dike.ferry).details
    with_keeper = InnDetails { ..ferry, keeper_id: kees_id }
    offer_beds(mia, dike.mill, march(11), march(11), 0)
    chain =
      best_chain(office, Request { party_size: 2, start: march(11), nights: 1, daily_limit: 200 })
    expect chain.days[0].inn_id == dike.ferry

    _ = worlds.secretly(owner: office, outsiders: [mia], () => match secret {
      "beds" => office.post_call(Server.beds.set_night(dike.ferry, march(11), calls.Edit.of(6, 9)))
      "keeper" =>
        office.post_call(Server.inns.update(dike.ferry, calls.Edit.of(ferry, with_keeper)))
      else => office.post_call(booking_of(chain, name: "Smit"))
    })

    expect mia.post_call(Server.arrivals.fortnight(none, none)).contains("Ferrytown")
    _ = mia.post_call(Server.beds.month(dike.ferry, march(1).year_month()))
  })
}

test "an innkeeper can't tell what a canceled party's phone and note are" with scenarios {
  set_time_limit(5m)
  two_worlds.run(play, worlds => {
    (dike, (ann, _)) = (set_up_dike(), invited("ann", :agent))
    (kees, id) = (keeper_of(dike, dike.ferry, "kees"), book_best(ann, "Visser", usual_request()))
    ann.send(Server.tours.cancel(id))
    booked = PartyDetails { name: "Visser" }
    edited = PartyDetails { ..booked, phone: "06 1234", note: "One wheelchair" }
    _ = worlds.secretly(
      owner: ann,
      outsiders: [kees],
      () => ann.post_call(Server.tours.edit_party(id, calls.Edit.of(booked, edited))),
    )
    expect kees.post_call(Server.arrivals.fortnight(none, none)).contains("Visser")
    _ = kees.post_call(Server.beds.month(dike.ferry, march(1).year_month()))
  })
}

// Both worlds make an edit, so that they draw the same random numbers for later sessions.
test "an innkeeper can't tell what a finished party's phone and note are" with scenarios {
  set_time_limit(5m)
  two_worlds.run(play, worlds => {
    (dike, (ann, _)) = (set_up_dike(), invited("ann", :agent))
    (kees, id) = (keeper_of(dike, dike.ferry, "kees"), book_best(ann, "Visser", usual_request()))
    scenarios.move_clock(24h * 12)
    booked = PartyDetails { name: "Visser" }
    one = PartyDetails { ..booked, phone: "06 1234", note: "One wheelchair" }
    other = PartyDetails { ..booked, phone: "06 98", note: "Two vegans" }
    _ = worlds.secretly_either(
      owner: ann,
      outsiders: [kees],
      () => ann.post_call(Server.tours.edit_party(id, calls.Edit.of(booked, one))),
      () => ann.post_call(Server.tours.edit_party(id, calls.Edit.of(booked, other))),
    )
    expect kees.post_call(Server.arrivals.fortnight(march(1), none)).contains("Visser")
    _ = kees.post_call(Server.beds.month(dike.ferry, march(1).year_month()))
  })
}

// In one world the tour is canceled, and in the other it goes on at another inn with more people.
test "an innkeeper can't tell what has become of a party that gave up their night" with scenarios {
  set_time_limit(5m)
  two_worlds.run(play, worlds => {
    (dike, (ann, _)) = (set_up_dike(), invited("ann", :agent))
    (kees, id) = (keeper_of(dike, dike.ferry, "kees"), book_best(ann, "Visser", usual_request()))
    offer_beds(dike.organizer, dike.ferry, march(13), march(13), 0)
    moving = confirming(id, plan_change(ann, id, Request {
      ..usual_request(),
      party_size: 6,
      start: march(12),
    }))

    _ = worlds.secretly_either(
      owner: ann,
      outsiders: [kees],
      () => ann.post_call(moving),
      () => ann.post_call(Server.tours.cancel(id)),
    )
    expect kees.post_call(Server.arrivals.fortnight(none, none)).contains("Visser")
    _ = kees.post_call(Server.beds.month(dike.ferry, march(1).year_month()))
  })
}

test "an agent can't tell who is in another agent's party" with scenarios {
  set_time_limit(5m)
  two_worlds.run(play, worlds => {
    (dike, (ann, _), (bo, _)) = (set_up_dike(), invited("ann", :agent), invited("bo", :agent))
    chain = best_chain(ann, usual_request())
    booked = worlds.secretly_either(
      owner: ann,
      outsiders: [bo],
      () => ann.post_call(booking_of(chain, name: "Visser")),
      () => ann.post_call(booking_of(chain, name: "Bakker")),
    )
    own_id = book_best(bo, "Smit", Request { ..usual_request(), party_size: 2 })
    shown = plan_change(bo, own_id, Request { ..usual_request(), party_size: 1 })
    for id in [booked.text_at(""), own_id] {
      _ = bo.post_call(Server.changes.plan(id, none, none, none, none))
      _ = bo.post_call(confirming(id, shown))
    }

    _ = bo.post_call(Server.beds.month(dike.mill, march(1).year_month()))
  })
}

test "only the organizer can tell what a member's email address is" with scenarios {
  set_time_limit(5m)
  two_worlds.run(play, worlds => {
    (dike, (bo, _)) = (set_up_dike(), invited("bo", :agent))
    (admin, kees) = (copy dike.organizer, keeper_of(dike, dike.ferry, "kees"))
    _ = worlds.secretly_either(
      owner: admin,
      outsiders: [bo, kees, anonymous()],
      () => admin.post_call(Server.people.invite("Ann", "ann@example.com", :agent)),
      () => admin.post_call(Server.people.invite("Ann", "amy@example.com", :agent)),
    )
    _ = book_best(bo, "Smit", usual_request())
    _ = kees.post_call(Server.beds.month(dike.ferry, march(1).year_month()))
  })
}

// A mutation should refuse in its own words before `State.rules` has to stop it.
test "no request breaks a rule, or panics" (seed: request_search.Seed) with scenarios {
  set_time_limit(10m)
  request_search.run(play, seed, set_up_users)
}

// What a role may use comes after `except`, so that a route that's added later is refused too.
const not_for_newcomers = """
  /_calls/* except /_calls/account/* /_calls/reset/* /_calls/session /_calls/sign_out
  """

const not_for_agents = """
  {not_for_newcomers} /_calls/inns/list /_calls/route/details
  /_calls/planning/* /_calls/booking/* /_calls/changes/* /_calls/tours/*
  """

const not_for_innkeepers = "{not_for_newcomers} /_calls/arrivals/* /_calls/beds/*"

// This is called for each of two users, on one server. If the test can't make an export work, it
// prints a line to add here, and a release waits for that.
fn set_up_users(name: Str) -> Customer {
  (organizer, (agent, _)) = (signed_in("admin"), invited(name, :agent))
  (newcomer, signed_out) = (joined("new-{name}"), joined("old-{name}"))
  expect signed_out.post("/_calls/sign_out", "").status() == 204
  (leaver, leaver_id) = invited("left-{name}", :organizer)
  set_length(organizer, 200)
  (keeper, keeper_id) = invited("keeper-{name}", :innkeeper)
  inn_id = add_inn(organizer, "Swan", 50, keeper_id: keeper_id)
  offer_beds(keeper, inn_id, march(1), march(9), 20)
  _ = keeper.send(Server.beds.set_night(inn_id, march(9), calls.Edit.of(20, 21)))
  _ = keeper.send(Server.beds.month(inn_id, march(1).year_month()))
  closing = find_inn(organizer, add_inn(organizer, "Mill", 120))
  offer_beds(organizer, closing.id, march(1), march(9), 2)
  organizer.send(Server.inns.remove(calls.Seen.of(closing)))
  request = Request { party_size: 2, start: march(5), nights: 1, daily_limit: 200 }
  tour_id = book_best(agent, "{name}'s party", request)
  change_tour(agent, tour_id, Request { ..request, start: march(6) })

  Customer {
    people: [copy agent, copy keeper],
    staff: [copy organizer],
    staff_only: [
      "/_calls/people/*",
      "/_calls/inns/* except /_calls/inns/list",
      "/_calls/route/describe",
      "/_calls/sample/*",
    ],
    refused: [
      (signed_out, "/_calls/account/me"),
      (newcomer, not_for_newcomers),
      (agent, not_for_agents),
      (keeper, not_for_innkeepers),
    ],
    leavers: [(leaver, organizer.new_call(Server.people.set_disabled(leaver_id, true)))],
  }
}
