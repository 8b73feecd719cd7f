import server/access_test { Customer }
import server/scenarios { anonymous }
import server/two_worlds
import ./account { joined, signed_in }
import ./beds { march, offer_beds }
import ./inns { add_inn }
import ./route { set_length }
import ./booking { book_best }
import ./itinerary { Request }
import ./main { play }
import ./people { invited }

// This fails if a user can see or change what's another's, or use what's only for the organizer. It
// finds each export by itself. What the app is meant to share is listed here.
test "each route keeps users apart" with scenarios {
  set_time_limit(5m)
  access_test.run(play, set_up_users, [
    :shared("/_calls/account/join"),
    :shared("/_calls/reset/*"),
    :shared("/_calls/inns/list"),
    :shared("/_calls/route/details"),
    :shared("/_calls/planning/plan"),
  ])
}

// The test above lets a `:shared` route send anything. This one plays a scene twice, changing only
// a secret, and fails if any route then sends an outsider something different.
test "only the organizer can tell what a member's email address is" with scenarios {
  set_time_limit(5m)
  two_worlds.run(play, worlds => {
    (admin, (bo, _)) = (signed_in("admin"), invited("bo", :agent))
    _ = worlds.secretly_either(
      owner: admin,
      outsiders: [bo, anonymous()],
      () => admin.post_call(Server.people.invite("Ann", "ann@example.com", :agent)),
      () => admin.post_call(Server.people.invite("Ann", "amy@example.com", :agent)),
    )
  })
}

// What a role may use comes after `except`, so that a route that's added later is refused too.
const not_for_newcomers = """
  /_calls/* except /_calls/account/* /_calls/reset/* /_calls/session /_calls/sign_out
  """

const not_for_agents = "{not_for_newcomers} /_calls/inns/list /_calls/route/details /_calls/planning/* /_calls/booking/* /_calls/tours/*"

const not_for_innkeepers = "{not_for_newcomers} /_calls/beds/*"

// This is called for each of two users, on one server. If the test can't make an export work, it
// prints a line to add here, and a release waits for that.
fn set_up_users(name: Str) -> Customer {
  (organizer, (agent, _)) = (signed_in("admin"), invited(name, :agent))
  (newcomer, signed_out) = (joined("new-{name}"), joined("old-{name}"))
  expect signed_out.post("/_calls/sign_out", "").status() == 204
  (leaver, leaver_id) = invited("left-{name}", :organizer)
  set_length(organizer, 200)
  (keeper, keeper_id) = invited("keeper-{name}", :innkeeper)
  inn_id = add_inn(organizer, "Swan", 50, keeper_id: keeper_id)
  offer_beds(keeper, inn_id, march(1), march(9), 20)
  _ = keeper.send(Server.beds.set_night(inn_id, march(9), calls.Edit.of(20, 21)))
  request = Request { party_size: 2, start: march(5), nights: 1, daily_limit: 200 }
  _ = book_best(agent, "{name}'s party", request)
  Customer {
    people: [copy agent, copy keeper],
    staff: [copy organizer],
    staff_only: [
      "/_calls/people/*",
      "/_calls/inns/* except /_calls/inns/list",
      "/_calls/route/describe",
      "/_calls/sample/*",
    ],
    refused: [
      (signed_out, "/_calls/account/me"),
      (newcomer, not_for_newcomers),
      (agent, not_for_agents),
      (keeper, not_for_innkeepers),
    ],
    leavers: [(leaver, organizer.new_call(Server.people.set_disabled(leaver_id, true)))],
  }
}
