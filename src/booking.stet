// Books the chain that the planner has shown.
import calls { Seen }
import server/backend { Tx, User }
import server/private_rows { Private }
import ./access
import ./calendar
import ./itinerary { Itinerary, Request }
import ./planning
import ./promises
import ./roles
import ./state { Party, Route, State }
import ./tour { Stop, Tour }
import ./tours { PartyDetails }

// A plan goes out of date when the beds, an inn or the route change, so these don't say which.
const none_left = "No chain fits this party any more. Nothing was booked."

const plan_changed =
  "That plan is out of date. Nothing was booked, so look over the new one and book again."

// The chain is worked out again in the transaction that books it, so the browser's copy is only
// compared. Returns the tour's id.
export mutation book(
  user: User,
  edit db: State,
  edit tx: Tx,
  seen: Seen<Itinerary>,
  party: PartyDetails,
) -> Text {
  // It adds one tour and nothing else, which has every night of the chain that the agent was shown.
  claim if succeeds {
    (old db).tours.row(result) is none
      and db.tours.differs_only_at((old db).tours, result)
      and db.tours.row(result) is some(saved)
      and not saved.is_canceled
      and promises.shows(seen.value, saved.route, promises.request_of(saved), saved.stops)
  }

  // Its party has the details that were sent, and no other party's are touched.
  claim if succeeds {
    db.parties.row(result)
        == Private(tx.user_id, Party { name: party.name, phone: party.phone, note: party.note })
      and db.parties.differs_only_at((old db).parties, result)
  }

  // While the party has a chain, the only refusal is that the plan which was sent is out of date.
  claim if roles.with_rank(user.role) is :agent | :organizer
      and calendar.is_open(seen.value.request.start, calendar.today(tx.now))
      and (old db).route is some(described)
      and promises.has_chain(
        old db,
        described,
        seen.value.request,
        seen.value.request.daily_limit.units,
        own: none,
      ) {
    Seen.check_unchanged called and (succeeds or Seen.check_unchanged never returned _)
  }

  access.permit(user, :plan)
  request = seen.value.request
  best = planning.chain_to_save(db, calendar.today(tx.now), request, own: none)
    else fail calls.invalid(none_left)
  seen.check_unchanged(best.shown, message: plan_changed)
  save(edit db, edit tx, request, best.route, best.stops, party.to_row())
}

pub fn save(
  edit db: State,
  edit tx: Tx,
  request: Request,
  route: Route,
  stops: List<Stop>,
  party: Party,
) -> Text {
  proved require db.route == route and promises.is_best_chain(db, route, request, stops, own: none)
  proved require promises.can_ride(route, stops, request.daily_limit.units)
  claim promises.keeps_all_beds(old db, db)

  Request { party_size, start, nights, daily_limit } = request
  id = tx.new_id()
  db.tours.insert(id, Tour {
    agent_id: tx.user_id,
    party_size,
    start,
    nights,
    daily_limit,
    route,
    stops,
  })

  db.parties.insert(id, Private(tx.user_id, party))
  id
}
