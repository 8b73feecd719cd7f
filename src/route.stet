// The one route that every tour rides.
import calls { Edit }
import server/backend { Tx, User }
import ../share/distance { in_km, Milestone }
import ./access
import ./calendar
import ./promises
import ./state { Name, Route, State }

pub data RouteDetails { name: Name, start: Name, finish: Name, length: Milestone }

pub fn RouteDetails.new(route: Route) -> RouteDetails {
  RouteDetails { name: route.name, start: route.start, finish: route.finish, length: route.length }
}

// This is none until the organizer has described it.
export query details(user: User, db: State) -> RouteDetails? {
  access.permit(user, :plan)
  db.route.map(route => RouteDetails(route))
}

export mutation describe(
  user: User,
  edit db: State,
  edit tx: Tx,
  change: Edit<RouteDetails?>,
) -> RouteDetails? {
  access.permit(user, :manage)
  details = change.over(db.route.map(route => RouteDetails(route)))
    else fail calls.invalid("Give the route a name, a start, a finish and a length.")
  RouteDetails { name, start, finish, length } = details
  if length != db.route?.length { check_new_length(db, tx, length) }
  db.route = Route { name, start, finish, length }
  details
}

fn check_new_length(db: State, tx: Tx, length: Milestone) {
  claim if succeeds {
    every id: Text {
      if db.tours.row(id) is some(tour) { not promises.is_unfinished(tour, calendar.today(tx.now)) }
    }
  }

  if db.inns_in_order().last() is some((_, last)) and last.km >= length {
    message = "The finish has to come after {last.name}, which is at {in_km(last.km)}."
    fail calls.invalid(message, field: "length")
  }

  if not db.unfinished_tours(calendar.today(tx.now)).is_empty() {
    fail calls.invalid(
      "The length can't change while booked tours have yet to finish.",
      field: "length",
    )
  }
}
