// The inns along the route, which the organizer lists.
import calls { Edit, Seen }
import time { Date }
import server/backend { Tx, User }
import ../share/distance { in_km, Milestone }
import ./access
import ./calendar
import ./keepers { check_keeper }
import ./state { Inn, Name, Phone, State }

pub data InnDetails {
  name: Name,
  town: Name,
  km: Milestone,
  phone: Phone = "",
  keeper_id: Text? = none,
}

pub data ListedInn { key id: Text, details: InnDetails, keeper: Text? }

fn InnDetails.new(inn: Inn) -> InnDetails {
  Inn { name, town, km, phone, keeper_id } = inn
  InnDetails { name, town, km, phone, keeper_id }
}

fn InnDetails.to_row(self) -> Inn {
  Inn { name: @name, town: @town, km: @km, phone: @phone, keeper_id: @keeper_id }
}

fn listed(db: State, id: Str, inn: Inn) -> ListedInn {
  keeper = if inn.keeper_id is some(keeper_id) { db.names.get(keeper_id) } else { none }
  ListedInn { id, details: InnDetails(inn), keeper }
}

export query list(user: User, db: State) -> List<ListedInn> {
  access.all_inns(db, user).map(((id, inn)) => listed(db, id, inn))
}

export mutation add(user: User, edit db: State, edit tx: Tx, details: InnDetails) -> Text {
  access.permit(user, :manage)
  check_on_route(db, details.km)
  check_keeper(tx, details.keeper_id)
  id = tx.new_id()
  db.inns.insert(id, details.to_row())
  id
}

export mutation update(
  user: User,
  edit db: State,
  edit tx: Tx,
  id: Text,
  change: Edit<InnDetails>,
) -> InnDetails {
  saved = access.inn_to_change(db, user, id)
  details = change.over(InnDetails(saved))
  check_on_route(db, details.km)
  if details.km != saved.km { check_no_tour_needs(db, tx, id, "moved") }
  if details.keeper_id != saved.keeper_id { check_keeper(tx, details.keeper_id) }
  db.inns.put(id, details.to_row())
  details
}

export mutation remove(user: User, edit db: State, edit tx: Tx, seen: Seen<ListedInn>) {
  id = seen.value.id
  saved = access.inn_to_change(db, user, id)
  seen.check_unchanged(listed(db, id, saved))
  check_no_tour_needs(db, tx, id, "removed")
  db.inns.remove(id)
  for key in db.offers.all().under(id).keys() {
    invariant every night: (Text, Date) {
      night.0 == id or db.offers.row(night) == (old db).offers.row(night)
    }

    db.offers.remove(key)
  }
}

fn check_on_route(db: State, km: Milestone) {
  route = db.route else fail calls.invalid("Describe the route before you list its inns.")
  if km >= route.length {
    message = "An inn has to come before the finish, which is at {in_km(route.length)}."
    fail calls.invalid(message, field: "km")
  }
}

fn check_no_tour_needs(db: State, tx: Tx, id: Str, verb: Str) {
  count = db.unfinished_tours(calendar.today(tx.now)).count(tour => tour.stops_at(id))
  if count > 0 {
    stopping = count.with_noun("unfinished tour stops", "unfinished tours stop")
    fail calls.invalid("This inn can't be {verb} while {stopping} there.")
  }
}
