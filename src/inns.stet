// The inns along the route, which the organizer lists.
import server/backend { Tx, User }
import ../share/distance { Milestone }
import ./access
import ./state { Inn, Name, Phone, State }

pub data InnDetails { name: Name, town: Name, km: Milestone, phone: Phone = "" }

fn InnDetails.new(inn: Inn) -> InnDetails {
  InnDetails { name: inn.name, town: inn.town, km: inn.km, phone: inn.phone }
}

fn InnDetails.to_row(self) -> Inn { Inn { name: @name, town: @town, km: @km, phone: @phone } }

pub data ListedInn { key id: Text, details: InnDetails }

export query list(user: User, db: State) -> List<ListedInn> {
  access.all_inns(db, user).map(((id, inn)) => ListedInn { id, details: InnDetails(inn) })
}

export mutation add(user: User, edit db: State, edit tx: Tx, details: InnDetails) -> Text {
  access.permit(user, :manage)
  id = tx.new_id()
  db.inns.insert(id, details.to_row())
  id
}
