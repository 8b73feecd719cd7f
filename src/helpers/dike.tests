// A small route with no tours yet, whose answers can be worked out by hand.
import server/scenarios { TestClient }
import ../account { signed_in }
import ../beds { night_in_march, offer_beds }
import ../inns { add_inn, change_inn }
import ../itinerary { Request }
import ../people { invited }
import ../route { set_length }
import ./dates { march }

// A route of 200 km, whose inns each offer 6 beds throughout March. For two nights the best chain
// is Mill and Ferry, with days of 70, 65.5 and 64.5 km. Without Ferry it's Mill and Tulip.
pub data Dike { organizer: TestClient, swan: Text, mill: Text, ferry: Text, tulip: Text }

pub fn set_up_dike() -> Dike {
  organizer = signed_in("admin")
  set_length(organizer, 200)

  // These are out of order, so that an inn's id says nothing about where it is.
  (tulip, swan) = (add_inn(organizer, "Tulip", 150), add_inn(organizer, "Swan", 40))
  (ferry, mill) = (add_inn(organizer, "Ferry", 135.5), add_inn(organizer, "Mill", 70))
  for id in [tulip, swan, ferry, mill] { offer_beds(organizer, id, march(1), march(31), 6) }
  Dike { organizer, swan, mill, ferry, tulip }
}

// Four people, for two nights from March 10.
pub fn usual_request() -> Request {
  Request { party_size: 4, start: march(10), nights: 2, daily_limit: 90 }
}

pub fn keeper_of(dike: Dike, inn_id: Str, name: Str) -> TestClient {
  (keeper, keeper_id) = invited(name, :innkeeper)
  change_inn(dike.organizer, inn_id, inn => inn.keeper_id = keeper_id)
  keeper
}

// The beds that are booked at Swan, Mill, Ferry and Tulip.
pub fn booked_on(dike: Dike, day: Int) -> List<Int> {
  [dike.swan, dike.mill, dike.ferry, dike.tulip].map(
    id => night_in_march(dike.organizer, id, day).booked
  )
}
