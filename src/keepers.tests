// What happens when an inn changes hands.
import calls { Seen }
import time { Date }
import server/scenarios { TestClient }
import ./account { signed_in }
import ./beds { offer_beds }
import ./booking { best_chain }
import ./inns { add_inn, change_inn }
import ./itinerary { Request }
import ./main { play }
import ./people { invited }
import ./route { set_length }
import ./tours { PartyDetails }
import ./tour

fn june(day: Int) -> Date { Date.of(2027, 6, day) else panic("not in June") }

// It's June 1, on a route of 150 km. Aad keeps Molen at 50 km and Bep keeps Brug at 100 km, each
// with 6 beds. The agent has booked 4 people from June 3, whose last day of riding is June 5.
data June {
  organizer: TestClient,
  agent: TestClient,
  aad: TestClient,
  aad_id: Text,
  bep: TestClient,
  bep_id: Text,
  molen: Text,
  brug: Text,
  tour_id: Text,
}

fn party_of(party_size: tour.PartySize) -> Request {
  Request { party_size, start: june(3), nights: 2, daily_limit: 60 }
}

const vissers = PartyDetails { name: "Visser", phone: "06 1234", note: "One wheelchair" }

fn set_up_june() -> June {
  scenarios.move_clock(24h * 92)
  (organizer, (agent, _)) = (signed_in("admin"), invited("ann", :agent))
  ((aad, aad_id), (bep, bep_id)) = (invited("aad", :innkeeper), invited("bep", :innkeeper))
  set_length(organizer, 150)
  molen = add_inn(organizer, "Molen", 50, keeper_id: aad_id)
  brug = add_inn(organizer, "Brug", 100, keeper_id: bep_id)
  for id in [molen, brug] { offer_beds(organizer, id, june(1), june(30), 6) }
  tour_id = agent.send(Server.booking.book(Seen.of(best_chain(agent, party_of(4))), vissers))
  June { organizer, agent, aad, aad_id, bep, bep_id, molen, brug, tour_id }
}

// Each inn's keeper, in the route's order.
fn June.keepers(self) -> List<Text> {
  @organizer.send(Server.inns.list()).map(inn => {
    expect (inn.keeper is none) == (inn.details.keeper_id is none)
    "{inn.details.name}: {inn.keeper else "nobody"}"
  })
}

test "a disabled innkeeper can't be named on a new inn or an old one" with scenarios {
  play(() => {
    at = set_up_june()
    (_, cor_id) = invited("cor", :innkeeper)
    at.organizer.send(Server.people.set_disabled(cor_id, true))
    expect add_inn(at.organizer, "Haven", 120, keeper_id: cor_id) fails e
      and e.message == "That innkeeper is disabled."
      and e.field == "keeper_id"
    expect change_inn(at.organizer, at.molen, inn => {
      inn.name = "Nieuwe Molen"
      inn.keeper_id = cor_id
    }) fails e and e.message == "That innkeeper is disabled."

    expect at.keepers() == ["Molen: aad", "Brug: bep"]
  })
}
