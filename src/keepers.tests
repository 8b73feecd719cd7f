// What happens when an inn changes hands.
import calls { Edit, Seen }
import tasks
import test_tabs { css }
import server/scenarios { TestClient }
import ./account { signed_in }
import ./arrivals { Arrival, Evening }
import ./beds { offer_beds }
import ./booking { best_chain }
import ./helpers/dates { june, set_clock }
import ./inns { add_inn, change_inn, find_inn, InnDetails }
import ./itinerary { InnAddress, Request }
import ./main { play }
import ./people { id_of, invited }
import ./planning { plan_for }
import ./roles { Role }
import ./route { set_length }
import ./tours { PartyDetails }
import ./tour

// It's June 1, on a route of 150 km. Aad keeps Molen at 50 km and Bep keeps Brug at 100 km, each
// with 6 beds. The agent has booked 4 people from June 3, whose last day of riding is June 5.
data June {
  organizer: TestClient,
  agent: TestClient,
  aad: TestClient,
  aad_id: Text,
  bep: TestClient,
  bep_id: Text,
  molen: Text,
  brug: Text,
  tour_id: Text,
}

fn party_of(party_size: tour.PartySize) -> Request {
  Request { party_size, start: june(3), nights: 2, daily_limit: 60 }
}

const vissers = PartyDetails { name: "Visser", phone: "06 1234", note: "One wheelchair" }

fn set_up_june() -> June {
  scenarios.move_clock(24h * 92)
  (organizer, (agent, _)) = (signed_in("admin"), invited("ann", :agent))
  ((aad, aad_id), (bep, bep_id)) = (invited("aad", :innkeeper), invited("bep", :innkeeper))
  set_length(organizer, 150)
  molen = add_inn(organizer, "Molen", 50, keeper_id: aad_id)
  brug = add_inn(organizer, "Brug", 100, keeper_id: bep_id)
  for id in [molen, brug] { offer_beds(organizer, id, june(1), june(30), 6) }
  tour_id = agent.send(Server.booking.book(Seen.of(best_chain(agent, party_of(4))), vissers))
  June { organizer, agent, aad, aad_id, bep, bep_id, molen, brug, tour_id }
}

// Each inn's keeper, in the route's order.
fn June.keepers(self) -> List<Text> {
  @organizer.send(Server.inns.list()).map(inn => {
    expect (inn.keeper is none) == (inn.details.keeper_id is none)
    "{inn.details.name}: {inn.keeper else "nobody"}"
  })
}

fn June.give_role(self, id: Str, role: Role) {
  _ = @organizer.send(Server.people.set_role(id, role))
}

fn June.name_keeper(self, inn_id: Str, id: Str) {
  change_inn(@organizer, inn_id, inn => inn.keeper_id = id)
}

pub fn inns_of(keeper: TestClient) -> List<Text> {
  keeper.send(Server.arrivals.fortnight(none, none)).inns.map(inn => inn.name)
}

fn evenings_of(host: TestClient, inn_id: Text? = none) -> List<Evening> {
  host.send(Server.arrivals.fortnight(june(1), inn_id)).evenings
}

fn saved_beds_and_tours() -> List<scenarios.StoredRow> {
  rows = scenarios.stored_rows().filter(row => row.table is "offers" | "tours" | "parties")
  expect rows.size == 60 + 1 + 1
  rows
}

// ## Naming a keeper

test "a disabled innkeeper can't be named on a new inn or an old one" with scenarios {
  play(() => {
    at = set_up_june()
    (_, cor_id) = invited("cor", :innkeeper)
    _ = at.organizer.send(Server.people.set_disabled(cor_id, true))
    expect add_inn(at.organizer, "Haven", 120, keeper_id: cor_id) fails e
      and e.message == "That innkeeper is disabled."
      and e.field == "keeper_id"
    expect change_inn(at.organizer, at.molen, inn => {
      inn.name = "Nieuwe Molen"
      inn.keeper_id = cor_id
    }) fails e and e.message == "That innkeeper is disabled."

    expect at.keepers() == ["Molen: aad", "Brug: bep"]
  })
}

// ## Losing an inn

const left_unkept = "left without a keeper. You can name one on the Route page."

test "an inn whose keeper is made an agent has none, and keeps its beds and tours"
    with scenarios, test_tabs {
  play(() => {
    at = set_up_june()
    (saved, tab) = (saved_beds_and_tours(), at.organizer.open_tab("/people"))
    tab.click("Change aad@example.com")
    tab.click("Make agent")
    expect tab.is_visible("Molen was {left_unkept}")
    tab.click("Route")
    expect tab.texts(css("tbody .keeper")) == ["None", "bep"]
    expect saved_beds_and_tours() == saved

    [evening] = evenings_of(at.organizer, inn_id: at.molen) else panic("one party comes")
    expect evening.date == june(3) and evening.arrivals.map(it => it.party) == ["Visser"]
    expect plan_for(at.agent, party_of(3)).outcome is :no_room(_)
    chain = best_chain(at.agent, party_of(2))
    expect chain.days.filter_map(day => day.inn) == ["Molen", "Brug"]
    expect at.agent.send(Server.booking.book(Seen.of(chain), vissers)) succeeds
  })
}

test "a former keeper has their inn back only once they're named on it again" with scenarios {
  play(() => {
    at = set_up_june()
    at.give_role(at.aad_id, :agent)
    at.give_role(at.aad_id, :innkeeper)
    _ = add_inn(at.organizer, "Haven", 120, keeper_id: at.aad_id)
    expect inns_of(at.aad) == ["Haven"] and evenings_of(at.aad).is_empty()
    expect evenings_of(at.aad, inn_id: at.molen) fails e and e.kind is :not_found
    expect offer_beds(at.aad, at.molen, june(9), june(9), 2) fails e and e.kind is :not_found

    at.name_keeper(at.molen, at.aad_id)
    [evening] = evenings_of(at.aad) else panic("one party comes")
    expect evening.date == june(3)
    expect evening.arrivals[0].phone == vissers.phone and evening.arrivals[0].note == vissers.note
  })
}

test "a disabled keeper comes off their inn, and has none when they're enabled" with scenarios {
  play(() => {
    at = set_up_june()
    _ = at.organizer.send(Server.people.set_disabled(at.bep_id, true))
    expect at.keepers() == ["Molen: aad", "Brug: nobody"]
    expect add_inn(at.organizer, "Haven", 120, keeper_id: at.bep_id) fails e and e.kind is :invalid
    expect at.name_keeper(at.molen, at.bep_id) fails e and e.kind is :invalid
    expect at.keepers() == ["Molen: aad", "Brug: nobody"]

    _ = at.organizer.send(Server.people.set_disabled(at.bep_id, false))
    expect inns_of(signed_in("bep")).is_empty()
  })
}

test "a keeper who is given their own role stays, and one who is promoted doesn't" with scenarios {
  play(() => {
    at = set_up_june()
    at.give_role(at.aad_id, :innkeeper)
    _ = at.organizer.send(Server.people.set_disabled(at.aad_id, false))
    expect inns_of(at.aad) == ["Molen"]
    at.give_role(at.aad_id, :organizer)
    at.give_role(at.aad_id, :innkeeper)
    expect inns_of(at.aad).is_empty()
  })
}

test "an invited keeper who is invited again stays only as an innkeeper" with scenarios {
  play(() => {
    at = set_up_june()
    _ = at.organizer.send(Server.people.invite("cor", "cor@example.com", :innkeeper))
    at.name_keeper(at.brug, id_of(at.organizer, "cor"))
    _ = at.organizer.send(Server.people.invite("cor", "cor@example.com", :innkeeper))
    expect at.keepers() == ["Molen: aad", "Brug: cor"]
    _ = at.organizer.send(Server.people.invite("cor", "cor@example.com", :agent))
    expect at.keepers() == ["Molen: aad", "Brug: nobody"]
  })
}

test "the People page names just the inns that were left, however that happened"
    with scenarios, test_tabs {
  way = each("Make organizer", "Disable", "Withdraw the invitation", "Invite someone")
  play(() => {
    at = set_up_june()
    _ = at.organizer.send(Server.people.invite("cor", "cor@example.com", :innkeeper))
    cor_id = id_of(at.organizer, "cor")
    at.name_keeper(at.brug, cor_id)
    _ = add_inn(at.organizer, "Sluis", 20, keeper_id: cor_id)
    _ = add_inn(at.organizer, "Haven", 120)
    tab = at.organizer.open_tab("/people")
    tab.click("Change ann@example.com")
    tab.click("Disable")
    expect not tab.screen().contains(left_unkept)

    if way == "Invite someone" {
      tab.click(way)
      tab.type("Their name", "cor")
      tab.type("Their email", "cor@example.com")
      tab.type("Their role", "agent")
      tab.click("Invite")
    } else {
      tab.click("Change cor@example.com")
      tab.click(way)
    }

    scenarios.wait(1m)
    expect tab.is_visible("Sluis and Brug were {left_unkept}")
    expect at.keepers() == ["Sluis: nobody", "Molen: aad", "Brug: nobody", "Haven: nobody"]
  })
}

test "a form that was opened before a keeper lost the inn doesn't give it back" with scenarios {
  play(() => {
    at = set_up_june()
    shown = find_inn(at.organizer, at.molen).details
    at.give_role(at.aad_id, :agent)
    at.give_role(at.aad_id, :innkeeper)
    saving = Server.inns.update(at.molen, Edit.of(shown, InnDetails { ..shown, phone: "0299 1" }))
    expect at.organizer.send(saving) fails e and e.code == "changed_elsewhere"
    expect inns_of(at.aad).is_empty()
  })
}

test "someone who is named on an inn just as they're disabled ends up with none" with scenarios {
  play(() => {
    (first, (second, _), (_, id)) =
      (signed_in("admin"), invited("olga", :organizer), invited("aad", :innkeeper))
    set_length(first, 150)
    molen = InnDetails { name: "Molen", town: "Edam", km: 50, keeper_id: id }
    racing = [
      first.new_call(Server.inns.add(molen)),
      second.new_call(Server.people.set_disabled(id, true)),
    ]
    simulate(only: [], () => {
      replies = tasks.map_index(2, i => racing[i].send())
      listed = first.send(Server.inns.list())
      expect replies[1].status() == 200 and listed.all(inn => inn.details.keeper_id is none)
      expect replies[0].contains("That innkeeper is disabled.") == listed.is_empty()
      expect replies[1].contains("Molen") != listed.is_empty()
    })
  })
}

// ## Past guests

test "from the day after a tour's last, no innkeeper is sent its phone or note"
    with scenarios, test_tabs {
  play(() => {
    at = set_up_june()
    arrival = Arrival {
      tour_id: at.tour_id,
      inn_id: at.molen,
      inn: "Molen",
      party: "Visser",
      party_size: 4,
      ride: 50,
      from: :start("Amsterdam"),
      next: :inn(InnAddress { name: "Brug", town: "Brugtown", phone: "" }),
      agent: "ann",
      phone: vissers.phone,
      note: vissers.note,
      is_canceled: false,
    }

    in_full = Evening { date: june(3), guests: 4, arrivals: [arrival] }
    withheld = Evening { ..in_full, arrivals: [Arrival { ..arrival, phone: "", note: "" }] }

    set_clock("2027-06-05T23:59:00+02:00")
    expect evenings_of(at.aad) == [in_full]
    set_clock("2027-06-06T00:00:00+02:00")
    expect evenings_of(at.aad) == [withheld]
    at.name_keeper(at.molen, at.bep_id)
    expect evenings_of(at.bep, inn_id: at.molen) == [withheld]
    expect evenings_of(at.organizer, inn_id: at.molen) == [in_full]
    expect at.agent.send(Server.tours.one(at.tour_id)).party == vissers

    tab = at.bep.open_tab("/arrivals?from=2027-06-03&inn={at.molen}")
    expect tab.is_visible("Visser") and tab.is_visible("4 people") and tab.is_visible("4 guests")
    expect tab.texts(css(".facts li")) == ["Riding 50 km", "Booked by ann"]
    expect not tab.received_text().contains(vissers.phone)
    expect not tab.received_text().contains(vissers.note)
  })
}
