// What happens when an inn changes hands.
import calls { Edit, Seen }
import tasks
import test_tabs { css }
import server/scenarios
import ./account { signed_in }
import ./arrivals { evenings_of, inns_of }
import ./beds { offer_beds }
import ./booking { best_chain }
import ./helpers/dates { june }
import ./helpers/summer { set_up_summer, Summer, vissers, wish }
import ./inns { add_inn, change_inn, find_inn, InnDetails }
import ./main { play }
import ./people { id_of, invited }
import ./planning { plan_for }
import ./roles { Role }
import ./route { set_length }

// Each inn's keeper, in the route's order.
fn Summer.keepers(self) -> List<Text> {
  @organizer.send(Server.inns.list()).map(inn => {
    expect (inn.keeper is none) == (inn.details.keeper_id is none)
    "{inn.details.name}: {inn.keeper else "nobody"}"
  })
}

fn Summer.give_role(self, id: Str, role: Role) {
  _ = @organizer.send(Server.people.set_role(id, role))
}

fn Summer.name_keeper(self, inn_id: Str, id: Str) {
  change_inn(@organizer, inn_id, inn => inn.keeper_id = id)
}

fn saved_beds_and_tours() -> List<scenarios.StoredRow> {
  rows = scenarios.stored_rows().filter(row => row.table is "offers" | "tours" | "parties")
  expect rows.size == 60 + 1 + 1
  rows
}

// ## Naming a keeper

test "a disabled innkeeper can't be named on a new inn or an old one" with scenarios {
  play(() => {
    at = set_up_summer()
    (_, cor_id) = invited("cor", :innkeeper)
    _ = at.organizer.send(Server.people.set_disabled(cor_id, true))
    expect add_inn(at.organizer, "Dijk", 120, keeper_id: cor_id) fails e
      and e.message == "That innkeeper is disabled."
      and e.field == "keeper_id"
    expect change_inn(at.organizer, at.molen.id, inn => {
      inn.name = "Nieuwe Molen"
      inn.keeper_id = cor_id
    }) fails e and e.message == "That innkeeper is disabled."

    expect at.keepers() == ["Molen: aad", "Veer: vic", "Brug: bep", "Haven: hil"]
  })
}

// ## Losing an inn

const left_unkept = "left without a keeper. You can name one on the Route page."

test "an inn whose keeper is made an agent has none, and keeps its beds and tours"
    with scenarios, test_tabs {
  play(() => {
    at = set_up_summer()
    (saved, tab) = (saved_beds_and_tours(), at.organizer.open_tab("/people"))
    tab.click("Change aad@example.com")
    tab.click("Make agent")
    expect tab.is_visible("Molen was {left_unkept}")
    tab.click("Route")
    expect tab.texts(css("tbody .keeper")) == ["None", "vic", "bep", "hil"]
    expect saved_beds_and_tours() == saved

    [evening] = evenings_of(at.organizer, inn_id: at.molen.id) else panic("one party comes")
    expect evening.date == june(3) and evening.arrivals.map(it => it.party) == ["Visser"]
    expect plan_for(at.ann, wish(people: 3)).outcome is :no_room(_)
    chain = best_chain(at.ann, wish(people: 2))
    expect chain.days.filter_map(day => day.inn) == ["Molen", "Brug"]
    expect at.ann.send(Server.booking.book(Seen.of(chain), vissers)) succeeds
  })
}

test "a former keeper has their inn back only once they're named on it again" with scenarios {
  play(() => {
    at = set_up_summer()
    at.give_role(at.molen.keeper_id, :agent)
    at.give_role(at.molen.keeper_id, :innkeeper)
    _ = add_inn(at.organizer, "Dijk", 120, keeper_id: at.molen.keeper_id)
    expect inns_of(at.molen.keeper) == ["Dijk"] and evenings_of(at.molen.keeper).is_empty()
    expect evenings_of(at.molen.keeper, inn_id: at.molen.id) fails e and e.kind is :not_found
    expect offer_beds(at.molen.keeper, at.molen.id, june(9), june(9), 2) fails e
      and e.kind is :not_found

    at.name_keeper(at.molen.id, at.molen.keeper_id)
    [evening] = evenings_of(at.molen.keeper) else panic("one party comes")
    expect evening.date == june(3)
    expect evening.arrivals[0].phone == vissers.phone and evening.arrivals[0].note == vissers.note
  })
}

test "a disabled keeper comes off their inn, and has none when they're enabled" with scenarios {
  play(() => {
    at = set_up_summer()
    _ = at.organizer.send(Server.people.set_disabled(at.brug.keeper_id, true))
    expect at.keepers() == ["Molen: aad", "Veer: vic", "Brug: nobody", "Haven: hil"]
    expect add_inn(at.organizer, "Dijk", 120, keeper_id: at.brug.keeper_id) fails e
      and e.kind is :invalid
    expect at.name_keeper(at.molen.id, at.brug.keeper_id) fails e and e.kind is :invalid
    expect at.keepers() == ["Molen: aad", "Veer: vic", "Brug: nobody", "Haven: hil"]

    _ = at.organizer.send(Server.people.set_disabled(at.brug.keeper_id, false))
    expect inns_of(signed_in("bep")).is_empty()
  })
}

test "a keeper who is given their own role stays, and one who is promoted doesn't" with scenarios {
  play(() => {
    at = set_up_summer()
    at.give_role(at.molen.keeper_id, :innkeeper)
    _ = at.organizer.send(Server.people.set_disabled(at.molen.keeper_id, false))
    expect inns_of(at.molen.keeper) == ["Molen"]
    at.give_role(at.molen.keeper_id, :organizer)
    at.give_role(at.molen.keeper_id, :innkeeper)
    expect inns_of(at.molen.keeper).is_empty()
  })
}

test "an invited keeper who is invited again stays only as an innkeeper" with scenarios {
  play(() => {
    at = set_up_summer()
    _ = at.organizer.send(Server.people.invite("cor", "cor@example.com", :innkeeper))
    at.name_keeper(at.brug.id, id_of(at.organizer, "cor"))
    _ = at.organizer.send(Server.people.invite("cor", "cor@example.com", :innkeeper))
    expect at.keepers() == ["Molen: aad", "Veer: vic", "Brug: cor", "Haven: hil"]
    _ = at.organizer.send(Server.people.invite("cor", "cor@example.com", :agent))
    expect at.keepers() == ["Molen: aad", "Veer: vic", "Brug: nobody", "Haven: hil"]
  })
}

test "the People page names just the inns that were left, however that happened"
    with scenarios, test_tabs {
  way = each("Make organizer", "Disable", "Withdraw the invitation", "Invite someone")
  play(() => {
    at = set_up_summer()
    _ = at.organizer.send(Server.people.invite("cor", "cor@example.com", :innkeeper))
    cor_id = id_of(at.organizer, "cor")
    at.name_keeper(at.brug.id, cor_id)
    _ = add_inn(at.organizer, "Sluis", 20, keeper_id: cor_id)
    _ = add_inn(at.organizer, "Dijk", 120)
    tab = at.organizer.open_tab("/people")
    tab.click("Change ann@example.com")
    tab.click("Disable")
    expect not tab.screen().contains(left_unkept)

    if way == "Invite someone" {
      tab.click(way)
      tab.type("Their name", "cor")
      tab.type("Their email", "cor@example.com")
      tab.type("Their role", "agent")
      tab.click("Invite")
    } else {
      tab.click("Change cor@example.com")
      tab.click(way)
    }

    scenarios.wait(1m)
    expect tab.is_visible("Sluis and Brug were {left_unkept}")
    expect at.keepers()
      == ["Sluis: nobody", "Molen: aad", "Veer: vic", "Brug: nobody", "Haven: hil", "Dijk: nobody"]
  })
}

test "a form that was opened before a keeper lost the inn doesn't give it back" with scenarios {
  play(() => {
    at = set_up_summer()
    shown = find_inn(at.organizer, at.molen.id).details
    at.give_role(at.molen.keeper_id, :agent)
    at.give_role(at.molen.keeper_id, :innkeeper)
    saving =
      Server.inns.update(at.molen.id, Edit.of(shown, InnDetails { ..shown, phone: "0299 1" }))
    expect at.organizer.send(saving) fails e and e.code == "changed_elsewhere"
    expect inns_of(at.molen.keeper).is_empty()
  })
}

test "someone who is named on an inn just as they're disabled ends up with none" with scenarios {
  play(() => {
    (first, (second, _), (_, id)) =
      (signed_in("admin"), invited("olga", :organizer), invited("aad", :innkeeper))
    set_length(first, 150)
    molen = InnDetails { name: "Molen", town: "Edam", km: 50, keeper_id: id }
    racing = [
      first.new_call(Server.inns.add(molen)),
      second.new_call(Server.people.set_disabled(id, true)),
    ]
    simulate(only: [], () => {
      replies = tasks.map_index(2, i => racing[i].send())
      listed = first.send(Server.inns.list())
      expect replies[1].status() == 200 and listed.all(inn => inn.details.keeper_id is none)
      expect replies[0].contains("That innkeeper is disabled.") == listed.is_empty()
      expect replies[1].contains("Molen") != listed.is_empty()
    })
  })
}
