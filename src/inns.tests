import test_tabs { css }
import server/scenarios { TestClient }
import ./account { signed_in }
import ./main { play }
import ./people { invited }
import ./route { set_length }

pub fn add_inn(organizer: TestClient, name: Str, km: Milestone, keeper_id: Text? = none) -> Text {
  organizer.send(Server.inns.add(InnDetails { name, town: "{name}town", km, keeper_id }))
}

pub fn find_inn(reader: TestClient, id: Str) -> ListedInn {
  copy (reader.send(Server.inns.list()).first_where(inn => inn.id == id) else panic("not listed"))
}

pub fn change_inn(organizer: TestClient, id: Str, change: fn(edit InnDetails)) {
  saved = find_inn(organizer, id).details
  var changed = copy saved
  change(edit changed)
  _ = organizer.send(Server.inns.update(id, Edit.of(saved, changed)))
}

test "inns are listed by their distance from the start" with scenarios, test_tabs {
  play(() => {
    organizer = signed_in("admin")
    set_length(organizer, 200)
    tab = organizer.open_tab("/route")
    expect tab.is_visible("No inns are listed yet.")
    for (name, km) in [("De Molen", "100"), ("De Zwaan", "31.5")] {
      tab.click("Add an inn")
      tab.type("Name", name)
      tab.type("Town", "Edam")
      tab.type("Km from the start", km)
      tab.click("Save")
    }

    expect tab.texts(css("tbody strong")) == ["De Zwaan", "De Molen"]
    expect tab.texts(css("tbody .distance")) == ["31.5 km", "100 km"]
    expect tab.texts(css("tbody .gap")) == ["31.5 km", "68.5 km"]
  })
}

test "the organizer gives an inn a keeper, and then removes it" with scenarios, test_tabs {
  play(() => {
    (organizer, _) = (signed_in("admin"), invited("kees", :innkeeper))
    set_length(organizer, 200)
    _ = add_inn(organizer, "Swan", 40)
    tab = organizer.open_tab("/route")
    tab.click("Edit Swan")
    tab.type("Innkeeper", "kee")
    tab.click("kees (kees@example.com)")
    tab.type("Km from the start", "200")
    tab.click("Save")
    expect tab.is_visible("An inn has to come before the finish, which is at 200 km.")
    tab.type("Km from the start", "41")
    tab.click("Save")
    expect tab.texts(css("tbody .keeper")) == ["kees"]

    tab.click("Edit Swan")
    tab.click("Remove this inn")
    tab.click("Remove")
    expect tab.is_visible("No inns are listed yet.")
  })
}

test "an inn needs a route, and its keeper has to be an innkeeper" with scenarios {
  play(() => {
    (organizer, (_, agent_id)) = (signed_in("admin"), invited("ann", :agent))
    expect add_inn(organizer, "Swan", 40) fails e and e.message.starts_with("Describe the route")
    set_length(organizer, 200)
    for keeper_id in [agent_id, "nobody"] {
      expect add_inn(organizer, "Swan", 40, keeper_id: keeper_id) fails e
        and e.message == "That person isn't an innkeeper."
    }
  })
}

test "nobody else can add, edit or remove an inn, even their own" with scenarios {
  play(() => {
    (organizer, (ann, _), (kees, kees_id)) =
      (signed_in("admin"), invited("ann", :agent), invited("kees", :innkeeper))
    set_length(organizer, 200)
    swan = find_inn(organizer, add_inn(organizer, "Swan", 40, keeper_id: kees_id))
    renaming = Edit.of(swan.details, InnDetails { ..swan.details, name: "Goose" })
    for other in [ann, kees] {
      expect add_inn(other, "Mill", 60) fails e and e.kind is :forbidden
      expect other.send(Server.inns.update(swan.id, renaming)) fails e and e.kind is :forbidden
      expect other.send(Server.inns.remove(Seen.of(swan))) fails e and e.kind is :forbidden
    }
  })
}

test "an inn has no keeper once their invitation is withdrawn" with scenarios {
  play(() => {
    organizer = signed_in("admin")
    set_length(organizer, 200)
    _ = organizer.send(Server.people.invite("Kees", "kees@example.com", :innkeeper))
    kees = organizer.send(Server.people.list()).first_where(person => person.is_invited)?.id
      else panic("not listed")
    swan = add_inn(organizer, "Swan", 40, keeper_id: kees)
    expect find_inn(organizer, swan).keeper == "Kees"
    _ = organizer.send(Server.people.withdraw(kees))
    expect find_inn(organizer, swan).keeper is none
  })
}
