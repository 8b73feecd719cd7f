import test_tabs
import server/scenarios { TestClient }
import ./account { signed_in }
import ./inns { add_inn }
import ./main { play }
import ./people { invited }

pub fn dike_route(length: Milestone) -> RouteDetails {
  RouteDetails { name: "Dike Route", start: "Amsterdam", finish: "Harlingen", length }
}

// Describes the route, or changes its length.
pub fn set_length(organizer: TestClient, length: Milestone) {
  saved = organizer.send(Server.route.details())
  _ = organizer.send(Server.route.describe(Edit.of(saved, some(dike_route(length)))))
}

test "the organizer describes the route, and agents can only read it" with scenarios, test_tabs {
  play(() => {
    tab = signed_in("admin").open_tab("/route")
    tab.click("Describe the route")
    tab.type("Name", "Dike Route")
    tab.type("Starts in", "Amsterdam")
    tab.type("Finishes in", "Harlingen")
    tab.type("Length in km", "200.5")
    tab.click("Save")
    expect tab.is_visible("Amsterdam to Harlingen · 200.5 km · 0 inns")

    (ann, _) = invited("ann", :agent)
    anns_tab = ann.open_tab("/route")
    expect anns_tab.is_visible("Dike Route") and not anns_tab.is_visible("Edit the route")
    expect set_length(ann, 300) fails e and e.message == "Only the organizer can do that."
  })
}

test "the finish can't be moved to the last inn, or before it" with scenarios {
  play(() => {
    organizer = signed_in("admin")
    set_length(organizer, 200)
    _ = (add_inn(organizer, "Mill", 150), add_inn(organizer, "Swan", 40))
    expect set_length(organizer, 150) fails e
      and e.message == "The finish has to come after Mill, which is at 150 km."
    set_length(organizer, 150.1)
  })
}
