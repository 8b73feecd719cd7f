import server/scenarios { TestClient, wait }
import ./booking { book_best }
import ./helpers/dates { march }
import ./helpers/dike { booked_on, Dike, set_up_dike, usual_request }
import ./inns { change_inn }
import ./main { play }
import ./people { invited }

fn statuses(agent: TestClient, period: Period) -> List<Status> {
  agent.send(Server.tours.list(period)).map(listed => listed.status)
}

fn towns(agent: TestClient, id: Str) -> List<Text> {
  agent.send(Server.tours.one(id)).itinerary.days.map(day => day.to)
}

test "a tour can be canceled up to its start date, and is past after its last day" with scenarios {
  play(() => {
    (_, (ann, _)) = (set_up_dike(), invited("ann", :agent))
    request = Request { ..usual_request(), party_size: 2, start: march(2) }
    (first, second) = (book_best(ann, "Visser", request), book_best(ann, "Bakker", request))
    expect statuses(ann, :current) == [:upcoming, :upcoming]
    wait(24h)
    ann.send(Server.tours.cancel(first))

    wait(24h)
    expect not ann.send(Server.tours.one(second)).may_change
    expect ann.send(Server.tours.cancel(second)) fails e
      and e.message == "This tour started on 2 March 2027, so it can't be canceled."
    wait(24h)
    expect statuses(ann, :current) == [:canceled, :on_the_road] and statuses(ann, :past).is_empty()
    wait(24h)
    expect statuses(ann, :past) == [:canceled, :finished] and statuses(ann, :current).is_empty()
  })
}

test "a finished tour keeps its towns when an inn later moves to another" with scenarios {
  play(() => {
    Dike { organizer, ferry, .. } = set_up_dike()
    id = book_best(organizer, "Visser", Request { ..usual_request(), start: march(1) })
    change_inn(organizer, ferry, inn => inn.town = "Ferryport")
    expect towns(organizer, id) == ["Milltown", "Ferryport", "Harlingen"]

    wait(72h)
    change_inn(organizer, ferry, inn => {
      inn.town = "Edam"
      inn.km = 20
    })

    expect towns(organizer, id) == ["Milltown", "Ferrytown", "Harlingen"]
  })
}

test "canceling twice doesn't free the beds that another party has taken since" with scenarios {
  play(() => {
    (dike, (ann, _), (bo, _)) = (set_up_dike(), invited("ann", :agent), invited("bo", :agent))
    id = book_best(ann, "Visser", usual_request())
    ann.send(Server.tours.cancel(id))
    _ = book_best(bo, "Bakker", Request { ..usual_request(), party_size: 6 })
    dike.organizer.send(Server.tours.cancel(id))
    expect booked_on(dike, 10) == [0, 6, 0, 0] and booked_on(dike, 11) == [0, 0, 6, 0]
  })
}

test "a tour is closed to other agents, and to its own once they're no longer one" with scenarios {
  play(() => {
    (dike, (ann, ann_id), (bo, _)) = (set_up_dike(), invited("ann", :agent), invited("bo", :agent))
    id = book_best(ann, "Visser", usual_request())
    renaming = Server.tours.edit_party(
      id,
      Edit.of(PartyDetails { name: "Visser" }, PartyDetails { name: "Smit" }),
    )
    expect bo.send(Server.tours.cancel(id)) fails e and e.kind is :not_found
    expect bo.send(renaming) fails e and e.kind is :not_found

    _ = dike.organizer.send(Server.people.set_role(ann_id, :innkeeper))
    expect ann.send(Server.tours.one(id)) fails e and e.kind is :forbidden
    expect ann.send(Server.tours.cancel(id)) fails e and e.kind is :forbidden
    _ = dike.organizer.send(renaming)
    dike.organizer.send(Server.tours.cancel(id))
  })
}
