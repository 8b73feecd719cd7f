import calls { Edit, ExportCall }
import tasks
import server/scenarios { TestClient, anonymous, kill, start, wait }
import ./account { signed_in }
import ./beds { night_in_march, offer_beds }
import ./helpers/dates { march }
import ./helpers/dike { booked_on, Dike, set_up_dike, usual_request }
import ./inns { InnDetails, add_inn, change_inn, find_inn }
import ./main { play }
import ./people { invited }
import ./planning { plan_for }
import ./route { set_length }
import ./state { Name }

pub fn best_chain(agent: TestClient, request: Request) -> Itinerary {
  match plan_for(agent, request).outcome {
    :fits(best) | :too_long(best) => copy best
    else => panic("there's no chain")
  }
}

pub fn booking_of(chain: Itinerary, name: Name = "Visser") -> ExportCall<Text> {
  Server.booking.book(Seen.of(chain), PartyDetails { name })
}

pub fn book_best(agent: TestClient, name: Name, request: Request) -> Text {
  agent.send(booking_of(best_chain(agent, request), name: name))
}

test "a booking takes the party's beds at each inn, on its own night only" with scenarios {
  play(() => {
    (dike, (ann, _)) = (set_up_dike(), invited("ann", :agent))
    _ = book_best(ann, "Visser", usual_request())
    _ = book_best(ann, "Bakker", Request { ..usual_request(), party_size: 2 })
    expect booked_on(dike, 9) == [0, 0, 0, 0]
    expect booked_on(dike, 10) == [0, 6, 0, 0]
    expect booked_on(dike, 11) == [0, 0, 6, 0]
    expect booked_on(dike, 12) == [0, 0, 0, 0]
  })
}

test "if one night has gone since the plan was shown, no night is booked" with scenarios {
  play(() => {
    (dike, (ann, _)) = (set_up_dike(), invited("ann", :agent))
    shown = best_chain(ann, usual_request())
    offer_beds(dike.organizer, dike.ferry, march(11), march(11), 3)
    expect ann.send(booking_of(shown)) fails e and e.message == plan_changed
    offer_beds(dike.organizer, dike.tulip, march(11), march(11), 3)
    expect ann.send(booking_of(shown)) fails e and e.message == none_left
    expect booked_on(dike, 10) == [0, 0, 0, 0] and booked_on(dike, 11) == [0, 0, 0, 0]
  })
}

test "a chain that's still free isn't booked once a better one has opened" with scenarios {
  play(() => {
    (dike, (ann, _)) = (set_up_dike(), invited("ann", :agent))
    offer_beds(dike.organizer, dike.ferry, march(11), march(11), 0)
    shown = best_chain(ann, usual_request())
    offer_beds(dike.organizer, dike.ferry, march(11), march(11), 4)
    expect ann.send(booking_of(shown)) fails e and e.message == plan_changed
  })
}

test "a plan that's out of date for another reason isn't blamed on the beds" with scenarios {
  change = each("phone", "name", "place", "finish", "removal")
  play(() => {
    Dike { organizer, mill, .. } = set_up_dike()
    shown = best_chain(organizer, usual_request())
    match change {
      "phone" => change_inn(organizer, mill, inn => inn.phone = "0517 42")
      "name" => change_inn(organizer, mill, inn => inn.name = "New Mill")
      "place" => change_inn(organizer, mill, inn => inn.km = 71)
      "finish" => set_length(organizer, 400)
      else => organizer.send(Server.inns.remove(Seen.of(find_inn(organizer, mill))))
    }

    expect organizer.send(booking_of(shown)) fails e
      and e.message.contains("Nothing was booked")
      and not e.message.contains("beds")
  })
}

test "a chain that's too long, forged or past is refused" with scenarios {
  play(() => {
    (dike, (ann, _)) = (set_up_dike(), invited("ann", :agent))
    too_long = best_chain(ann, Request { ..usual_request(), daily_limit: 69.9 })
    expect ann.send(booking_of(too_long)) fails e and e.message == none_left

    var forged = best_chain(ann, usual_request())
    forged.days[0].inn_id = dike.swan
    expect ann.send(booking_of(forged)) fails e and e.message == plan_changed

    todays = best_chain(ann, Request { ..usual_request(), start: march(1) })
    wait(14h)  // It's now past midnight in the Netherlands, though not in UTC.
    expect ann.send(booking_of(todays)) fails e and e.message == "That date has passed."
  })
}

test "only agents and the organizer can plan or book" with scenarios {
  play(() => {
    chain = best_chain(set_up_dike().organizer, usual_request())
    for other in [invited("kees", :innkeeper).0, invited("nina").0] {
      expect plan_for(other, usual_request()) fails e and e.kind is :forbidden
      expect other.send(booking_of(chain)) fails e and e.kind is :forbidden
    }

    expect anonymous().send(booking_of(chain)) fails e and e.kind is :signed_out
  })
}

test "five agents race for six beds with parties of two, and exactly three get them"
    with scenarios {
  play(() => {
    dike = set_up_dike()
    agents = ["ann", "bo", "cy", "di", "ed"].map(name => invited(name, :agent).0)
    chain = best_chain(dike.organizer, Request { ..usual_request(), party_size: 2 })
    simulate(only: [], () => {
      replies = tasks.map_index(agents.size, i => agents[i].post_call(booking_of(chain)))
      expect replies.count(reply => reply.status() == 200) == 3
      expect replies.count(reply => reply.contains("Nothing was booked")) == 2
      expect booked_on(dike, 10) == [0, 6, 0, 0] and booked_on(dike, 11) == [0, 0, 6, 0]
    })
  })
}

test "when an innkeeper closes as an agent books, just one of them succeeds" with scenarios {
  play(() => {
    (dike, (ann, _)) = (set_up_dike(), invited("ann", :agent))
    racing = [
      ann.new_call(booking_of(best_chain(ann, usual_request()))),
      dike.organizer.new_call(Server.beds.set_night(dike.ferry, march(11), Edit.of(6, 0))),
    ]
    simulate(only: [], () => {
      have_worked = tasks.map_index(2, i => racing[i].send().status() == 200)
      beds = if have_worked[0] { 4 } else { 0 }
      expect have_worked[0] != have_worked[1]
      expect booked_on(dike, 10) == [0, beds, 0, 0] and booked_on(dike, 11) == [0, 0, beds, 0]
    })
  })
}

// The set-up is as short as it can be, so that the simulation has time for more orders.
test "a booking races another, a removal or a move, and just one of the two succeeds"
    with scenarios {
  rival = each("booking", "removal", "move")
  play(() => {
    organizer = signed_in("admin")
    set_length(organizer, 100)
    swan = find_inn(organizer, add_inn(organizer, "Swan", 50))
    offer_beds(organizer, swan.id, march(10), march(10), 4)
    booking = booking_of(best_chain(organizer, Request { ..usual_request(), nights: 1 }))
    moving = Edit.of(swan.details, InnDetails { ..swan.details, km: 60 })
    racing = [
      organizer.new_call(booking),
      match rival {
        "booking" => organizer.new_call(booking)
        "removal" => organizer.new_call(Server.inns.remove(Seen.of(swan)))
        else => organizer.new_call(Server.inns.update(swan.id, moving))
      },
    ]

    simulate(only: [], () => {
      statuses = tasks.map_index(2, i => racing[i].send().status())
      expect statuses.sorted() == [200, 400]
      is_booked = statuses[0] == 200 or rival == "booking"
      expect organizer.send(Server.tours.list(:current)).size == if is_booked { 1 } else { 0 }
    })
  })
}

test "a tour is booked whole and once, even if the server crashes or its disk fails"
    with scenarios {
  play(() => {
    (dike, (ann, _)) = (set_up_dike(), invited("ann", :agent))
    booking = booking_of(best_chain(ann, Request { ..usual_request(), party_size: 2 }))
    same_call = ann.with_header("idempotency-key", "first-booking")
    _ = simulate(() => same_call.post_call(booking))
    expect booked_on(dike, 10)[1] == booked_on(dike, 11)[2]
    _ = same_call.send(booking)
    kill()
    start([])
    expect booked_on(dike, 10) == [0, 2, 0, 0] and booked_on(dike, 11) == [0, 0, 2, 0]
  })
}

test "booked beds can't be taken back, and the rest of the season isn't saved either"
    with scenarios {
  play(() => {
    dike = set_up_dike()
    _ = book_best(dike.organizer, "Visser", usual_request())
    expect offer_beds(dike.organizer, dike.mill, march(8), march(12), 3) fails e
      and e.message.starts_with("4 beds are booked on 10 March 2027")
    expect night_in_march(dike.organizer, dike.mill, 8).offered == 6
    offer_beds(dike.organizer, dike.mill, march(8), march(12), 4)
  })
}

test "a tour's inns and finish stay put until its last day is over" with scenarios {
  play(() => {
    Dike { organizer, swan, mill, .. } = set_up_dike()
    _ = book_best(organizer, "Visser", Request { ..usual_request(), start: march(1) })
    removing = Server.inns.remove(Seen.of(find_inn(organizer, mill)))
    change_inn(organizer, swan, inn => inn.km = 45)

    wait(48h)
    expect change_inn(organizer, mill, inn => inn.km = 100) fails e
      and e.message == "This inn can't be moved while 1 unfinished tour stops there."
    expect organizer.send(removing) fails e and e.message.contains("can't be removed")
    expect set_length(organizer, 300) fails e and e.field == "length"

    wait(24h)
    organizer.send(removing)
    set_length(organizer, 300)
  })
}
