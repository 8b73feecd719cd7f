// What innkeepers see of a tour that has been changed.
import calls { Edit }
import test_tabs { css }
import server/scenarios
import ./arrivals { Fortnight }
import ./helpers/dates { june, set_clock }
import ./helpers/summer { KeptInn, set_up_summer, vissers, wish }
import ./main { play }
import ./tours { PartyDetails }

fn fortnight_at(inn: KeptInn) -> Fortnight {
  inn.keeper.send(Server.arrivals.fortnight(june(1), none))
}

// A line for each arrival, which begins with its day of June and that evening's total.
fn listed_at(inn: KeptInn) -> List<Text> {
  fortnight_at(inn).evenings.flat_map(evening => evening.arrivals.map(arrival => {
    var line = "{evening.date.day} ({evening.guests}): {arrival.party_size} riding {arrival.ride}"
    if arrival.size_before is some(size) { line.add(", was {size}") }
    if arrival.is_canceled { line.add(", canceled") }
    if arrival.phone != "" { line.add(", phone") }
    if arrival.note != "" { line.add(", note") }
    line
  }))
}

test "a kept night shows the size that it had before the latest change of size"
    with scenarios, test_tabs {
  play(() => {
    at = set_up_summer()
    at.change(wish(people: 6))
    for inn in [at.molen, at.brug] {
      tab = inn.keeper.open_tab("/arrivals")
      expect tab.texts(css(".evening .badge")) == ["6 people, was 4"]
      expect tab.texts(css(".guests")) == ["6 guests"]
    }

    at.change(wish(people: 5))
    at.change(wish(people: 5, limit: 70))
    expect listed_at(at.molen) == ["3 (5): 5 riding 40.0, was 6, phone, note"]
    expect listed_at(at.brug) == ["4 (5): 5 riding 60.0, was 6, phone, note"]
  })
}

test "a night's earlier size goes by its date, and a new night has none" with scenarios {
  play(() => {
    at = set_up_summer()
    at.veer.open()
    at.change(wish(people: 5))
    at.change(wish(people: 5, start: 2, nights: 3))
    expect listed_at(at.molen)
      == ["2 (5): 5 riding 40.0, phone, note", "3 (0): 5 riding 40.0, canceled"]
    expect listed_at(at.veer) == ["3 (5): 5 riding 10.0, phone, note"]
    expect listed_at(at.brug) == ["4 (5): 5 riding 50.0, was 4, phone, note"]

    at.ann.send(Server.tours.cancel(at.visser))
    expect listed_at(at.brug) == ["4 (0): 5 riding 50.0, canceled"]
  })
}

test "a night that's given up stays listed, and is like a new booking once it's taken back"
    with scenarios {
  play(() => {
    at = set_up_summer()
    at.change(wish(start: 4))
    expect listed_at(at.molen)
      == ["3 (0): 4 riding 40.0, canceled", "4 (4): 4 riding 40.0, phone, note"]
    at.change(wish(people: 5))
    expect listed_at(at.molen)
      == ["3 (5): 5 riding 40.0, phone, note", "4 (0): 4 riding 40.0, canceled"]
    at.change(wish(people: 2, start: 4))
    expect listed_at(at.molen)
      == ["3 (0): 5 riding 40.0, canceled", "4 (2): 2 riding 40.0, phone, note"]
  })
}

test "a shortened tour is finished, and its phone withheld, by its new last day"
    with scenarios, test_tabs {
  play(() => {
    at = set_up_summer()
    at.change(wish(nights: 1, limit: 100))
    expect listed_at(at.molen) == ["3 (0): 4 riding 40.0, canceled"]
    expect listed_at(at.brug)
      == ["3 (4): 4 riding 100.0, phone, note", "4 (0): 4 riding 60.0, canceled"]

    // The organizer has the party twice on one evening.
    tab = at.organizer.open_tab("/arrivals")
    expect tab.texts(css(".guests")) == ["4 guests", "0 guests"]
    expect tab.texts(css(".facts li:first-child")) == ["Brug", "Molen", "Brug"]
    expect tab.texts(css(".canceled .facts li:first-child")) == ["Molen", "Brug"]
    expect tab.texts(css(".note")) == ["One wheelchair"]

    set_clock("2027-06-05T00:00:00+02:00")
    expect at.tour().status is :finished
    expect listed_at(at.brug) == ["3 (4): 4 riding 100.0", "4 (0): 4 riding 60.0, canceled"]
  })
}

test "nothing that a party does later alters what the keeper of a night that it gave up is sent"
    with scenarios {
  play(() => {
    at = set_up_summer()
    at.veer.open()
    at.haven.open()
    at.change(wish(people: 5))
    expect listed_at(at.molen) == ["3 (0): 4 riding 40.0, canceled"]
    sent = fortnight_at(at.molen)

    at.change(wish(people: 6, start: 10))
    expect fortnight_at(at.molen) == sent
    edited = PartyDetails { ..vissers, phone: "06 98" }
    _ = at.ann.send(Server.tours.edit_party(at.visser, Edit.of(vissers, edited)))
    expect fortnight_at(at.molen) == sent
    at.ann.send(Server.tours.cancel(at.visser))
    expect fortnight_at(at.molen) == sent and at.booked().is_empty()
  })
}

test "a party that the organizer changes is still listed as its agent's" with scenarios {
  play(() => {
    at = set_up_summer()
    at.change(wish(people: 3, start: 4), by: at.organizer)
    expect fortnight_at(at.molen).evenings.map(evening => evening.arrivals[0].agent)
      == ["ann", "ann"]
  })
}
