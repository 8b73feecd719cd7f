import test_tabs { css }
import server/scenarios { TestClient, wait }
import ./account { signed_in }
import ./booking { book_best }
import ./helpers/dates { march }
import ./helpers/dike { keeper_of, set_up_dike, usual_request }
import ./inns { add_inn, find_inn }
import ./main { play }
import ./people { invited }
import ./route { set_length }
import ./roles

pub fn offer_beds(host: TestClient, inn_id: Str, first: Date, last: Date, beds: BedCount) {
  season = Season { first, last, weekdays: [1, 2, 3, 4, 5, 6, 7], beds }
  _ = host.send(Server.beds.set_season(inn_id, season))
}

pub fn night_in_march(host: TestClient, inn_id: Str, day: Int) -> NightBeds {
  copy host.send(Server.beds.month(inn_id, march(1).year_month())).nights[day - 1]
}

// Returns Kees, and the id of the inn that he keeps.
fn set_up_swan() -> (TestClient, Text) {
  (organizer, (kees, kees_id)) = (signed_in("admin"), invited("kees", :innkeeper))
  set_length(organizer, 200)
  (kees, add_inn(organizer, "Swan", 40, keeper_id: kees_id))
}

test "an innkeeper offers beds for a season, and then changes one night" with scenarios, test_tabs {
  play(() => {
    (kees, swan) = set_up_swan()
    tab = kees.open_tab("/beds/{swan}")
    tab.type("First night", "2027-03-27")
    tab.type("Last night", "2027-04-01")
    tab.click("Sun")
    tab.type("Beds each night", "8")
    tab.click("Set beds")
    expect tab.is_visible("The beds are set for 5 nights.")
    expect tab.texts(css(".offered .day")) == ["27", "29", "30", "31"]

    tab.click("Mar 29: 8 beds, 0 booked")
    tab.type("Beds on offer", "1")
    tab.click("Save")
    expect tab.texts(css(".count")) == ["8 beds", "1 bed", "8 beds", "8 beds"]
    tab.click("Next month")
    expect tab.is_visible("April 2027") and tab.texts(css(".offered .day")) == ["1"]
    first = tab.bounding_box(css(".night.offered"))
    expect (first.x - tab.bounding_box(css(".month small", text: "Thu")).x).abs() < 1.0
  })
}

test "beds are only offered from today, for two years, and on some night" with scenarios {
  play(() => {
    (kees, swan) = set_up_swan()
    wait(24h)
    expect offer_beds(kees, swan, march(1), march(5), 8) fails e
      and e.message == "That date has passed."
    expect kees.send(Server.beds.set_night(swan, march(1), Edit.of(0, 8))) fails e
      and e.message == "That date has passed."
    expect offer_beds(kees, swan, march(2), Date { year: 9999, month: 12, day: 31 }, 8) fails e
      and e.message == "Choose a date in the next two years."
    expect offer_beds(kees, swan, march(5), march(4), 8) fails e and e.field == "last"

    no_sunday = Season { first: march(2), last: march(6), weekdays: [7], beds: 8 }
    expect kees.send(Server.beds.set_season(swan, no_sunday)) fails e and e.kind is :invalid
    expect not night_in_march(kees, swan, 1).is_open and night_in_march(kees, swan, 2).is_open
  })
}

// Every date is looked up in this list, while everyone else's changes wait.
test "a season with more than seven days of the week is refused" with scenarios {
  play(() => {
    (kees, swan) = set_up_swan()
    for (count, status) in [(7, 200), (8, 400), (10_000, 400)] {
      weekdays = List.filled(count, "1").join(",")
      season: Text = `{"first":"2027-03-01","last":"2029-03-01","beds":8,"weekdays":[`
      body = `{"inn_id":"` + swan + `","season":` + season + weekdays + "]}}"
      expect kees.post("/_calls/beds/set_season", body).status() == status
    }
  })
}

test "a night isn't overwritten from a screen that's out of date" with scenarios {
  play(() => {
    (kees, swan) = set_up_swan()
    offer_beds(signed_in("admin"), swan, march(5), march(5), 6)
    expect kees.send(Server.beds.set_night(swan, march(5), Edit.of(0, 8))) fails e
      and e.code == "changed_elsewhere"
    expect night_in_march(kees, swan, 5).offered == 6
  })
}

test "an agent or another innkeeper can't see or set an inn's beds" with scenarios {
  play(() => {
    (_, swan) = set_up_swan()
    (other, _) = invited("bo", each(roles.Role.innkeeper, roles.Role.agent))
    expect offer_beds(other, swan, march(5), march(5), 6) fails e
      and e.kind is :not_found | :forbidden
    expect other.send(Server.beds.set_night(swan, march(5), Edit.of(0, 8))) fails e
      and e.kind is :not_found | :forbidden
    expect night_in_march(other, swan, 5) fails e and e.kind is :not_found | :forbidden
  })
}

test "an inn that offers beds can be removed" with scenarios {
  play(() => {
    ((kees, swan), organizer) = (set_up_swan(), signed_in("admin"))
    offer_beds(kees, swan, march(1), march(5), 6)
    wait(48h)
    organizer.send(Server.inns.remove(calls.Seen.of(find_inn(organizer, swan))))
    expect night_in_march(kees, swan, 5) fails e and e.kind is :not_found
  })
}

test "a keeper of one inn goes straight to its calendar, which shows the booked beds"
    with scenarios, test_tabs {
  play(() => {
    dike = set_up_dike()
    _ = book_best(dike.organizer, "Visser", usual_request())
    tab = keeper_of(dike, dike.ferry, "kees").open_tab("/beds")
    expect tab.title() == "Beds at Ferry" and tab.texts(css(".booked.some")) == ["4 booked"]
    meter = tab.bounding_boxes(css(".meter"))[10].width
    expect (tab.bounding_box(css(".night:has(.some) .meter span")).width / meter - 4.0 / 6.0).abs()
      < 0.02
    tab.click("Mar 11: 6 beds, 4 booked")
    tab.type("Beds on offer", "3")
    tab.click("Save")
    expect tab.has_text(
      css("dialog"),
      "4 beds are booked on 11 March 2027, so you can't offer fewer.",
    )
  })
}

test "the organizer sees how full every inn is" with scenarios, test_tabs {
  play(() => {
    dike = set_up_dike()
    _ = book_best(dike.organizer, "Visser", usual_request())
    offer_beds(dike.organizer, dike.mill, march(10), march(10), 4)
    offer_beds(dike.organizer, dike.swan, march(11), march(23), 0)
    tab = dike.organizer.open_tab("/beds?from=2027-03-10")
    expect tab.is_visible("Mar 10 to Mar 23, 2027 · 8 of 256 beds are booked")
    expect tab.texts(css("thead th"))[..3] == ["Inn", "Wed 10", "Thu 11"]
    expect tab.texts(css("tbody a")) == ["Swan", "Mill", "Ferry", "Tulip"]
    expect tab.texts(css("td:nth-child(2) .beds")) == ["0/6", "4/4", "0/6", "0/6"]
    expect tab.texts(css("td:nth-child(3) .beds")) == ["–", "0/6", "4/6", "0/6"]
    expect tab.texts(css(".shade-solid")) == ["4/4"]
  })
}
