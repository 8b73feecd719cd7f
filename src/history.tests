// The changes that a tour's page lists.
import test_tabs { css }
import server/scenarios
import ./changes { named }
import ./helpers/dates { set_clock }
import ./helpers/summer { set_up_summer, wish }
import ./inns { change_inn }
import ./main { play }

test "a tour's page lists its changes, newest first" with scenarios, test_tabs {
  play(() => {
    at = set_up_summer()
    tab = at.ann.open_tab("/tours/{at.visser}")
    expect not tab.is_visible("Changes")

    set_clock("2027-06-01T14:05:00+02:00")
    at.change(wish(start: 4))
    set_clock("2027-06-02T00:30:00+02:00")
    at.change(wish(people: 5, limit: 70), by: at.organizer)
    tab.reload()
    expect tab.texts(css(".history h3"))
      == ["Jun 2, 2027, 12:30 AM, by Organizer", "Jun 1, 2027, 2:05 PM, by ann"]
    expect tab.texts(css(".history dd")) == [
      "4 people · 2 nights from Fri, Jun 4, 2027 · up to 65 km a day",
      "5 people · 2 nights from Thu, Jun 3, 2027 · up to 70 km a day",
      "4 people · 2 nights from Thu, Jun 3, 2027 · up to 65 km a day",
      "4 people · 2 nights from Fri, Jun 4, 2027 · up to 65 km a day",
    ]
    expect tab.texts(css("[aria-label='Given up'] li"))
      == ["Fri, Jun 4 Molen", "Sat, Jun 5 Brug", "Thu, Jun 3 Molen", "Fri, Jun 4 Brug"]
    expect tab.texts(css("[aria-label='New'] li"))
      == ["Thu, Jun 3 Molen", "Fri, Jun 4 Brug", "Fri, Jun 4 Molen", "Sat, Jun 5 Brug"]
    expect tab.is_visible("Booked by ann")
  })
}

test "the history still names a removed inn, and a night that it kept isn't taken for a move"
    with scenarios {
  play(() => {
    at = set_up_summer()
    change_inn(at.organizer, at.molen.id, inn => inn.name = "New Molen")
    at.change(wish(people: 5))
    at.veer.open()
    at.haven.open()
    at.change(wish(people: 5))
    at.remove(at.molen)
    history = at.tour().history
    expect history.map(change => named(change.nights.given_up)) == [["New Molen 3", "Brug 4"], []]
    expect history.map(change => named(change.nights.gained)) == [["Veer 3", "Haven 4"], []]
  })
}
