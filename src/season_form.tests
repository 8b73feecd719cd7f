// "Set many nights", which suggests dates and saves without asking.
import test_tabs { BrowserTab }
import time { Date }
import server/scenarios
import ./beds { offer_beds }
import ./changes { set_up_summer, Summer }
import ./main { play }

const labels = ["First night", "Last night", "Beds each night"]

fn july(day: Int) -> Date { Date.of(2027, 7, day) else panic("not in July") }

// Molen's keeper is at June's calendar, and offers 6 beds throughout June and July.
fn open_june(at: Summer) -> BrowserTab {
  offer_beds(at.molen.keeper, at.molen.id, july(1), july(31), 6)
  at.molen.keeper.open_tab("/beds/{at.molen.id}")
}

fn entries(tab: BrowserTab) -> List<Text> { labels.map(label => tab.value(label)) }

fn close_three_nights(tab: BrowserTab) {
  for index, text in ["2027-07-10", "2027-07-12", "0"] { tab.type(labels[index], text) }
}

fn closed_in_july(at: Summer) -> List<Int> {
  month = at.molen.keeper.send(Server.beds.month(at.molen.id, july(1).year_month()))
  month.nights.filter(night => night.offered != 6).map(night => night.date.day)
}

test "turning the month after a save suggests its dates, with no number" with scenarios, test_tabs {
  play(() => {
    at = set_up_summer()
    tab = open_june(at)
    close_three_nights(tab)
    tab.click("Set beds")
    expect entries(tab) == ["2027-07-10", "2027-07-12", "0"]
    tab.click("Next month")
    expect entries(tab) == ["2027-07-01", "2027-07-31", ""]
    tab.type("Last night", "2027-07-13")
    tab.click("Set beds")
    expect closed_in_july(at) == [10, 11, 12]
  })
}

test "dates that aren't saved yet keep their number through a turn of the month or a reload"
    with scenarios, test_tabs {
  play(() => {
    at = set_up_summer()
    tab = open_june(at)
    close_three_nights(tab)
    if each(false, true) { tab.reload() }
    tab.click("Next month")
    expect entries(tab) == ["2027-07-10", "2027-07-12", "0"]
    tab.click("Set beds")
    expect closed_in_july(at) == [10, 11, 12]
  })
}

test "a number for the suggested dates goes with them" with scenarios, test_tabs {
  play(() => {
    tab = open_june(set_up_summer())
    tab.type("Beds each night", "0")
    tab.click("Next month")
    expect entries(tab) == ["2027-07-01", "2027-07-31", ""]
  })
}

test "Back doesn't put a number for the saved dates under the month's" with scenarios, test_tabs {
  play(() => {
    tab = open_june(set_up_summer())
    close_three_nights(tab)
    tab.click("Set beds")
    tab.type("Beds each night", "2")
    tab.click("Arrivals")
    tab.back()
    expect entries(tab) == ["2027-06-01", "2027-06-30", ""]
  })
}
