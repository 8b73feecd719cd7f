// "Set many nights", which suggests dates and saves without asking.
import random
import test_tabs { BrowserTab }
import server/scenarios
import ./beds { offer_beds }
import ./helpers/dates { july }
import ./helpers/summer { set_up_summer, Summer }
import ./main { play }

const labels = ["First night", "Last night", "Beds each night"]

// Molen's keeper is at June's calendar, and offers 6 beds throughout June and July.
fn open_june(at: Summer) -> BrowserTab {
  offer_beds(at.molen.keeper, at.molen.id, july(1), july(31), 6)
  at.molen.keeper.open_tab("/beds/{at.molen.id}")
}

fn entries(tab: BrowserTab) -> List<Text> { labels.map(label => tab.value(label)) }

fn close_three_nights(tab: BrowserTab) {
  for index, text in ["2027-07-10", "2027-07-12", "0"] { tab.type(labels[index], text) }
}

fn closed_in_july(at: Summer) -> List<Int> {
  month = at.molen.keeper.send(Server.beds.month(at.molen.id, july(1).year_month()))
  month.nights.filter(night => night.offered != 6).map(night => night.date.day)
}

test "turning the month after a save suggests its dates, with no number" with scenarios, test_tabs {
  play(() => {
    at = set_up_summer()
    tab = open_june(at)
    close_three_nights(tab)
    tab.click("Set beds")
    expect entries(tab) == ["2027-07-10", "2027-07-12", "0"]
    tab.click("Next month")
    expect entries(tab) == ["2027-07-01", "2027-07-31", ""]
    tab.type("Last night", "2027-07-13")
    tab.click("Set beds")
    expect closed_in_july(at) == [10, 11, 12]
  })
}

test "dates that aren't saved yet keep their number through a turn of the month or a reload"
    with scenarios, test_tabs {
  play(() => {
    at = set_up_summer()
    tab = open_june(at)
    close_three_nights(tab)
    if each(false, true) { tab.reload() }
    tab.click("Next month")
    expect entries(tab) == ["2027-07-10", "2027-07-12", "0"]
    tab.click("Set beds")
    expect closed_in_july(at) == [10, 11, 12]
  })
}

test "a number for the suggested dates goes with them" with scenarios, test_tabs {
  play(() => {
    tab = open_june(set_up_summer())
    tab.type("Beds each night", "0")
    tab.click("Next month")
    expect entries(tab) == ["2027-07-01", "2027-07-31", ""]
  })
}

test "Back doesn't put a number for the saved dates under the month's" with scenarios, test_tabs {
  play(() => {
    tab = open_june(set_up_summer())
    close_three_nights(tab)
    tab.click("Set beds")
    tab.type("Beds each night", "2")
    tab.click("Arrivals")
    tab.back()
    expect entries(tab) == ["2027-06-01", "2027-06-30", ""]
  })
}

test "a reload doesn't put a number for typed dates under the month's" with scenarios, test_tabs {
  play(() => {
    tab = open_june(set_up_summer())
    close_three_nights(tab)
    tab.click("Next month")
    tab.type("Beds each night", "2")
    tab.reload()
    expect entries(tab) == ["2027-07-01", "2027-07-31", ""]
  })
}

test "Back to a month doesn't bring back a number that was emptied" with scenarios, test_tabs {
  play(() => {
    tab = open_june(set_up_summer())
    tab.click("Next month")
    tab.click("Previous month")
    tab.type("Beds each night", "0")
    tab.click("Next month")
    tab.back()
    expect entries(tab) == ["2027-06-01", "2027-06-30", ""]
  })
}

test "midnight empties a number for tonight, and typing goes on" with scenarios, test_tabs {
  play(() => {
    tab = open_june(set_up_summer())
    tab.type("Beds each night", "0")
    pass_midnight()
    tab.type("Last night", "2027-06-12")
    expect entries(tab) == ["2027-06-02", "2027-06-12", ""]
  })
}

type Step = enter | save | turn | back | reload | leave_and_return | midnight | away_overnight

const steps: List<Step> = Step.all + [:enter, :enter, :enter, :enter, :enter, :turn, :save]

// What the test enters in each field.
const options = [["2027-06-28", "2027-06-29"], ["2027-09-10", "2027-09-11"], ["0", "7"]]

test "whatever the steps, a number never outlasts a date that the form replaces"
    with scenarios, test_tabs {
  set_time_limit(3m)
  seed = each(1..=6)
  play(() => {
    tab = open_june(set_up_summer())
    var rng = random.new(u64(seed))
    var is_unsaved = [false, false], turns = 0
    for _ in 0..70 {
      (step, before) = (steps[rng.below(steps.size)], entries(tab))
      match step {
        :enter => {
          index = rng.below(3)
          tab.type(labels[index], options[index][rng.below(2)])
          if index < 2 { is_unsaved[index] = true }
          continue
        }
        :save => {
          tab.click("Set beds")
          if before[2] != "" and before[0] <= before[1] { is_unsaved = [false, false] }
        }
        :turn => {
          tab.click(if rng.below(2) == 0 { "Next month" } else { "Previous month" })
          turns += 1
        }
        :back => if turns > 0 {
          tab.back()
          turns -= 1
        }
        :reload => tab.reload()
        :midnight => pass_midnight()
        :leave_and_return | :away_overnight => {
          tab.click("Arrivals")
          if step is :away_overnight { pass_midnight() }
          tab.back()
        }
      }

      after = entries(tab)
      if after[..2] != before[..2] { expect after[2] == "" }
      if step is :reload | :leave_and_return | :away_overnight {
        is_unsaved = [false, false]  // Stet doesn't always put typing back.
      } else {
        for index in 0..2 {
          expect not is_unsaved[index] or after[index] == before[index]
        }

        if after[..2] == before[..2] { expect after[2] == before[2] }
      }
    }
  })
}

fn pass_midnight() {
  scenarios.move_clock(24h)
  scenarios.wait(5s)
}
