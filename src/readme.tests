// Follows the example in README.md, step by step.
import test_tabs { css, open_tab }
import server/scenarios { checkpoint }
import ./account { mailed_code, sign_in_by_form, signed_in }
import ./helpers/dates { set_clock }
import ./helpers/planner { find }
import ./main { play }
import ./sample
import ./planning

// The sample's pattern of beds repeats after 17 days.
test "the example has a chain, whichever day it's tried" with scenarios {
  days = each(0..17)
  play(() => {
    scenarios.move_clock(24h * days)
    organizer = signed_in("admin")
    organizer.send(Server.sample.load())
    expect organizer.send(Server.planning.plan(4, none, 6, 120)).outcome is :fits(_)
  })
}

// It's the last day of a month, so the tour starts in the next one.
test "the example ends with a booked party on its innkeeper's Arrivals" with scenarios, test_tabs {
  set_time_limit(2m)
  play(() => {
    set_clock("2027-03-31T12:00:00+02:00")
    tab = open_tab("/")
    sign_in_by_form(tab, "admin", "a-password")
    tab.click("Load a sample route")

    tab.click("Plan")
    find(tab, "Daily limit in km", "120")
    expect tab.is_visible("There are beds every night") and tab.count(css(".bar")) == 7
    inns = tab.texts(css(".days tbody strong"))
    tab.click("Book this chain")
    tab.type("Party name", "Visser")
    tab.click("Book 6 nights")

    since = checkpoint()
    tab.click("People")
    tab.click("Invite someone")
    tab.type("Their name", "Aad")
    tab.type("Their email", "aad@example.com")
    tab.type("Their role", "innkeeper")
    tab.click("Invite")

    tab.click("Route")
    tab.click("Edit {inns[0]}")
    tab.type("Innkeeper", "Aad")
    tab.click("Aad (aad@example.com)")
    tab.click("Save")

    tab.visit("/reset#{mailed_code("aad", since)}")
    tab.type("Password", "another-password")
    tab.click("Set password")
    tab.click("Sign in with it")
    sign_in_by_form(tab, "aad", "another-password")
    tomorrow = tab.texts(css(".evening", showing: "Tomorrow"))[0]
    expect tomorrow.contains("Visser 4 people From: Amsterdam Next: {inns[1]},")
  })
}
