// An inn's name, town and phone are shown whole, at any width.
import test_tabs { BrowserTab, css, in_row }
import server/scenarios
import ./booking { book_best }
import ./changes { change_tour }
import ./helpers/dike { set_up_dike }
import ./helpers/summer { set_up_summer }
import ./inns { change_inn }
import ./main { play }
import ./people { invited }
import ./sample { couple, set_up_sample }
import ./tours

// This leaves out a table's rows and what's around it, which overhang a little by design.
const holders = ":is(main, dialog) :not(:has(tr), tr, option, .scroller, .chart), div:has(> table):not(.bed-grid), dialog, [popover] span"

// Whatever shows one of `texts` has to hold all that's in it, and so does the window. The chart and
// a grid of nights may scroll, so long as each text fits.
fn expect_whole(tab: BrowserTab, texts: [Text]) {
  for width in [320, 390, 660, 780, 1024, 1280, 1920] {
    tab.resize(width, 800)
    expect not tab.overflows_horizontally(css("html"))
    for text in texts {
      showing = css(holders, showing: text)
      expect tab.count(showing) > 0 and not tab.overflows_horizontally(showing)
      innermost = css("body *:not(:has(*), option)", showing: text)
      if tab.is_visible(innermost) {
        expect tab.bounding_boxes(innermost).all(box => box.width <= F64(width))
      }
    }
  }
}

// The sample's own names, long ones, and the longest that are allowed, in the widest letters.
test "every screen has an inn's whole name, town and phone" with scenarios, test_tabs {
  set_time_limit(5m)
  (name, town, phone): (Text, Text, Text) = each(
    ("De Elfstedenschaats", "Spakenburg", "0555 010002"),
    ("Hotel Café Restaurant De Gouden Hoorn", "Hoorn", "+31 227 123 456 / +31 6 1234 5678"),
    ("W".repeat(100), "M".repeat(100), "8".repeat(40)),
  )

  play(() => {
    (organizer, (keeper, keeper_id)) = (set_up_sample(), invited("kees", :innkeeper))
    id = book_best(organizer, "Visser", couple(7))
    change_tour(organizer, id, couple(6))
    inn_id = organizer.send(Server.tours.one(id)).itinerary.days[0].inn_id else panic("no inn")
    change_inn(organizer, inn_id, inn => {
      (inn.name, inn.town, inn.phone, inn.keeper_id) = (name, town, phone, keeper_id)
    })

    // Nor may the room for them be taken from another of the tour's cells.
    tab = organizer.open_tab("/tours/{id}")
    for width in [1024, 1280, 1920] {
      tab.resize(width, 800)
      expect not tab.overflows_horizontally(css(".days td"))
    }

    for address in [
      "/tours/{id}",
      "/tours/{id}/change?people=3",
      "/route",
      "/arrivals?from=2027-03-31",
      "/plan?people=2&start=2027-03-31&nights=6&limit=90",
    ] {
      tab.visit(address)
      expect_whole(tab, [name, town, phone])
    }

    tab.click("Book this chain")
    expect_whole(tab, [name])
    for address in ["/beds", "/beds/{inn_id}"] {
      tab.visit(address)
      expect_whole(tab, [name, town])
    }

    tab.visit("/arrivals?from=2027-03-31&inn={inn_id}")
    expect_whole(tab, [name])
    expect_whole(keeper.open_tab("/arrivals?from=2027-03-31"), [name])

    tab.visit("/people")
    tab.click("Change kees@example.com")
    tab.click("Disable")
    expect_whole(tab, [name])

    last = organizer.send(Server.inns.list()).last()?.id else panic("no inns")
    change_inn(organizer, last, inn => inn.name = name)
    tab.visit("/route")
    tab.click("Edit the route")
    tab.type("Length in km", "100")
    tab.click("Save")
    expect tab.has_text(css("dialog"), name)
    expect_whole(tab, [name])
    tab.click("Cancel")
    tab.click(in_row("55 km", css("button")))
    expect_whole(tab, [name])
    tab.click("Remove this inn")
    expect_whole(tab, [name])
  })
}

test "the chart shows each town's whole name, on any screen" with scenarios, test_tabs {
  set_time_limit(3m)
  play(() => {
    dike = set_up_dike()
    change_inn(dike.organizer, dike.mill, inn => inn.town = "Gasselternijveenschemond")
    change_inn(dike.organizer, dike.ferry, inn => inn.town = "Nieuwerkerk aan den IJssel")
    for width in [320, 390, 660, 1200] {
      tab = dike.organizer.open_tab("/plan?start=2027-03-10&nights=2&limit=75")
      tab.resize(width, 800)
      expect not tab.overflows_horizontally(css(".chart .place"))
      expect not tab.overflows_horizontally(css(".chart li"))
    }
  })
}

test "From and Next with the longest name, town and phone fit a screen that's 320 pixels wide"
    with scenarios, test_tabs {
  set_time_limit(3m)
  play(() => {
    at = set_up_summer()
    (name, town, phone) = ("W".repeat(100), "M".repeat(100), "0".repeat(40))
    change_inn(at.organizer, at.brug.id, inn => {
      inn.name = name
      inn.town = town
      inn.phone = phone
    })

    for host in [at.molen.keeper, at.brug.keeper, at.organizer] {
      tab = host.open_tab("/arrivals")
      tab.resize(320, 800)
      for part in ["html", "main", ".evening", ".place-line"] {
        expect not tab.overflows_horizontally(css(part))
      }
    }

    lines = at.molen.keeper.open_tab("/arrivals").texts(css(".place-line"))
    expect lines[1] == "Next: {name}, {town}, {phone}"
  })
}

// A select doesn't say when it cuts its text, so this goes by its height.
test "a long name takes more lines in the choice of inn on Arrivals" with scenarios, test_tabs {
  play(() => {
    dike = set_up_dike()
    change_inn(dike.organizer, dike.mill, inn => inn.name = "W".repeat(100))
    tab = dike.organizer.open_tab("/arrivals")
    tab.resize(320, 800)
    one_line = tab.bounding_box("Inn").height
    tab.visit("/arrivals?inn={dike.mill}")
    expect tab.bounding_box("Inn").height > one_line * 3.0
  })
}
