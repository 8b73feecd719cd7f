// A tour's printout, which the party can't scroll.
import test_tabs { BrowserTab, css }
import server/scenarios { TestClient }
import ./booking { book_best }
import ./main { play }
import ./sample { couple, set_up_sample }

// Upright A4 has this many pixels between Chromium's margins.
const paper_width = 718

fn print_tour(agent: TestClient, id: Str, width: Int = paper_width) -> BrowserTab {
  tab = agent.open_tab("/tours/{id}")
  tab.resize(width, 1000)
  tab.set_printing(true)
  tab
}

test "a long tour's printout has every day's bar" with scenarios, test_tabs {
  set_time_limit(2m)
  nights = each(10, 13)
  play(() => {
    organizer = set_up_sample()
    tab = print_tour(organizer, book_best(organizer, "Visser", couple(nights)))
    bars = tab.bounding_boxes(css(".bar"))
    expect bars.size == nights + 1 and bars.all(bar => bar.x + bar.width <= F64(paper_width))
    expect not tab.overflows_horizontally(css(".scroller"))
  })
}
