// Fills in and reads the form above a plan, on Plan and on "Change the tour".
import test_tabs { BrowserTab, css }
import ../itinerary { Request }

pub const labels = ["People", "Start date", "Nights", "Daily limit in km"]

pub fn entries(tab: BrowserTab) -> List<Text> { labels.map(label => tab.value(label)) }

pub fn search(tab: BrowserTab, request: Request) {
  Request { party_size, start, nights, daily_limit } = request
  for index, text in ["{party_size}", "{start}", "{nights}", "{daily_limit}"] {
    tab.type(labels[index], text)
  }

  tab.click("Find the chain")
}

// Searches with just one field altered.
pub fn find(tab: BrowserTab, label: Str, text: Str) {
  tab.type(label, text)
  tab.click("Find the chain")
}

pub fn is_dimmed(tab: BrowserTab) -> Bool { tab.attribute(css(".outcome"), "inert") is not none }
