// An agent's tours, or everyone's for the organizer.
import icons { Icon }
import locale
import extra/data_table { DataTable }
import widgets/tabs
import ../../share/distance { in_km }
import ../../src/account
import ../../src/tours { ListedTour, Period }
import ./layout { Shell }
import ./tour_screen { StatusBadge }

view ToursScreen(edit period: Period = :current) at "/tours" in Shell {
  live me = await Server.account.me()
  live listed = await Server.tours.list(@period)

  <title>"Tours"</title>
  <header>
    <h1>"Tours"</h1>
    <a class="button primary" href="/plan"><Icon name={icons.plus}/>"Plan a tour"</a>
  </header>
  <tabs.Tabs
    id="periods"
    aria-label="Periods"
    items={Period.all}
    selected={@period}
    on.select={@period = value}
  >
    view label(tab) {
      if tab is :past { "Past" } else { "Now and upcoming" }
    }
  </tabs.Tabs>
  <tabs.Panel id="periods">
    <TourTable
      listed={@listed}
      period={@period}
      shows_agents={@me.allowed.has(:manage)}
      key={@period}
    />
  </tabs.Panel>
}

view TourTable(listed: List<ListedTour>, period: Period, shows_agents: Bool) {
  live columns = [
    data_table.column("party", "Party", cell_class: "wrap"),
    data_table.column("start", "Starts"),
    data_table.column("nights", "Nights"),
    data_table.column("party_size", "People"),
    data_table.column("longest_day", "Longest day"),
    data_table.column("agent", "Agent", filter: true),
    data_table.column("status", "Status", filter: true, cell_class: "card-top"),
  ].filter(column => shows_agents or column.field != "agent")
  live order = if period is :past { "-start" } else { "start" }
  live table = data_table.table(listed, row => row.id, @columns, default_sort: @order)

  <DataTable
    table={@table}
    label="Tours"
    empty={if period is :past { "No tours are past yet." } else { "No tours are coming up." }}
  >
    view cell(row, field) {
      match field {
        "party" => <a class="row-link" href="/tours/{row.id}">{row.party}</a>
        "start" => "{locale.date(row.start)}"
        "longest_day" => "{in_km(row.longest_day)}"
        "agent" => <span class="agent">{row.agent}</span>
        "status" => <StatusBadge status={row.status}/>
        else => "{@table.cell_text(row, field)}"
      }
    }
  </DataTable>
}
