// The route and its inns. Agents read it, and the organizer edits it.
import fields
import icons { Icon }
import extra/data_table
import ../../share/distance { in_km, Km }
import ../../src/account
import ../../src/inns { ListedInn }
import ../../src/route
import ../../src/sample
import ./layout { Shell }
import ./route_forms { InnDialog, NewInnDialog, RouteDialog }

type OpenDialog = closed | route | new_inn | inn(Text)

view RouteScreen() at "/route" in Shell {
  live me = await Server.account.me()
  live described = await Server.route.details()
  live listed = await Server.inns.list()
  live may_manage = @me.allowed.has(:manage)
  var open = OpenDialog.closed

  <title>"Route"</title>
  if @described is some(details) {
    <header>
      <hgroup>
        <h1>{details.name}</h1>
        <p>
          "{details.start} to {details.finish} · {in_km(details.length)} · {@listed.size.with_noun("inn", "inns")}"
        </p>
      </hgroup>
      if @may_manage {
        <button on.click={@open = :route}>"Edit the route"</button>
        <button class="primary" on.click={@open = :new_inn}>
          <Icon name={icons.plus}/>"Add an inn"
        </button>
      }
    </header>
    <InnTable listed={@listed} may_edit={@may_manage} on.open={@open = :inn(value)}/>
  } else {
    <NoRoute may_manage={@may_manage} on.describe={@open = :route}/>
  }

  match @open {
    :closed => {}
    :route => <RouteDialog saved={@described} on.close={@open = :closed}/>
    :new_inn => <NewInnDialog on.close={@open = :closed}/>
    :inn(id) => if @listed.first_where(inn => inn.id == id) is some(inn) {
      <InnDialog inn={inn} on.close={@open = :closed}/>
    }
  }
}

view NoRoute(may_manage: Bool, on.describe) {
  <div class="empty">
    <Icon name={icons.route}/>
    <h1>"There's no route yet"</h1>
    if may_manage {
      <p>"Say where it starts and finishes, and then list the inns along it."</p>
      <div class="row">
        <button class="primary" on.click={on.describe()}>"Describe the route"</button>
        <button on.click={await Server.sample.load()}>"Load a sample route"</button>
      </div>
      <small>
        "The sample has inns, beds and booked tours. It's for trying the app, and can't be unloaded."
      </small>
    } else {
      <p>"The organizer hasn't described it."</p>
    }
  </div>
}

data InnRow { id: Text, name: Text, town: Text, km: Km, gap: Km, phone: Text, keeper: Text? }

InnRow is fields.Fields

// `listed` is in the route's order.
fn inn_rows(listed: [ListedInn]) -> List<InnRow> {
  var rows = List<InnRow>(), previous: Km = 0
  for inn in listed {
    inns.InnDetails { name, town, km, phone, .. } = inn.details
    rows.push(InnRow { id: inn.id, name, town, km, gap: km - previous, phone, keeper: inn.keeper })
    previous = km
  }

  rows
}

view InnTable(listed: List<ListedInn>, may_edit: Bool, on.open: Text) {
  live rows = inn_rows(listed)
  live columns = [
    data_table.column("name", "Inn", cell_class: "wrap"),
    data_table.column("town", "Town", cell_class: "wrap"),
    data_table.column("km", "From the start"),
    data_table.column("gap", "From the inn before"),
    data_table.column("phone", "Phone", sortable: false, cell_class: "wrap"),
    data_table.column("keeper", "Innkeeper"),
    data_table.actions_column("Edit"),
  ]
  live table = data_table.table(@rows, row => row.id, @columns, default_sort: "km", is_paged: false)

  <data_table.Table table={@table} label="Inns" class="in-pane" empty="No inns are listed yet.">
    view cell(row, field) {
      match field {
        "name" => <strong>{row.name}</strong>
        "km" => <span class="distance">{in_km(row.km)}</span>
        "gap" => <span class="gap muted">{in_km(row.gap)}</span>
        "keeper" => <span class="keeper" class.muted={row.keeper is none}>
          {row.keeper else "None"}
        </span>
        "actions" => if may_edit {
          <button class="ghost icon small" aria-label="Edit {row.name}" on.click={on.open(row.id)}>
            <Icon name={icons.pencil}/>
          </button>
        }
        else => "{@table.cell_text(row, field)}"
      }
    }
  </data_table.Table>
}
