// The route and its inns. Agents read it, and the organizer edits it.
import fields
import icons { Icon }
import extra/data_table
import widgets/dialog
import ../../share/distance { in_km, Km }
import ../../src/account
import ../../src/inns { ListedInn }
import ./layout { Field, Shell }

view RouteScreen() at "/route" in Shell {
  live me = await Server.account.me()
  live listed = await Server.inns.list()
  var is_adding = false

  <title>"Route"</title>
  <header>
    <h1>"Route"</h1>
    if @me.allowed.has(:manage) {
      <button class="primary" on.click={@is_adding = true}>
        <Icon name={icons.plus}/>"Add an inn"
      </button>
    }
  </header>
  <InnTable listed={@listed}/>
  if @is_adding {
    <dialog.Dialog aria-label="New inn" on.close={@is_adding = false}>
      <form
        on.submit={
          _ = await Server.inns.add(form)
          @is_adding = false
        }
      >
        <Field label="Name" name="name" required/>
        <Field label="Town" name="town" required/>
        <Field label="Kilometers from the start" name="km" inputmode="decimal" required/>
        <Field label="Phone" name="phone" type="tel"/>
        <footer><button class="primary">"Save"</button></footer>
      </form>
    </dialog.Dialog>
  }
}

data InnRow { id: Text, name: Text, town: Text, km: Km, phone: Text }

InnRow is fields.Fields

view InnTable(listed: List<ListedInn>) {
  live rows = listed.map(inn => InnRow {
    id: inn.id,
    name: inn.details.name,
    town: inn.details.town,
    km: inn.details.km,
    phone: inn.details.phone,
  })

  live columns = [
    data_table.column("name", "Inn"),
    data_table.column("town", "Town"),
    data_table.column("km", "From the start"),
    data_table.column("phone", "Phone", sortable: false),
  ]
  live table = data_table.table(@rows, row => row.id, @columns, default_sort: "km", is_paged: false)

  <data_table.Table table={@table} label="Inns" empty="No inns are listed yet.">
    view cell(row, field) {
      match field {
        "name" => <strong>{row.name}</strong>
        "km" => <span class="distance">{in_km(row.km)}</span>
        else => "{@table.cell_text(row, field)}"
      }
    }
  </data_table.Table>
}
