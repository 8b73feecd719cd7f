// A table with a row for each inn and a column for each night.
import fields
import locale
import time { Date }
import extra/data_table
import ../../share/distance { in_km, Km }

pub data GridInn { id: Text, name: Text, town: Text, km: Km }

pub GridInn is fields.Fields

// `night` draws a cell, given the inn's id and the position of the date. An inn's name is a link to
// its calendar if `links_inns` is set.
pub view BedGrid(
  label: Str,
  inns: List<GridInn>,
  dates: List<Date>,
  links_inns: Bool = false,
  night: view(Text, Int),
) {
  live columns = columns_for(dates)
  live table = data_table.table(inns, inn => inn.id, @columns, is_paged: false)

  <data_table.Table table={@table} label={label} cards={false} class="bed-grid pin-first" style.max-width="{data_table.total_width(@columns) + 20}px">
    view cell(inn, field) {
      if field.to_int() is some(index) {
        night(inn.id, index)
      } else {
        <div class="inn">
          if links_inns { <a href="/beds/{inn.id}">{inn.name}</a> } else { <span>{inn.name}</span> }
          <small>"{inn.town} · {in_km(inn.km)}"</small>
        </div>
      }
    }
  </data_table.Table>
}

// A night's column is named by its position.
fn columns_for(dates: [Date]) -> List<data_table.Column> {
  // A few nights can spread out, and two weeks still fit a laptop.
  width = (860 / max(1, dates.size)).clamp(66, 100)
  var columns: List<data_table.Column> = [
    data_table.column("name", "Inn", sortable: false, width: 172),
  ]
  for index, date in dates {
    heading = "{locale.date(date, :short_weekday)} {date.day}"
    columns.push(data_table.column("{index}", heading, width: width, has_data: false))
  }

  columns
}
