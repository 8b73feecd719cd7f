// A table with a row for each inn and a column for each night.
import fields
import locale
import time { Date }
import extra/data_table
import ../../share/distance { in_km, Km }

pub type Shade = plain | tinted | solid

// `meaning` says what the shade does, for a screen reader.
pub data GridNight { text: Text, shade: Shade, meaning: Text = "" }

pub data GridInn { id: Text, name: Text, town: Text, km: Km, nights: List<GridNight> }

pub GridInn is fields.Fields

// An inn's name is a link to its calendar if `links_inns` is set.
pub view BedGrid(label: Str, inns: List<GridInn>, dates: List<Date>, links_inns: Bool = false) {
  live columns = columns_for(dates)
  live table = data_table.table(inns, inn => inn.id, @columns, is_paged: false)

  <data_table.Table
    table={@table}
    label={label}
    cards={false}
    class="bed-grid pin-first"
    style.max-width="{data_table.total_width(@columns) + 20}px"
  >
    view cell(inn, field) {
      if field.to_int() is some(index) and inn.nights.get(index) is some(night) {
        <span class="beds shade-{night.shade.name}">
          {night.text}
          if not night.meaning.is_empty() { <span class="sr-only">" ({night.meaning})"</span> }
        </span>
      } else {
        <div class="inn">
          if links_inns { <a href="/beds/{inn.id}">{inn.name}</a> } else { <span>{inn.name}</span> }
          <small>"{inn.town} · {in_km(inn.km)}"</small>
        </div>
      }
    }
  </data_table.Table>
}

// A night's column is named by its position. A few can spread out, and two weeks still fit a
// laptop.
fn columns_for(dates: [Date]) -> List<data_table.Column> {
  width = (860 / max(1, dates.size)).clamp(66, 100)
  var columns: List<data_table.Column> = [
    data_table.column("name", "Inn", sortable: false, width: 172, cell_class: "wrap"),
  ]
  for index, date in dates {
    heading = "{locale.date(date, :short_weekday)} {date.day}"
    columns.push(data_table.column("{index}", heading, width: width, has_data: false))
  }

  columns
}
