// A data table whose search reads what its cells say. By itself, a data table only searches its
// rows' fields, so it would miss a word such as "Pays", or a weight with its "kg".
import fields
import extra/data_table
import extra/data_table { Column, DataTable, Query }

data Worded<T> { record: T, words: Text }
Worded<T: fields.Fields> is fields.Fields

// What a record's field is called in a Worded begins with this.
const prefix = "record."

// `texts_of` gives all that a row's cells show, apart from buttons. Have `cell` draw the same
// texts.
pub view WordedTable<T: fields.Fields + Owned + Copy>(
  records: [T]?,
  id_of: fn(T) -> Text,
  columns: List<Column>,
  texts_of: fn(T) -> List<Text>,
  label: Str,
  empty: Str,
  default_sort: Str = "",
  cell: view(T, Text),
  filters: view(),
  buttons: view(),
  ...DataTable,
) {
  var query = Query {}

  // A long table takes a while to put into words, so that waits for a search.
  live is_searching = not @query.search.is_empty()
  live rows = records.map(all => all.map(record => Worded {
    record,
    words: if @is_searching { texts_of(record).join(" ") } else { "" },
  }))
  live table = data_table.table(
    @rows,
    row => id_of(row.record),
    columns.map(it => Column { ..it, field: "{prefix}{it.field}", also_shows: ["words"] }),
    @query,
    default_sort: if default_sort.is_empty() { "" } else { "{prefix}{default_sort}" },
    on.query: @query = value,
  )

  <DataTable table={@table} label={label} empty={empty} filters={filters} buttons={buttons} ...>
    view cell(row, field) { cell(row.record, field[prefix.size..]) }
  </DataTable>
}
