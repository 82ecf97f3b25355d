// A data table whose search reads what its cells say. By itself, a data table only searches its
// rows' fields, so it would miss a word such as "Pays", or a weight with its "kg".
import fields
import extra/data_table
import extra/data_table { Column, DataTable, Query }

data Worded<T> { record: T, words: Text }
Worded<T: fields.Fields> is fields.Fields

// What a record's field is called in a Worded begins with this.
const prefix = "record."

// A table's columns are the cases of a variant, C, so that one can't be mistyped or left without
// its text. `layout_of` gives a column's heading and the field that it sorts by. `text_of` gives
// all that a cell shows, apart from buttons, and `cell` is passed that text to draw.
pub view WordedTable<T: fields.Fields + Owned + Copy, C: Owned + Copy>(
  records: [T]?,
  id_of: fn(T) -> Text,
  columns: [C],
  layout_of: fn(C) -> Column,
  // This takes a pair because of a fault in Stet 56. If it takes two arguments, `stet build`
  // refuses two claims about reminders (other-route), which it has no part in, though `stet check`
  // passes.
  text_of: fn((read T, C)) -> Text,
  label: Str,
  empty: Str,
  default_sort: C? = none,
  cell: view(T, C, Text),
  filters: view(),
  buttons: view(),
  ...DataTable,
) {
  var query = Query {}

  fn field_of(column: C) -> Text { "{prefix}{layout_of(column).field}" }

  live by_field = Map.of(columns, it => (field_of(it), it))

  // A long table takes a while to put into words, so that waits for a search.
  live is_searching = not @query.search.is_empty()
  live rows = records.map(all => all.map(record => Worded {
    record,
    words: if @is_searching { columns.map(it => text_of((record, it))).join(" ") } else { "" },
  }))
  live table = data_table.table(
    @rows,
    row => id_of(row.record),
    columns.map(it => Column { ..layout_of(it), field: field_of(it), also_shows: ["words"] }),
    @query,
    default_sort: default_sort.map(it => field_of(it)) else "",
    on.query: @query = value,
  )

  <DataTable table={@table} label={label} empty={empty} filters={filters} buttons={buttons} ...>
    view cell(row, field) {
      column = @by_field.get(field) else panic("the table only has these columns")
      cell(row.record, column, text_of((row.record, column)))
    }
  </DataTable>
}
