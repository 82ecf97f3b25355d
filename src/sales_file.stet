// Reads a spreadsheet's CSV file of landings. This knows nothing of what's saved, so it leaves
// boats and species as they're written.
import calls
import csv
import time
import unicode
import ../share/terms { Kilograms }
import ../share/uploading { headings, max_rows }
import ./state { note_key, note_rule, read_note, registration_key, species_key, Landing }

pub data Sale { landing: Landing, registration: Text, species: Text }

// A repeat's five values all match an earlier row's.
pub type Reading = sale(Sale) | repeat | unreadable(reason: Text)

// `line` is the one that the row starts on, counting every line of the file from 1.
pub data Row { line: Int, reading: Reading }

const date_rule =
  "The date has to be a real one, written like 04/01/2027 (day first) or 2027-01-04."

// Returns the rows under the headings, leaving out blank ones.
pub fn read(bytes: [u8]) -> List<Row> {
  // To guess at another encoding could spell a note in two ways, and so count its landing twice.
  text = bytes.utf8() else fail calls.invalid("Save the file as CSV UTF-8, and upload it again.")
  records = split(text)
  if not (records.first()?.cells is some(:read(cells)) and are_headings(cells)) {
    fail calls.invalid("The file has to begin with these headings: {headings.join(",")}")
  }

  if records.size - 1 > max_rows {
    fail calls.invalid("A file can have up to {max_rows.with_commas()} rows. Split this one up.")
  }

  var seen = Set<List<Text>>(), rows = List<Row>()
  for record in records[1..] {
    reading: Reading = match record.cells {
      :read(cells) => if seen.add(likeness(cells)) { read_sale(cells) } else { :repeat }
      :damaged(kind) => :unreadable("This row can't be read, since {kind.message()}.")
    }

    rows.push(Row { line: record.line, reading })
  }

  rows
}

type Cells = read(List<Text>) | damaged(csv.ErrorKind)
data Record { line: Int, cells: Cells }

// Returns the rows that aren't blank, headings and all, and stops once there are too many. It goes
// on past a damaged row, so that those after it can be listed too.
fn split(text: Str) -> List<Record> {
  var reader = csv.line_reader(','), records = List<Record>()
  reader.reread_after_error = true
  repaired = csv.repair(text, ',')  // An old Mac ends its lines in CR.
  var rest: Str? = repaired[..]
  while records.size <= max_rows + 1 {
    step = if reader.reread_next() is some(again) {
      again
    } else if rest is some(unread) {
      (line, after) = unread.cut('\n')
      rest = after
      reader.add_line(line)
    } else if reader.is_mid_row() {
      reader.end()
    } else {
      break
    }

    match step {
      :row => if not reader.row.all(cell => cell.is_blank()) {
        records.push(Record { line: reader.line, cells: :read(tidied(reader.row)) })
      }
      :invalid(kind) => records.push(Record { line: reader.line, cells: :damaged(kind) })
      :need_input => {}
    }
  }

  records
}

// Drops the spaces around each cell, and the blank cells that a spreadsheet may add to a row.
fn tidied(row: [Text]) -> List<Text> {
  var cells = row.map(cell => Text(unicode.trim(cell)))
  while cells.size > headings.size and cells[cells.size - 1].is_blank() { _ = cells.pop() }
  cells
}

fn are_headings(cells: [Text]) -> Bool {
  cells.map(cell => cell.lower_ascii()) == headings.map(heading => heading.lower_ascii())
}

// Two rows have the same likeness if all their values match.
fn likeness(cells: [Text]) -> List<Text> {
  [note, date, registration, species, kilograms] = cells else return cells
  day: Text = read_date(date).map(it => "{it}") else date
  weight: Text = kilograms.parse_digits(10).map(number => "{number}") else kilograms
  [note_key(note), day, registration_key(registration), species_key(species), weight]
}

fn read_sale(cells: [Text]) -> Reading {
  [typed_note, typed_date, registration, species, weight] =
    cells else return :unreadable("A row needs 5 values, and this one has {cells.size}.")
  note = read_note(typed_note) else return :unreadable(note_rule)
  date = read_date(typed_date) else return :unreadable(date_rule)
  if registration.is_blank() { return :unreadable("The registration is missing.") }
  if species.is_blank() { return :unreadable("The species is missing.") }
  kilograms = read_weight(weight)
    else return :unreadable("The weight has to be whole kilograms, from 1 to 10000000.")
  :sale(Sale { landing: Landing { note, date, kilograms }, registration, species })
}

// `Date.parse` insists on four digits for the year, and two each for the month and the day.
fn read_date(cell: Str) -> time.Date? {
  [day, month, year] = cell.split('/').list() else return time.Date.parse(cell)
  time.Date.parse("{year}-{month}-{day}")
}

fn read_weight(cell: Str) -> Kilograms? { Kilograms.of(try cell.parse_digits(10)) }
