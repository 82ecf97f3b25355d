// Reads a spreadsheet's CSV file of landings. This knows nothing of what's saved, so it leaves
// boats and species as they're written.
import calls
import csv
import time
import unicode
import ../share/terms { Kilograms }
import ../share/uploading { headings, max_rows }
import ./state { note_key, note_rule, read_note, registration_key, species_key, Landing }

// A row goes through three steps, each of which passes on what it has learned or settles the row.
// `split` passes on its cells, `read_sale` a Sale, and `upload.judge` the landing to record. `line`
// is the one that the row starts on, counting every line of the file from 1.
pub data Row<T> { line: Int, verdict: Verdict<T> }

pub type Verdict<T> = passed(T) | skipped | refused(reason: Text)

// Takes a row through its next step, unless it has already been skipped or refused.
pub fn Row.then<T, Next>(self, step: fn(T) -> Verdict<Next>) -> Row<Next> {
  verdict: Verdict<Next> = match @verdict {
    :passed(value) => step(value)
    :skipped => :skipped
    :refused(reason) => :refused(reason)
  }

  Row { line: @line, verdict }
}

pub data Sale { landing: Landing, registration: Text, species: Text, likeness: Likeness }

// Returns the rows under the headings, leaving out blank ones. One that repeats an earlier row is
// skipped, even if that was refused.
pub fn read(bytes: [u8]) -> List<Row<Sale>> {
  // To guess at another encoding could spell a note in two ways, and so count its landing twice.
  text = bytes.utf8() else fail calls.invalid("Save the file as CSV UTF-8, and upload it again.")
  rows = split(text)
  if not (rows.first()?.verdict is some(:passed(cells)) and are_headings(cells)) {
    fail calls.invalid("The file has to begin with these headings: {headings.join(",")}")
  }

  if rows.size - 1 > max_rows {
    fail calls.invalid("A file can have up to {max_rows.with_commas()} rows. Split this one up.")
  }

  var earlier = EarlierRows {}
  rows[1..].map(row => row.then(cells => read_sale(cells, edit earlier)))
}

// ## From text to cells

// Returns the rows that aren't blank, headings and all, and stops once there are too many. It goes
// on past a damaged row, so that those after it can be listed too.
fn split(text: Str) -> List<Row<List<Text>>> {
  var reader = csv.line_reader(','), rows = List<Row<List<Text>>>()
  reader.reread_after_error = true
  repaired = csv.repair(text, ',')  // An old Mac ends its lines in CR.
  var rest: Str? = repaired[..]
  while rows.size <= max_rows + 1 {
    step = if reader.reread_next() is some(again) {
      again
    } else if rest is some(unread) {
      (line, after) = unread.cut('\n')
      rest = after
      reader.add_line(line)
    } else if reader.is_mid_row() {
      reader.end()
    } else {
      break
    }

    match step {
      :row => if not reader.row.all(cell => cell.is_blank()) {
        rows.push(Row { line: reader.line, verdict: :passed(tidied(reader.row)) })
      }
      :invalid(kind) => {
        reason = "This row can't be read, since {kind.message()}."
        rows.push(Row { line: reader.line, verdict: :refused(reason) })
      }
      :need_input => {}
    }
  }

  rows
}

// Drops the spaces around each cell, and the blank cells that a spreadsheet may add to a row.
fn tidied(row: [Text]) -> List<Text> {
  var cells = row.map(cell => Text(unicode.trim(cell)))
  while cells.size > headings.size and cells[cells.size - 1].is_blank() { _ = cells.pop() }
  cells
}

fn are_headings(cells: [Text]) -> Bool {
  cells.map(cell => cell.lower_ascii()) == headings.map(heading => heading.lower_ascii())
}

// ## From cells to a sale

const date_rule =
  "The date has to be a real one, written like 04/01/2027 (day first) or 2027-01-04."

const weight_rule = "The weight has to be whole kilograms, from 1 to 10000000."

// A row that doesn't have five values has no likeness, and only matches an exact copy.
data EarlierRows { likenesses: Set<Likeness> = Set(), misshapen: Set<List<Text>> = Set() }

fn read_sale(cells: [Text], edit earlier: EarlierRows) -> Verdict<Sale> {
  [typed_note, typed_date, registration, species, typed_weight] = cells else {
    if not earlier.misshapen.add(cells) { return :skipped }
    return :refused("A row needs 5 values, and this one has {cells.size}.")
  }

  likeness = Likeness(
    typed_note,
    Parsed.or_text(read_date(typed_date), typed_date),
    registration,
    species,
    Parsed.or_text(typed_weight.parse_digits(10), typed_weight),
  )
  if not earlier.likenesses.add(likeness) { return :skipped }

  note = read_note(typed_note) else return :refused(note_rule)
  :value(date) = likeness.date else return :refused(date_rule)
  if registration.is_blank() { return :refused("The registration is missing.") }
  if species.is_blank() { return :refused("The species is missing.") }
  :value(weight) = likeness.weight else return :refused(weight_rule)
  kilograms = Kilograms.of(weight) else return :refused(weight_rule)
  :passed(Sale { landing: Landing { note, date, kilograms }, registration, species, likeness })
}

// `Date.parse` insists on four digits for the year, and two each for the month and the day.
fn read_date(cell: Str) -> time.Date? {
  [day, month, year] = cell.split('/').list() else return time.Date.parse(cell)
  time.Date.parse("{year}-{month}-{day}")
}

// ## The same five values

// A row matches an earlier row, or a recorded landing, just if their likenesses are equal.
pub type Likeness {
  note: Text,
  date: Parsed<time.Date>,
  pub readonly registration: Text,
  pub readonly species: Text,
  weight: Parsed<Int>,
}

pub fn Likeness.new(
  note: Str,
  date: Parsed<time.Date>,
  registration: Str,
  species: Str,
  weight: Parsed<Int>,
) -> Likeness {
  Likeness {
    note: note_key(note),
    date,
    registration: registration_key(registration),
    species: species_key(species),
    weight,
  }
}

// A cell that can't be parsed is compared as it was written.
pub type Parsed<T> = value(T) | text(Text)

fn Parsed.or_text<T: Copy>(parsed: T?, cell: Str) -> Parsed<T> {
  if parsed is some(value) { :value(value) } else { :text(cell) }
}
