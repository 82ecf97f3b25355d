// Records a file of landings. Every row is judged before any is saved, all in one change, so a file
// is recorded in full or not at all, and just once if two officers send it together.
import calls
import fields
import server/backend { Staff, Tx }
import ./access
import ./landings
import ./sales_file { Likeness, Row, Sale, Verdict }
import ./state { note_key, Landing, State }

pub data Problem { key line: Int, reason: Text }
pub Problem is fields.Fields

// If it's refused, nothing was saved.
pub type Outcome = recorded(recorded: Int, skipped: Int) | refused(List<Problem>)

// The limit is five times what 5,000 of the longest rows take, to leave room for blank ones.
export mutation send(
  _: Staff,
  edit db: State,
  edit tx: Tx,
  file: calls.Upload<10_000_000>,
) -> Outcome {
  claim if fails or result is :refused(_) { identical(db, old db) }

  rows = sales_file.read(file.bytes)
  (to_record, problems) = sift(rows.map(row => row.then(sale => judge(db, tx, sale))))
  if not problems.is_empty() { return :refused(problems) }

  postings = to_record.map(it => db.posting(tx, it.owner_id, it.species_id, :landed(it.landing)))
  state.post(edit db.postings, postings)
  :recorded(to_record.size, rows.size - to_record.size)
}

// A sale whose boat and species have been found, and that hasn't been recorded.
data Unrecorded { owner_id: Text, species_id: Int, landing: Landing }

// Judges a sale by what's saved, as if it were the only one.
fn judge(db: State, tx: Tx, sale: Sale) -> Verdict<Unrecorded> {
  {
    owners = db.boats.all_with_key(it => it.registration, sale.likeness.registration).keys()
    owner_id = the_only(owners, "boat is registered as", sale.registration)
    listed = db.species.all_with_key(it => it.name, sale.likeness.species).keys()
    species_id = the_only(listed, "species is listed as", sale.species)
    if is_recorded(db, sale, species_id) { return :skipped }

    access.check_may_land(tx, owner_id)
    landings.check_note_is_free(db, sale.landing.note, species_id)
    :passed(Unrecorded { owner_id, species_id, landing: sale.landing })
  } catch refusal {
    :refused(refusal.message)
  }
}

// A landing that has been voided counts too, so that its row can stay in the office's file.
fn is_recorded(db: State, sale: Sale, species_id: Int) -> Bool {
  db.landings_on(sale.landing.note, species_id).any(((key, landing)) => {
    boat = db.boats.get(key.0) else panic("a posting's boat exists")
    Landing { note, date, kilograms } = landing
    Likeness(note, :value(date), boat.registration, sale.species, :value(kilograms))
      == sale.likeness
  })
}

// An early release could list two boats, or two species, that now count as the same.
fn the_only<T: Copy>(found: [T], what: Str, cell: Str) -> T {
  [only] = found else {
    how_many = if found.is_empty() { "No" } else { "More than one" }
    fail calls.invalid("{how_many} {what} {cell.first_bytes(160)}.")
  }

  copy only
}

// Returns the landings to record, and the rows that can't be. Those include a row whose note and
// species an earlier one has taken.
fn sift(rows: [Row<Unrecorded>]) -> (List<Unrecorded>, List<Problem>) {
  claim every found in result.0 {
    any row in rows { row.verdict == :passed(found) }
  }

  claim result.0.size + result.1.size == rows.count(row => row.verdict is not :skipped)

  var to_record = List<Unrecorded>(), problems = List<Problem>(), taken_by = Map<(Text, Int), Int>()
  for Row { line, verdict } in rows {
    match verdict {
      :skipped => {}
      :refused(reason) => problems.push(Problem { line, reason })
      :passed(found) => {
        key = (note_key(found.landing.note), found.species_id)
        if taken_by.get(key) is some(earlier) {
          reason = "Line {earlier} has another landing of this species on the same note."
          problems.push(Problem { line, reason })
        } else {
          taken_by[key] = line
          to_record.push(found)
        }
      }
    }
  }

  (to_record, problems)
}
