// Records a file of landings. Every row is judged before any is saved, all in one change, so a file
// is recorded in full or not at all, and just once if two officers send it together.
import calls
import fields
import server/backend { Staff, Tx }
import ./access
import ./landings
import ./sales_file { Row, Sale }
import ./state { note_key, registration_key, species_key, Landing, State }

pub data Problem { key line: Int, reason: Text }
pub Problem is fields.Fields

// If it's refused, nothing was saved.
pub type Outcome = recorded(recorded: Int, skipped: Int) | refused(List<Problem>)

// The limit is five times what 5,000 of the longest rows take, to leave room for blank ones.
export mutation send(
  _: Staff,
  edit db: State,
  edit tx: Tx,
  file: calls.Upload<10_000_000>,
) -> Outcome {
  claim if fails or result is :refused(_) { identical(db, old db) }

  rows = sales_file.read(file.bytes)
  (fresh, problems) = sift(rows.map(row => (row.line, judge(db, tx, row))))
  if not problems.is_empty() { return :refused(problems) }

  postings = fresh.map(it => db.posting(tx, it.owner_id, it.species_id, :landed(it.landing)))
  state.post(edit db.postings, postings)
  :recorded(fresh.size, rows.size - fresh.size)
}

// A landing that hasn't been recorded.
data Fresh { owner_id: Text, species_id: Int, landing: Landing }

type Verdict = fresh(Fresh) | skipped | refused(reason: Text)

// Judges a row by what's saved, as if it were the only one.
fn judge(db: State, tx: Tx, row: Row) -> Verdict {
  match row.reading {
    :repeat => :skipped
    :unreadable(reason) => :refused(reason)
    :sale(sale) => judge_sale(db, tx, sale) catch refusal { :refused(refusal.message) }
  }
}

fn judge_sale(db: State, tx: Tx, sale: Sale) -> Verdict {
  owners = db.boats.all_with_key(it => it.registration, registration_key(sale.registration)).keys()
  owner_id = the_only(owners, "boat is registered as", sale.registration)
  listed = db.species.all_with_key(it => it.name, species_key(sale.species)).keys()
  species_id = the_only(listed, "species is listed as", sale.species)

  Landing { note, date, kilograms } = sale.landing
  is_recorded = db.landings_on(note, species_id).any(((key, other)) => {
    key.0 == owner_id and other.date == date and other.kilograms == kilograms
  })

  if is_recorded { return :skipped }
  access.check_may_land(tx, owner_id)
  landings.check_note_is_free(db, note, species_id)
  :fresh(Fresh { owner_id, species_id, landing: sale.landing })
}

// An early release could list two boats, or two species, that now count as the same.
fn the_only<T: Copy>(found: [T], what: Str, cell: Str) -> T {
  [only] = found else {
    how_many = if found.is_empty() { "No" } else { "More than one" }
    fail calls.invalid("{how_many} {what} {cell.first_bytes(160)}.")
  }

  copy only
}

// Returns the landings to record, and the rows that can't be. Those include a row whose note and
// species an earlier one has taken.
fn sift(verdicts: [(Int, Verdict)]) -> (List<Fresh>, List<Problem>) {
  claim every found in result.0 {
    any (_, verdict) in verdicts { verdict == :fresh(found) }
  }

  claim result.0.size + result.1.size == verdicts.count(it => it.1 is not :skipped)

  var fresh = List<Fresh>(), problems = List<Problem>(), taken_by = Map<(Text, Int), Int>()
  for (line, verdict) in verdicts {
    match verdict {
      :skipped => {}
      :refused(reason) => problems.push(Problem { line, reason })
      :fresh(found) => {
        key = (note_key(found.landing.note), found.species_id)
        if taken_by.get(key) is some(earlier) {
          reason = "Line {earlier} has another landing of this species on the same note."
          problems.push(Problem { line, reason })
        } else {
          taken_by[key] = line
          fresh.push(found)
        }
      }
    }
  }

  (fresh, problems)
}
