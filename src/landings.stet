// How officers record what a boat has landed, and void a mistake. Nothing here asks what a boat
// holds or has offered, since a landing is never refused for either.
import calls
import time
import server/backend { Staff, Tx }
import ../share/amounts { kg }
import ../share/terms { Kilograms }
import ./access
import ./species
import ./state { note_rule, read_note, Landing, Note, Posting, Reason, State }

pub data NewLanding { note: Text, date: time.Date, species_id: Int, kilograms: Kilograms }

export mutation record(_: Staff, edit db: State, edit tx: Tx, owner_id: Text, entry: NewLanding) {
  access.check_may_land(tx, owner_id)
  check_listed(db, owner_id, entry.species_id)
  note = read_note(entry.note) else fail calls.invalid(note_rule, field: "note")
  landing = Landing { note, date: entry.date, kilograms: entry.kilograms }
  check_note_is_free(db, note, entry.species_id)
  state.post(edit db.postings, [db.posting(tx, owner_id, entry.species_id, :landed(landing))])
}

fn check_listed(db: State, owner_id: Str, species_id: Int) {
  if not db.boats.has(owner_id) { fail calls.not_found("There's no such boat.") }
  _ = species.name_of(db, species_id)
}

pub fn check_note_is_free(db: State, note: Note, species_id: Int) {
  (key, other) =
    db.landings_on(note, species_id).first_where(it => not db.is_voided(it.0)) else return
  boat = db.boats.get(key.0) else panic("a posting's boat exists")
  name = species.name_of(db, species_id)
  fail calls.invalid(
    "Note {other.note} already has {kg(other.kilograms)} of {name}, landed by {boat.registration} on {other.date}.",
    field: "note",
  )
}

// `number` is the landing's among its boat's postings. A landing never changes, so there's nothing
// else that the officer could have seen.
export mutation void(
  _: Staff,
  edit db: State,
  edit tx: Tx,
  owner_id: Text,
  number: Int,
  reason: Reason,
) {
  access.check_may_land(tx, owner_id)
  some(Posting { species: species_id, year, event: :landed(landing), .. }) =
    db.postings.get((owner_id, number)) else fail calls.not_found("There's no such landing.")
  check_listed(db, owner_id, species_id)
  if db.is_voided((owner_id, number)) {
    fail calls.invalid("That landing has already been voided.")
  }

  if year != db.year(species_id) {
    fail calls.invalid("That landing's year has ended, so it can't be voided.")
  }

  voiding = db.posting(tx, owner_id, species_id, :voided(number, landing, reason))
  state.post(edit db.postings, [voiding])
}
