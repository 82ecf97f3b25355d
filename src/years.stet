// Ending a species' fishing year. All that's held of it lapses, and what's owed carries over.
import calls { Seen }
import server/backend { Staff, Tx }
import ./species
import ./state { State, YearEnd }

// What would lapse. With `year` in it, a late confirmation can't end the next year as well, even if
// that has the same figures.
pub data Figures { species_id: Int, year: Int, boats: Int, kilograms: Int }

// This is refused if the year can't end now, so that the officer isn't asked to confirm in vain.
export query figures(_: Staff, db: State, species_id: Int) -> Figures {
  name = species.name_of(db, species_id)
  if db.open_round(species_id) is some((number, _)) {
    fail calls.invalid("{name}'s year can't end while round {number} is open.")
  }

  lapsing = holders(db, species_id)
  Figures {
    species_id,
    year: db.year(species_id),
    boats: lapsing.size,
    kilograms: lapsing.sum(id => db.held(id, species_id)),
  }
}

export mutation end(officer: Staff, edit db: State, edit tx: Tx, seen: Seen<Figures>) {
  species_id = seen.value.species_id
  seen.check_unchanged(
    figures(officer, db, species_id),
    message: "Those figures have changed, so nothing has lapsed. Look at them again.",
  )

  lapses = holders(db, species_id)
    .map(id => db.posting(tx, id, species_id, :lapsed(db.held(id, species_id))))
  state.post(edit db.postings, lapses)
  ended = (species_id, db.year(species_id))
  db.year_ends.insert(ended, YearEnd { officer_id: tx.user_id, at: tx.now })
}

// The ids of the owners who hold some of a species.
fn holders(db: State, species_id: Int) -> List<Text> {
  db.boats.all().keys().filter(id => db.held(id, species_id) > 0)
}
