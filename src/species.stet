// The species that the office keeps quota for.
import calls { Edit }
import unicode
import server/backend { Staff }
import ./state { State }

pub type Name = state.Name

// `year_ended_at` is when its year was last ended, if ever.
pub data Species { key id: Int, name: Name, year_ended_at: Moment? }

// In alphabetical order.
pub fn all(db: State) -> List<Species> {
  var listed = db.species.all().map(row => Species {
    id: row.key(),
    name: row.value().name,
    year_ended_at: db.year_ends.get((row.key(), db.year(row.key()) - 1))?.at,
  })

  listed.sort_by(species => unicode.name_key(species.name))
  listed
}

pub fn name_of(db: State, id: Int) -> Name {
  db.species.get(id)?.name else fail calls.not_found("There's no such species.")
}

export query list(_: Staff, db: State) -> List<Species> { all(db) }

export mutation add(_: Staff, edit db: State, name: Name) {
  save(edit db, db.species.size() + 1, name)
}

export mutation rename(_: Staff, edit db: State, id: Int, change: Edit<Name>) -> Name {
  name = change.over(name_of(db, id))
  save(edit db, id, name)
  name
}

fn save(edit db: State, id: Int, name: Name) {
  species = state.Species { name }
  alike = db.species.all_with_key(it => it.name, species.key()).keys()
  if alike.any(other => other != id) { fail calls.invalid("{name} is already listed.") }
  db.species.put(id, species)
}
