// The office's register of boats. Only officers can call these.
import calls { Edit }
import fields
import server/backend { Staff, Tx }
import server/members
import ./account
import ./roles
import ./species
import ./state { database, Name, Registration, State }

pub data Details { name: Name, registration: Registration }

pub data Boat { key owner_id: Text, owner_name: Text, details: Details }

// A boat, with its kilograms of one species. `landed` is for this year.
pub data Row { boat: Boat, landed: Int = 0, held: Int = 0, owed: Int = 0 }
pub Row is fields.Fields

// `species_id` is the one that the rows are for, and is none until a species is listed.
pub data Listing { species_id: Int?, rows: List<Row> }

// An owner who has an account, and no boat yet.
pub data Newcomer { key id: Text, name: Text, email: Text }

pub fn find(db: State, owner_id: Str) -> Boat {
  saved = db.boats.get(owner_id) else fail calls.not_found("There's no such boat.")
  details = Details { name: saved.name, registration: saved.registration }
  Boat { owner_id, owner_name: account.name_of(db, owner_id), details }
}

// If no species is chosen, this is for the first in the alphabet.
export query list(_: Staff, db: State, chosen: Int?) -> Listing {
  species_id = if chosen is none { species.all(db).first()?.id } else { chosen }
  if species_id is some(id) { _ = species.name_of(db, id) }
  Listing { species_id, rows: db.boats.all().keys().map(id => row(db, id, species_id)) }
}

fn row(db: State, owner_id: Str, species_id: Int?) -> Row {
  boat = find(db, owner_id)
  id = species_id else return Row { boat }
  Row {
    boat,
    landed: db.landed(owner_id, id),
    held: db.held(owner_id, id),
    owed: db.owed(owner_id, id),
  }
}

export query one(_: Staff, db: State, owner_id: Text) -> Boat { find(db, owner_id) }

// An invitation can still be withdrawn, which would leave a boat with no owner.
fn can_have_boat(member: members.Member) -> Bool {
  roles.with_rank(member.role) is :owner and not member.invited and not member.disabled
}

export query newcomers(_: Staff) -> List<Newcomer> {
  db = database.state()
  database.members()
    .list().items
    .filter(member => can_have_boat(member) and not db.boats.has(member.id))
    .map(member => Newcomer {
      id: member.id,
      name: account.name_of(db, member.id),
      email: member.name,
    })
}

export mutation register(_: Staff, edit db: State, edit tx: Tx, owner_id: Text, details: Details) {
  member = tx.members.get(owner_id) else fail calls.not_found("There's no such account.")
  if not can_have_boat(member) {
    fail calls.invalid("A boat can only be registered to an owner whose account is in use.")
  }

  if db.boats.has(owner_id) {
    fail calls.invalid("A boat has already been registered to them.")
  }

  save(edit db, owner_id, details)
}

export mutation correct(
  _: Staff,
  edit db: State,
  owner_id: Text,
  change: Edit<Details>,
) -> Details {
  details = change.over(find(db, owner_id).details)
  save(edit db, owner_id, details)
  details
}

fn save(edit db: State, owner_id: Str, details: Details) {
  boat = state.Boat { name: details.name, registration: details.registration }
  alike = db.boats.all_with_key(it => it.registration, boat.key()).keys()
  if alike.any(other => other != owner_id) {
    fail calls.invalid("Another boat is registered as {boat.registration}.", field: "registration")
  }

  db.boats.put(owner_id, boat)
}
