// These tests break each rule on purpose. The mutations never do, so nothing else would notice if a
// rule were weakened or removed.
import server/saved_state
import ./state { Boat, Species }

// Returns the name of the rule that stops this edit, or none if it's allowed. Olga is the officer.
fn broken_by(user_id: Str, make_edit: fn(edit State)) -> Text? {
  before = State {}
  role = if user_id == "olga" { Role.officer } else { Role.owner }
  var after = copy before, tx = saved_state.fake_tx(user_id, Moment.epoch(), role.rank())
  make_edit(edit after)
  saved_state.run_rules(before, after, edit tx)
  tx.broken_rule.map(rule => "{rule.text()}")
}

test "only an officer sets someone else's name" {
  expect broken_by(each("ann", "olga"), db => db.names.put("ann", "Ann")) is none
  expect broken_by("bo", db => db.names.put("ann", "Ann"))
    == "only an officer sets someone else's name"
}

test "only an officer changes the register" {
  hake = Species { name: "Hake" }
  expect broken_by("olga", db => db.species.put(2, hake)) is none
  expect broken_by("ann", db => db.species.put(2, hake)) == "only an officer changes the register"

  boat = Boat { name: "Tern", registration: "PD 1" }
  expect broken_by("olga", db => db.boats.put("ann", boat)) is none
  expect broken_by("ann", db => db.boats.put("ann", boat)) == "only an officer changes the register"
}
