// The calls about a boat's quota. statements.stet builds the statements.
import calls
import server/backend { Staff, Tx, User }
import ../share/amounts { kg }
import ../share/terms { Kilograms }
import ./access
import ./species
import ./state { Adjustment, Direction, Reason, State }
import ./statements
import ./statements { Statement }

// Returns none until an officer has registered their boat.
export query mine(user: User, db: State) -> Statement? {
  if not db.boats.has(user.id) { return none }
  statements.build(db, user.id, key => access.own_trade(db, user, key))
}

export query of_boat(officer: Staff, db: State, owner_id: Text) -> Statement {
  statements.build(db, owner_id, key => access.any_trade(db, officer, key))
}

pub data Entry { species_id: Int, direction: Direction, kilograms: Kilograms, reason: Reason }

export mutation adjust(_: Staff, edit db: State, edit tx: Tx, owner_id: Text, entry: Entry) {
  access.check_may_adjust(tx, owner_id)
  if not db.boats.has(owner_id) { fail calls.not_found("There's no such boat.") }
  name = species.name_of(db, entry.species_id)
  if entry.direction is :deduct { check_deduction(db, owner_id, entry, name) }

  Entry { species_id, direction, kilograms, reason } = entry
  db.adjustments.insert((owner_id, db.adjustments.count_under(owner_id) + 1), Adjustment {
    species: species_id,
    direction,
    kilograms,
    reason,
    officer_id: tx.user_id,
    at: tx.now,
    trades_before: db.trade_count(owner_id, species_id),
  })
}

// This doesn't ask what the owner has offered, since the answer would unseal it. The closing cuts
// any offers that the boat can no longer meet.
fn check_deduction(db: State, owner_id: Str, entry: Entry, name: Str) {
  held = db.held(owner_id, entry.species_id)
  if entry.kilograms > held {
    fail calls.invalid("This boat holds only {kg(held)} of {name}.", field: "kilograms")
  }
}

// How much a round changed the user's quota by.
pub data RoundTotal { round: Int, change: Int }

// This leaves out the rounds in which they didn't trade.
export query round_totals(visitor: User?, db: State) -> List<RoundTotal> by anyone {
  user = visitor else return []
  var totals = Map<Int, Int>()
  for key in db.trade_keys(user.id) {
    trade = access.own_trade(db, user, key) else panic("its owner may read a trade")
    totals.get_or_insert(key.0, 0) += trade.change()
  }

  totals.map((round, change) => RoundTotal { round, change })
}
