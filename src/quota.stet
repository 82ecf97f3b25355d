// The calls about a boat's quota. A call's address has its module's name, so those that adjust
// quota and total rounds are in parts of this one. statements.stet builds the statements.
part adjustments
part round_totals

import calls
import server/backend { Staff, Tx, User }
import ../share/amounts { kg }
import ../share/terms { Kilograms }
import ./access
import ./species
import ./state { Adjustment, Direction, Reason, State }
import ./statements
import ./statements { Statement }

// Returns none until an officer has registered their boat.
export query mine(user: User, db: State) -> Statement? {
  if not db.boats.has(user.id) { return none }
  statements.build(db, user.id, key => access.own_trade(db, user, key))
}

export query of_boat(officer: Staff, db: State, owner_id: Text) -> Statement {
  statements.build(db, owner_id, key => access.any_trade(db, officer, key))
}
