// How officers add quota to a boat, or deduct some.
part of quota

pub data NewAdjustment {
  species_id: Int,
  direction: Direction,
  kilograms: Kilograms,
  reason: Reason,
}

export mutation adjust(
  _: Staff,
  edit db: State,
  edit tx: Tx,
  owner_id: Text,
  entry: NewAdjustment,
) {
  access.check_may_adjust(tx, owner_id)
  if not db.boats.has(owner_id) { fail calls.not_found("There's no such boat.") }
  name = species.name_of(db, entry.species_id)
  if entry.direction is :deduct { check_deduction(db, owner_id, entry, name) }

  NewAdjustment { species_id, direction, kilograms, reason } = entry
  db.adjustments.insert((owner_id, db.adjustments.count_under(owner_id) + 1), Adjustment {
    species: species_id,
    direction,
    kilograms,
    reason,
    officer_id: tx.user_id,
    at: tx.now,
    trades_before: db.trade_count(owner_id, species_id),
  })
}

// This doesn't ask what the owner has offered, since the answer would unseal it. The closing cuts
// any offers that the boat can no longer meet.
fn check_deduction(db: State, owner_id: Str, entry: NewAdjustment, name: Str) {
  held = db.held(owner_id, entry.species_id)
  if entry.kilograms > held {
    fail calls.invalid("This boat holds only {kg(held)} of {name}.", field: "kilograms")
  }
}
