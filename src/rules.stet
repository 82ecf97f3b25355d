// The rules that every change to the saved data has to keep. Each is tested as a change is saved,
// and one that's followed by `proved require` is also proved for every mutation and job. The
// mutations still refuse a mistake themselves, so that they can say what's wrong.
import server/saved_state { Tx }
import ./roles { Role }
import ./state { State }

fn is_by_officer(tx: Tx) -> Bool { tx.role >= Role.officer.rank() }

pub fn keep_register(before: State, after: State, edit tx: Tx) {
  only_own_name = after.names.all_changes(before.names, (id, _, _) => id == tx.user_id)
  tx.guard_rule("only an officer sets someone else's name", only_own_name or is_by_officer(tx))

  by_office = after.species.all_changes(before.species, (_, _, _) => is_by_officer(tx))
    and after.boats.all_changes(before.boats, (_, _, _) => is_by_officer(tx))
  kept_by_office = tx.keeps_rule("only an officer changes the register", by_office)
  proved require kept_by_office
}

pub fn keep_quota(before: State, after: State, edit tx: Tx) {
  is_fixed = after.adjustments.all_old_rows(before.adjustments, _ => false)
  kept_is_fixed = tx.keeps_rule("an adjustment is never edited or removed", is_fixed)
  proved require kept_is_fixed

  by_office = after.adjustments.all_changes(before.adjustments, (key, _, _) => {
    is_by_officer(tx) and key.0 != tx.user_id
  })

  kept_by_office = tx.keeps_rule("only an officer adjusts quota, and never their own", by_office)
  proved require kept_by_office

  not_overdrawn = after.adjustments.all_changes(before.adjustments, (key, _, row) => {
    adjustment = row else return true
    after.held(key.0, adjustment.species) >= 0
  })

  tx.guard_rule("nobody's quota goes below zero", not_overdrawn)
}

pub fn keep_rounds(before: State, after: State, edit tx: Tx) {
  is_final = after.rounds.all_old_rows(before.rounds, round => round.status is :open)
  kept_is_final = tx.keeps_rule("a round that's over never changes", is_final)
  proved require kept_is_final

  keeps_species = after.rounds.all_changes(before.rounds, (_, old_round, new_round) => {
    old_round is none or old_round?.species == new_round?.species
  })

  kept_species = tx.keeps_rule("a round is never removed, or given another species", keeps_species)
  proved require kept_species

  by_office = after.rounds.all_changes(before.rounds, (_, old_round, _) => {
    is_by_officer(tx)
      and (old_round is none or (old_round is some(round) and tx.now < round.closes_at))
  })

  kept_by_office = tx.keeps_rule("only an officer changes a round, and only in time", by_office)
  proved require kept_by_office
}
