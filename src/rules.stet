// The rules that every change to the saved data has to keep. Each is tested as a change is saved,
// and one that's followed by `proved require` is also proved for every mutation and job. The
// mutations still refuse a mistake themselves, so that they can say what's wrong.
import server/private_rows
import server/private_rows { Private }
import server/saved_state { Tx }
import ../share/terms { leased_out }
import ./auction
import ./roles { Role }
import ./state { Outcome, State }

fn is_by_officer(tx: Tx) -> Bool { tx.role >= Role.officer.rank() }

// main.stet only lets `State.rules` get here, so no query can use this to look inside a row.
fn unsealed<T: Copy>(stored: Private<T>) -> T {
  copy (stored.read(private_rows.read_as(stored.owner)) else panic("the reader is its owner's"))
}

pub fn keep_register(before: State, after: State, edit tx: Tx) {
  only_own_name = after.names.all_changes(before.names, (id, _, _) => id == tx.user_id)
  tx.guard_rule("only an officer sets someone else's name", only_own_name or is_by_officer(tx))

  by_office = after.species.all_changes(before.species, (_, _, _) => is_by_officer(tx))
    and after.boats.all_changes(before.boats, (_, _, _) => is_by_officer(tx))
  kept_by_office = tx.keeps_rule("only an officer changes the register", by_office)
  proved require kept_by_office
}

pub fn keep_quota(before: State, after: State, edit tx: Tx) {
  is_fixed = after.adjustments.all_old_rows(before.adjustments, _ => false)
  kept_is_fixed = tx.keeps_rule("an adjustment is never edited or removed", is_fixed)
  proved require kept_is_fixed

  by_office = after.adjustments.all_changes(before.adjustments, (key, _, _) => {
    is_by_officer(tx) and key.0 != tx.user_id
  })

  kept_by_office = tx.keeps_rule("only an officer adjusts quota, and never their own", by_office)
  proved require kept_by_office

  not_overdrawn = after.adjustments.all_changes(before.adjustments, (key, _, row) => {
    adjustment = row else return true
    after.held(key.0, adjustment.species) >= 0
  })

  not_overleased = after.trades.all_changes(before.trades, (key, _, row) => {
    stored = row else return true
    after.held(key.1, unsealed(stored).species) >= 0
  })

  tx.guard_rule("nobody's quota goes below zero", not_overdrawn and not_overleased)

  between_rounds = after.adjustments.all_changes(before.adjustments, (_, _, row) => {
    adjustment = row else return true
    adjustment.direction is :add or after.open_round(adjustment.species) is none
  })

  tx.guard_rule("quota isn't deducted while its round is open", between_rounds)
}

pub fn keep_rounds(before: State, after: State, edit tx: Tx) {
  is_final = after.rounds.all_old_rows(before.rounds, round => round.status is :open)
  kept_is_final = tx.keeps_rule("a round that's over never changes", is_final)
  proved require kept_is_final

  keeps_species = after.rounds.all_changes(before.rounds, (_, old_round, new_round) => {
    old_round is none or old_round?.species == new_round?.species
  })

  kept_species = tx.keeps_rule("a round is never removed, or given another species", keeps_species)
  proved require kept_species

  by_office = after.rounds.all_changes(before.rounds, (_, old_round, new_round) => {
    if old_round is some(round) and tx.now >= round.closes_at {
      new_round?.status is some(:closed(_))
    } else {
      is_by_officer(tx)
    }
  })

  kept_by_office =
    tx.keeps_rule("only an officer changes a round, and a due one can only close", by_office)
  proved require kept_by_office
}

pub fn keep_offers(before: State, after: State, edit tx: Tx) {
  only_own = after.offers.all_changes(before.offers, (key, _, row) => {
    key.1 == tx.user_id and (row is none or row?.owner == tx.user_id)
  })

  kept_only_own = tx.keeps_rule("only its owner makes, changes or withdraws an offer", only_own)
  proved require kept_only_own

  in_time = after.offers.all_changes(before.offers, (key, _, _) => {
    before.rounds.get(key.0) is some(round) and round.status is :open and tx.now < round.closes_at
  })

  kept_in_time = tx.keeps_rule("an offer only changes before its round closes", in_time)
  proved require kept_in_time

  by_boat_owner = after.offers.all_changes(before.offers, (_, _, row) => {
    row is none or (before.boats.has(tx.user_id) and not is_by_officer(tx))
  })

  kept_by_boat_owner =
    tx.keeps_rule("only a boat's owner makes offers, and no officer", by_boat_owner)
  proved require kept_by_boat_owner

  goes_last = after.offers.all_changes(before.offers, (_, _, row) => {
    stored = row else return true
    before.last_place < unsealed(stored).place <= after.last_place
  })

  tx.guard_rule("nobody jumps the queue", goes_last and after.last_place >= before.last_place)

  can_be_met =
    after.offers.all_changes(before.offers, (key, _, _) => can_meet_offers(after, key.0, key.1))
  tx.guard_rule("nobody offers more than they hold, or to trade with themselves", can_be_met)
}

fn can_meet_offers(db: State, number: Int, owner_id: Str) -> Bool {
  round = db.rounds.get(number) else return false
  offers = db.offers.all().under((number, owner_id)).values().map(stored => unsealed(stored).terms)
  leased_out(offers) <= db.held(owner_id, round.species)
    and not offers.any(a => offers.any(b => a.meets(b)))
}

pub fn keep_trades(before: State, after: State, edit tx: Tx) {
  is_fixed = after.trades.all_old_rows(before.trades, _ => false)
  kept_is_fixed = tx.keeps_rule("a trade is never edited or removed", is_fixed)
  proved require kept_is_fixed

  at_closing = after.trades.all_changes(before.trades, (key, _, _) => {
    before.rounds.get(key.0)?.status is some(:open)
      and after.rounds.get(key.0)?.status is some(:closed(_))
  })

  kept_at_closing = tx.keeps_rule("trades are only made as their round closes", at_closing)
  proved require kept_at_closing

  is_balanced = after.rounds.all_changes(before.rounds, (number, _, _) => {
    after.trades.all().under(number).values().sum(stored => unsealed(stored).change()) == 0
  })

  tx.guard_rule("the kilograms leased out equal the kilograms taken on", is_balanced)

  by_auction = after.rounds.all_changes(before.rounds, (number, _, row) => {
    if row is some(round) and round.status is :closed(outcome) {
      follows_auction(after, number, round.species, outcome)
    } else {
      true
    }
  })

  tx.guard_rule(
    "a round closes with just the price and the trades that the auction gives",
    by_auction,
  )
}

// This settles the round a second time, and compares the answer with what's about to be saved.
fn follows_auction(db: State, number: Int, species: Int, outcome: Outcome) -> Bool {
  offers = db.offers.all().under(number).to_list().map(((key, stored)) => (key, unsealed(stored)))
  settlement =
    auction.settle(offers.map(((_, it)) => auction.Order { place: it.place, terms: it.terms }))
  fills = settlement.map(it => it.filled()) else []
  due = Map.of(fills, fill => (fill.order.place, fill.kilograms))

  outcome.price == settlement?.price
    and outcome.kilograms * 2 == fills.sum(fill => fill.kilograms)
    and db.trades.count_under(number) == fills.size
    and offers.all(((key, offer)) => {
      stored = db.trades.get(key) else return not due.has(offer.place)
      trade = unsealed(stored)
      stored.owner == key.1
        and (trade.species, trade.terms) == (species, offer.terms)
        and outcome.price == trade.price
        and due.get(offer.place) == Int(trade.kilograms)
    })
}
