// Closing a round. Its offers are unsealed, cut to what can be honored, settled and saved as trades
// in one change, so a crash can't leave it half done.
import server/jobs
import server/members { Members }
import server/private_rows
import server/private_rows { Private }
import server/saved_state { Tx }
import ../share/terms { Kilograms, Price }
import ./access
import ./auction
import ./auction { Fill, Order, Settlement }
import ./roles { Role }
import ./round_mail
import ./state {
  as_orders, database, is_own_trade, saved_weight, standing, Cuts, OfferKey, OfferRow, Outcome,
  Round, State, Trade, Trades,
}

// Runs until the server stops. A round that fell due while it was down is closed as it starts.
pub fn close_when_due() {
  jobs.when_due(database, db => db.rounds.times(it => it.due), settle)
}

pub fn settle(edit db: State, edit tx: Tx, number: Int) {
  claim db.is_settled(number)

  round = db.rounds.get(number) else panic("only a round that exists is closed")
  may_close = tx.now >= round.closes_at or tx.role >= Role.officer.rank()
  if round.status is not :open or not may_close {
    panic("only an open round is closed, when it's due or by an officer")
  }

  // The rules see to this, but a proof starts from any saved rows at all.
  if db.trades.count_under(number) > 0 { panic("an open round has no trades") }

  cut_offers(edit db, tx.members, number, round.species)
  rows = standing_rows(db, number)
  orders = unseal(rows)
  var outcome = Outcome { at: min(tx.now, round.closes_at), price: none, kilograms: 0 }
  prove every key: OfferKey {
    if key.0 == number { db.trades.row(key) is none }
  }

  prove rows.all_distinct(row => row.0)
  prove every (key, _) in rows { key.0 == number }
  if auction.settle(orders) is some(settlement) {
    outcome.price = settlement.price
    outcome.kilograms = settlement.taken_on.sum(fill => fill.kilograms)
    save_trades(edit db.trades, rows, settlement, round.species, outcome)
    proof auction.record_is_fair(orders, settlement, order => saved_weight(db.trades, rows, order))
  }

  db.charts.insert(number, auction.levels(orders))
  db.rounds.put(number, Round { ..round, status: :closed(outcome) })
  round_mail.announce(db, edit tx, number)
}

// Saves a cut for each of the round's offers that can't be honored in full.
fn cut_offers(edit db: State, accounts: Members, number: Int, species: Int) {
  for owner_id in db.owners_in(number) {
    own = db.offers.all().under((number, owner_id)).to_list()
    if access.lapse(accounts, owner_id) is some(cut) {
      for (key, _) in own { db.cuts.insert(key, Private(key.1, cut)) }
    } else {
      cut_to_fit(edit db.cuts, own, db.held(owner_id, species))
    }
  }
}

fn cut_to_fit(edit cuts: Cuts, own: [OfferRow], held: Int) {
  for share in auction.share_out(held, unseal(own)) {
    if share.kilograms == share.order.terms.kilograms { continue }
    key = own[share.order.id].0
    cuts.insert(key, Private(key.1, :not_held(share.kilograms)))
  }
}

// The round's offers as they stood, leaving out those of which nothing did.
fn standing_rows(db: State, number: Int) -> List<OfferRow> {
  claim identical(result, standing(db.offers, db.cuts, number))

  db.offers.all().under(number).to_list().filter_map(((key, stored)) => {
    cut = db.cuts.get(key) else return (key, stored)
    var offer = opened(stored)
    offer.terms.kilograms = try Kilograms.of(offer.terms.stood(opened(cut)))
    (key, Private(stored.owner, offer))
  })
}

fn opened<T: Copy>(stored: Private<T>) -> T {
  copy (stored.read(private_rows.read_as(stored.owner)) else panic("the reader is its owner's"))
}

// Returns these offers as the auction takes them. Each order's id is its row's index.
fn unseal(rows: [OfferRow]) -> List<Order> {
  claim result == as_orders(rows)

  List.filled_by(rows.size, id => {
    offer = opened(rows[id].1)
    Order { id, place: offer.place, terms: offer.terms }
  })
}

// Saves a trade for each offer that was filled, and no others.
fn save_trades(
  edit trades: Trades,
  rows: [OfferRow],
  settlement: Settlement,
  species: Int,
  outcome: Outcome,
) {
  proved require auction.is_settlement_of(settlement, as_orders(rows))
  proved require outcome.price == settlement.price
  proved require rows.all_distinct(row => row.0)
  proved require every (key, _) in rows { trades.row(key) is none }
  claim every fill in settlement.fills() {
    saved_weight(trades, rows, fill.order) == fill.kilograms
  }

  claim every key: OfferKey {
    identical(trades.row(key), (old trades).row(key))
      or is_own_trade(trades.row(key), key, rows, species, outcome)
  }

  // Each fill leads back to a row of its own, so no trade is saved over another.
  proof auction.each_order_has_one_fill(as_orders(rows), settlement)
  prove every fill in settlement.fills() {
    0 <= fill.order.id < rows.size and fill.order == as_orders(rows)[fill.order.id]
  }

  filled = settlement.filled()
  prove every fill in filled {
    0 <= fill.order.id < rows.size and fill.order == as_orders(rows)[fill.order.id]
  }

  for done, fill in filled {
    invariant every i in 0..done {
      saved_weight(trades, rows, filled[i].order) == filled[i].kilograms
    }

    invariant every other in settlement.fills() {
      other.kilograms > 0 or saved_weight(trades, rows, other.order) == 0
    }

    invariant every key: OfferKey {
      identical(trades.row(key), (old trades).row(key))
        or is_own_trade(trades.row(key), key, rows, species, outcome)
    }

    key = rows[fill.order.id].0
    trades.insert(key, Private(key.1, trade_for(fill, species, settlement.price, outcome.at)))
    prove is_own_trade(trades.row(key), key, rows, species, outcome)
  }
}

fn trade_for(fill: Fill, species: Int, price: Price, at: Moment) -> Trade {
  kilograms = Kilograms.of(fill.kilograms) else panic("a fill is no more than its offer")
  Trade { species, terms: fill.order.terms, price, kilograms, at }
}
