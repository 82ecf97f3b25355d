// Closing a round. Its offers are unsealed, cut to what can be honored, settled and saved as trades
// in one change, so a crash can't leave it half done.
//
// `orders_made` and `orders_that_stood` each have two twins that check them, and must stay apart
// from them. They're proved equal to the `spec_` ones in settled.stet, and what's saved is compared
// with the `rechecked_` ones in rules.stet at each closing.
import server/jobs
import server/members { Members }
import server/private_rows
import server/private_rows { Private }
import server/saved_state { Tx }
import ../share/terms { Kilograms, Price, Terms }
import ./access
import ./auction
import ./auction { Fill, Order, Settlement }
import ./roles { Role }
import ./round_mail
import ./state {
  database, is_own_cut, is_own_trade, saved_weight, spec_orders_made, spec_orders_that_stood, Cuts,
  OfferKey, OfferRow, Outcome, Round, State, Trade, Trades,
}

// Runs until the server stops. A round that fell due while it was down is closed as it starts.
pub fn close_when_due() {
  jobs.when_due(database, db => db.rounds.times(it => it.due), settle)
}

pub fn settle(edit db: State, edit tx: Tx, number: Int) {
  claim db.is_settled(number)

  round = db.rounds.get(number) else panic("only a round that exists is closed")
  may_close = tx.now >= round.closes_at or tx.role >= Role.officer.rank()
  if round.status is not :open or not may_close {
    panic("only an open round is closed, when it's due or by an officer")
  }

  // The rules see to this, but a proof starts from any saved rows at all.
  if db.trades.count_under(number) > 0 { panic("an open round has no trades") }
  if db.cuts.count_under(number) > 0 { panic("an open round has no cuts") }

  cut_offers(edit db, tx.members, number, round.species)
  rows = db.offers.all().under(number).to_list()
  orders = orders_that_stood(rows, db.cuts)
  var outcome = Outcome { at: min(tx.now, round.closes_at), price: none, kilograms: 0 }
  prove every key: OfferKey {
    if key.0 == number { db.trades.row(key) is none }
  }

  prove rows.all_distinct(row => row.0)
  prove every (key, _) in rows { key.0 == number }
  if auction.settle(orders) is some(settlement) {
    outcome.price = settlement.price
    outcome.kilograms = settlement.taken_on.sum(fill => fill.kilograms)
    save_trades(edit db.trades, rows, orders, settlement, round.species, outcome)
    proof auction.record_is_fair(orders, settlement, order => saved_weight(db.trades, rows, order))
  }

  db.charts.insert(number, auction.levels(orders))
  db.rounds.put(number, Round { ..round, status: :closed(outcome) })
  round_mail.announce(db, edit tx, number)
}

// Saves a cut for each of the round's offers that can't be honored in full.
fn cut_offers(edit db: State, accounts: Members, number: Int, species: Int) {
  claim identical(db, State { ..old db, cuts: db.cuts })
  claim every key: OfferKey {
    identical(db.cuts.row(key), (old db).cuts.row(key))
      or (key.0 == number and is_own_cut(db.cuts.row(key), key, db.offers.row(key)))
  }

  for owner_id in db.owners_in(number) {
    invariant identical(db, State { ..old db, cuts: db.cuts })
    invariant every key: OfferKey {
      identical(db.cuts.row(key), (old db).cuts.row(key))
        or (key.0 == number and is_own_cut(db.cuts.row(key), key, db.offers.row(key)))
    }

    own = db.offers.all().under((number, owner_id)).to_list()
    if access.lapse(accounts, owner_id) is some(cut) {
      for (key, _) in own { db.cuts.insert(key, Private(key.1, cut)) }
    } else {
      cut_to_fit(edit db.cuts, own, db.held(owner_id, species))
    }
  }
}

fn cut_to_fit(edit cuts: Cuts, own: [OfferRow], held: Int) {
  claim every key: OfferKey {
    identical(cuts.row(key), (old cuts).row(key))
      or any row in own { row.0 == key and is_own_cut(cuts.row(key), key, row.1) }
  }

  for share in auction.share_out(held, orders_made(own)) {
    invariant every key: OfferKey {
      identical(cuts.row(key), (old cuts).row(key))
        or any row in own { row.0 == key and is_own_cut(cuts.row(key), key, row.1) }
    }

    prove spec_orders_made(own).has(share.order)
    if share.kilograms == share.order.terms.kilograms { continue }
    key = own[share.order.id].0
    cuts.insert(key, Private(key.1, :not_held(share.kilograms)))
  }
}

// These offers as they stood, leaving out those of which nothing did.
fn orders_that_stood(rows: [OfferRow], cuts: Cuts) -> List<Order> {
  claim result == spec_orders_that_stood(rows, cuts)
  claim result.all_distinct(it => it.id) and result.all(it => 0 <= it.id < rows.size)

  made = orders_made(rows)
  proof state.ids_stay_apart(made, rows, cuts)
  made.filter_map(order => {
    cut = cuts.get(rows[order.id].0) else return order
    kilograms = try Kilograms.of(order.terms.stood(opened(cut)))
    Order { ..order, terms: Terms { ..order.terms, kilograms } }
  })
}

fn opened<T: Copy>(stored: Private<T>) -> T {
  copy (stored.read(private_rows.read_as(stored.owner)) else panic("the reader is its owner's"))
}

// Returns these offers as the auction takes them. Each order's id is its row's index.
fn orders_made(rows: [OfferRow]) -> List<Order> {
  claim result == spec_orders_made(rows)

  List.filled_by(rows.size, id => {
    offer = opened(rows[id].1)
    Order { id, place: offer.place, terms: offer.terms }
  })
}

// Saves a trade for each offer that was filled, and no others.
fn save_trades(
  edit trades: Trades,
  rows: [OfferRow],
  orders: [Order],
  settlement: Settlement,
  species: Int,
  outcome: Outcome,
) {
  proved require auction.is_settlement_of(settlement, orders)
  proved require orders.all_distinct(it => it.id) and orders.all(it => 0 <= it.id < rows.size)
  proved require outcome.price == settlement.price
  proved require rows.all_distinct(row => row.0)
  proved require every (key, _) in rows { trades.row(key) is none }
  claim every fill in settlement.fills() {
    saved_weight(trades, rows, fill.order) == fill.kilograms
  }

  claim every key: OfferKey {
    identical(trades.row(key), (old trades).row(key))
      or is_own_trade(trades.row(key), key, rows, species, outcome)
  }

  // Each fill leads back to a row of its own, so no trade is saved over another.
  proof auction.each_order_has_one_fill(orders, settlement)
  prove every fill in settlement.fills() { 0 <= fill.order.id < rows.size }

  filled = settlement.filled()
  prove every fill in filled { 0 <= fill.order.id < rows.size }

  for done, fill in filled {
    invariant every i in 0..done {
      saved_weight(trades, rows, filled[i].order) == filled[i].kilograms
    }

    invariant every other in settlement.fills() {
      other.kilograms > 0 or saved_weight(trades, rows, other.order) == 0
    }

    invariant every key: OfferKey {
      identical(trades.row(key), (old trades).row(key))
        or is_own_trade(trades.row(key), key, rows, species, outcome)
    }

    (key, offer) = rows[fill.order.id]
    trade = trade_for(fill, opened(offer).terms, species, settlement.price, outcome.at)
    trades.insert(key, Private(key.1, trade))
    prove is_own_trade(trades.row(key), key, rows, species, outcome)
  }
}

fn trade_for(fill: Fill, terms: Terms, species: Int, price: Price, at: Moment) -> Trade {
  kilograms = Kilograms.of(fill.kilograms) else panic("a fill is no more than its offer")
  Trade { species, terms, price, kilograms, at }
}
