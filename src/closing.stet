// Closing a round. Its offers are unsealed, settled and saved as trades in one change, so a crash
// can't leave it half done.
import server/jobs
import server/private_rows
import server/private_rows { Private }
import server/saved_state { Tx }
import ../share/terms { Kilograms, Price }
import ./auction
import ./auction { Fill, Order }
import ./roles { Role }
import ./round_mail
import ./state { database, OfferKey, Outcome, Round, State, Trade }

// Runs until the server stops. A round that fell due while it was down is closed as it starts.
pub fn close_when_due() {
  jobs.when_due(database, db => db.rounds.times(it => it.due), settle)
}

pub fn settle(edit db: State, edit tx: Tx, number: Int) {
  round = db.rounds.get(number) else panic("only a round that exists is closed")
  may_close = tx.now >= round.closes_at or tx.role >= Role.officer.rank()
  if round.status is not :open or not may_close {
    panic("only an open round is closed, when it's due or by an officer")
  }

  (orders, keys) = unseal(db, number)
  var outcome = Outcome { at: min(tx.now, round.closes_at), price: none, kilograms: 0 }
  if auction.settle(orders) is some(settlement) {
    outcome.price = settlement.price
    outcome.kilograms = settlement.taken_on.sum(fill => fill.kilograms)
    for fill in settlement.filled() {
      (_, owner_id, offer_number) = keys.get(fill.order.place) else panic("each order has a key")
      trade = trade_for(fill, round.species, settlement.price, outcome.at)
      db.trades.insert((number, owner_id, offer_number), Private(owner_id, trade))
    }
  }

  db.charts.insert(number, auction.levels(orders))
  db.rounds.put(number, Round { ..round, status: :closed(outcome) })
  round_mail.announce(db, edit tx, number)
}

// Returns a round's offers as the auction takes them, and each one's key by its place.
fn unseal(db: State, number: Int) -> (List<Order>, Map<Int, OfferKey>) {
  var orders = List<Order>(), keys = Map<Int, OfferKey>()
  for (key, stored) in db.offers.all().under(number).to_list() {
    offer = stored.read(private_rows.read_as(stored.owner)) else panic("the reader is its owner's")
    orders.push(Order { place: offer.place, terms: offer.terms })
    keys[offer.place] = key
  }

  (orders, keys)
}

fn trade_for(fill: Fill, species: Int, price: Price, at: Moment) -> Trade {
  kilograms = Kilograms.of(fill.kilograms) else panic("a fill is no more than its offer")
  Trade { species, terms: fill.order.terms, price, kilograms, at }
}
