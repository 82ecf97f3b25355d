// What it means for a round's saved rows to follow the brief. It's only for proofs, and shares no
// code with the closing that it judges. rules.stet has it proved of any change that closes a round.
part of state

// The round's saved price, weight, trades and chart are what the brief says for the offers that
// stood.
pub spec fn State.is_settled(self, number: Int) -> Bool {
  some(Round { species, status: :closed(outcome), .. }) = @rounds.row(number) else return false
  chart = @charts.row(number) else return false
  rows = @offers.all().under(number).to_list()
  orders = spec_orders_that_stood(rows, @cuts)
  auction.is_fair(
    orders,
    outcome.price,
    outcome.kilograms,
    order => saved_weight(@trades, rows, order),
  )
    and auction.is_chart_of(chart, orders)
    and (every key: OfferKey {
      key.0 != number or @cuts.row(key) is none or is_own_cut(@cuts.row(key), key, @offers.row(key))
    })
    and every key: OfferKey {
      key.0 != number
        or @trades.row(key) is none
        or is_own_trade(@trades.row(key), key, rows, species, outcome)
    }
}

// The cut under this key is an offer's owner's, and leaves less than was offered.
pub spec fn is_own_cut(row: Private<Cut>?, key: OfferKey, offer: Private<Offer>?) -> Bool {
  (some(cut), some(offered)) = (row, offer) else return false
  cut.owner == key.1
    and if unsealed(cut) is :not_held(stood) { 0 <= stood < unsealed(offered).terms.kilograms }
}

// What `closing.orders_that_stood` is proved to return: these offers as they stood, leaving out
// those of which nothing did.
pub spec fn spec_orders_that_stood(rows: [OfferRow], cuts: Cuts) -> [auction.Order] {
  spec_orders_made(rows).filter_map(order => as_it_stood(order, saved_cut(cuts, rows, order)))
}

spec fn saved_cut(cuts: Cuts, rows: [OfferRow], order: auction.Order) -> Private<Cut>? {
  (key, _) = try rows.get(order.id)
  cuts.row(key)
}

// What `closing.orders_made` is proved to return. Each order's id is its row's index.
pub spec fn spec_orders_made(rows: [OfferRow]) -> [auction.Order] {
  range_list(0, rows.size).map(id => {
    offer = unsealed(rows[id].1)
    auction.Order { id, place: offer.place, terms: offer.terms }
  })
}

// The kilograms that are saved as traded by an order.
pub spec fn saved_weight(trades: Trades, rows: [OfferRow], order: auction.Order) -> Int {
  (key, _) = rows.get(order.id) else return 0
  stored = trades.row(key) else return 0
  unsealed(stored).kilograms
}

// The trade under this key is an offer's owner's, on that offer's terms, and at the round's price.
pub spec fn is_own_trade(
  row: Private<Trade>?,
  key: OfferKey,
  rows: [OfferRow],
  species: Int,
  outcome: Outcome,
) -> Bool {
  stored = row else return false
  trade = unsealed(stored)
  (any (offer_key, offer) in rows { offer_key == key and unsealed(offer).terms == trade.terms })
    and stored.owner == key.1
    and trade.species == species
    and outcome.price == trade.price
    and trade.at == outcome.at
}

pub proof fn ids_stay_apart(made: [auction.Order], rows: [OfferRow], cuts: Cuts) {
  require made.all_distinct(it => it.id)
  claim made
    .filter_map(order => as_it_stood(order, saved_cut(cuts, rows, order)))
    .all_distinct(it => it.id)

  if made.size > 0 { ids_stay_apart(made[..made.size - 1], rows, cuts) }
}
