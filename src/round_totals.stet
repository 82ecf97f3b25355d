// An owner's own part in each round, for the list of results.
part of quota

// How much a round changed the user's quota by.
pub data RoundTotal { round: Int, change: Int }

// This leaves out the rounds in which they didn't trade.
export query round_totals(visitor: User?, db: State) -> List<RoundTotal> by anyone {
  user = visitor else return []
  var totals = Map<Int, Int>()
  for key in db.trade_keys(user.id) {
    trade = access.own_trade(db, user, key) else panic("its owner may read a trade")
    totals.get_or_insert(key.0, 0) += trade.change()
  }

  totals.map((round, change) => RoundTotal { round, change })
}
