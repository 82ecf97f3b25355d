// The auction, which turns a round's offers into one price and a weight for each. It knows nothing
// of owners or of the store, and its claims are the brief's rules, proved for any list of offers.
import ../share/terms { Level, Price, Side, Terms }

// `id` tells the caller which offer this is, and an earlier offer has a lower `place`.
pub data Order { id: Int, place: Int, terms: Terms }

pub data Fill { order: Order, kilograms: Int }

// Each list has every order on its side, best first.
pub data Settlement { price: Price, leased_out: List<Fill>, taken_on: List<Fill> }

pub spec fn Settlement.fills(self) -> [Fill] { @leased_out + @taken_on }

// The orders that traded something.
pub fn Settlement.filled(self) -> List<Fill> {
  // No fill is dropped, made up or repeated.
  claim every fill in @fills() { fill.kilograms <= 0 or result.has(fill) }
  claim every fill in result { fill.kilograms > 0 and @fills().has(fill) }
  claim every fill in result { result.count_of(fill) == @fills().count_of(fill) }

  (@leased_out + @taken_on).filter(fill => fill.kilograms > 0)
}

// ## The rules, as the brief words them

spec fn supply(orders: [Order], price: Price) -> Int {
  orders.sum(it => if it.terms.side is :lease_out and it.terms.limit <= price {
    it.terms.kilograms
  } else {
    0
  })
}

spec fn demand(orders: [Order], price: Price) -> Int {
  orders.sum(it => if it.terms.side is :take_on and it.terms.limit >= price {
    it.terms.kilograms
  } else {
    0
  })
}

spec fn tradable(orders: [Order], price: Price) -> Int {
  min(supply(orders, price), demand(orders, price))
}

spec fn is_best_price(orders: [Order], price: Price) -> Bool {
  (any order in orders { order.terms.limit == price }) and every other in orders {
    tradable(orders, other.terms.limit) < tradable(orders, price)
      or (tradable(orders, other.terms.limit) == tradable(orders, price)
        and price <= other.terms.limit)
  }
}

spec fn goes_before(a: Order, b: Order) -> Bool {
  if a.terms.limit == b.terms.limit { return a.place < b.place }
  if a.terms.side is :lease_out {
    a.terms.limit < b.terms.limit
  } else {
    a.terms.limit > b.terms.limit
  }
}

// Nobody gets anything while an order that goes before theirs is still short.
spec fn is_in_turn(fills: [Fill]) -> Bool {
  every a in fills {
    every b in fills {
      if goes_before(a.order, b.order) and b.kilograms > 0 {
        a.kilograms == a.order.terms.kilograms
      }
    }
  }
}

// One side's orders share all that can be traded, in turn, and each within its terms.
spec fn is_filled_fairly(fills: [Fill], orders: [Order], side: Side, price: Price) -> Bool {
  is_permutation(fills.map(it => it.order), orders.filter(it => it.terms.side == side))
    and fills.sum(it => it.kilograms) == tradable(orders, price)
    and fills.all(it => 0 <= it.kilograms <= it.order.terms.kilograms)
    and fills.all(it => it.kilograms == 0 or it.order.terms.accepts(price))
    and is_in_turn(fills)
}

pub spec fn is_settlement_of(settled: Settlement, orders: [Order]) -> Bool {
  is_best_price(orders, settled.price)
    and tradable(orders, settled.price) > 0
    and is_filled_fairly(settled.leased_out, orders, :lease_out, settled.price)
    and is_filled_fairly(settled.taken_on, orders, :take_on, settled.price)
}

// The whole brief, for a round that set `price`, traded `weight`, and gave each order `traded`.
pub spec fn is_fair(orders: [Order], price: Price?, weight: Int, traded: fn(Order) -> Int) -> Bool {
  chosen = price
    else return weight == 0 and every order in orders {
      traded(order) == 0 and tradable(orders, order.terms.limit) == 0
    }

  is_best_price(orders, chosen)
    and weight == tradable(orders, chosen)
    and weight > 0
    and is_fair_to(:lease_out, orders, chosen, traded)
    and is_fair_to(:take_on, orders, chosen, traded)
}

spec fn is_fair_to(side: Side, orders: [Order], price: Price, traded: fn(Order) -> Int) -> Bool {
  rivals = orders.filter(it => it.terms.side == side)
  rivals.sum(traded) == tradable(orders, price) and every order in rivals {
    0 <= traded(order) <= order.terms.kilograms
      and (traded(order) == 0 or is_within_limit(order, price))
      and every later in rivals {
        if goes_before(order, later) and traded(later) > 0 {
          traded(order) == order.terms.kilograms
        }
      }
  }
}

spec fn is_within_limit(order: Order, price: Price) -> Bool {
  if order.terms.side is :lease_out {
    price >= order.terms.limit
  } else {
    price <= order.terms.limit
  }
}

// A chart has each offered price once, from the lowest up, with the supply and demand there.
pub spec fn is_chart_of(chart: [Level], orders: [Order]) -> Bool {
  (every order in orders { chart.any(level => level.price == order.terms.limit) })
    and (every level in chart { orders.any(order => order.terms.limit == level.price) })
    and (every j in 0..chart.size {
      every i in 0..j { chart[i].price < chart[j].price }
    })
    and every level in chart {
      level.supply == supply(orders, level.price) and level.demand == demand(orders, level.price)
    }
}

// ## Settling

// Returns none if no offers meet.
pub fn settle(orders: [Order]) -> Settlement? {
  claim (result is none) == (every order in orders { tradable(orders, order.terms.limit) == 0 })
  claim if result is some(settled) { is_settlement_of(settled, orders) }

  // No quota is made or lost, and nobody trades at a price that's worse than their limit.
  claim if result is some(Settlement { price, leased_out, taken_on }) {
    leased_out.sum(it => it.kilograms) == taken_on.sum(it => it.kilograms)
      and leased_out.all(it => it.kilograms == 0 or price >= it.order.terms.limit)
      and taken_on.all(it => it.kilograms == 0 or price <= it.order.terms.limit)
  }

  price = try best_price(orders)
  Settlement {
    price,
    leased_out: fill_side(orders, :lease_out, price),
    taken_on: fill_side(orders, :take_on, price),
  }
}

// ## Finding the price

fn willing(terms: Terms, price: Price) -> Int {
  if terms.accepts(price) { terms.kilograms } else { 0 }
}

// The kilograms that one side would trade at this price.
fn offered_at(orders: [Order], side: Side, price: Price) -> Int {
  claim result == if side is :lease_out { supply(orders, price) } else { demand(orders, price) }

  orders.sum(order => if order.terms.side == side { willing(order.terms, price) } else { 0 })
}

fn weight_at(orders: [Order], price: Price) -> Int {
  claim result == tradable(orders, price) and result >= 0

  min(offered_at(orders, :lease_out, price), offered_at(orders, :take_on, price))
}

// Each price that was offered, once, from the lowest up.
fn offered_prices(orders: [Order]) -> List<Price> {
  claim every order in orders { result.has(order.terms.limit) }
  claim every price in result { orders.any(order => order.terms.limit == price) }
  claim every j in 0..result.size {
    every i in 0..j { result[i] < result[j] }
  }

  var prices = List<Price>()
  for price in Set.of(orders.map(order => order.terms.limit)) { prices.push(price) }
  prices.sort()
  prices
}

fn best_price(orders: [Order]) -> Price? {
  claim if result is some(price) {
    is_best_price(orders, price) and tradable(orders, price) > 0
  } else {
    every order in orders { tradable(orders, order.terms.limit) == 0 }
  }

  best = copy (try levels(orders).min_by(it => (-it.tradable(), it.price.units)))
  if best.tradable() > 0 { best.price } else { none }
}

// Supply and demand at each price that was offered, from the lowest up.
pub fn levels(orders: [Order]) -> List<Level> {
  claim is_chart_of(result, orders)

  // Adding up all the orders again at each price would take seconds for a large fleet.
  (leasing, taking) = (weights_by_limit(orders, :lease_out), weights_by_limit(orders, :take_on))
  prices = offered_prices(orders)
  var chart = List<Level>(), on_offer = 0, wanted = offered_at(orders, :take_on, 0.01)
  proof if prices.size > 0 { at_lowest_price(orders, prices[0]) }
  for at, price in prices {
    invariant chart.map(it => it.price) == prices[..at]
    invariant every level in chart {
      level.supply == supply(orders, level.price) and level.demand == demand(orders, level.price)
    }

    invariant if at < prices.size {
      on_offer + with_limit(orders, :lease_out, prices[at]) == supply(orders, prices[at])
        and wanted == demand(orders, prices[at])
    }

    proof if at + 1 < prices.size { at_next_price(orders, price, prices[at + 1]) }
    on_offer += leasing.get(price) else 0
    chart.push(Level { price, supply: on_offer, demand: wanted })
    wanted -= taking.get(price) else 0
  }

  chart
}

// The kilograms that one side has offered with each limit.
fn weights_by_limit(orders: [Order], side: Side) -> Map<Price, Int> {
  claim every price: Price {
    (result.get(price) else 0) == with_limit(orders, side, price)
  }

  var weights = Map<Price, Int>()
  for order in orders {
    if order.terms.side == side {
      weights.get_or_insert(order.terms.limit, 0) += order.terms.kilograms
    }
  }

  weights
}

spec fn with_limit(orders: [Order], side: Side, price: Price) -> Int {
  orders.sum(it => if it.terms.side == side and it.terms.limit == price {
    it.terms.kilograms
  } else {
    0
  })
}

proof fn at_lowest_price(orders: [Order], price: Price) {
  require every order in orders { order.terms.limit >= price }
  claim supply(orders, price) == with_limit(orders, :lease_out, price)
  claim demand(orders, price) == demand(orders, 0.01)
}

proof fn at_next_price(orders: [Order], price: Price, next: Price) {
  require price < next
  require every order in orders { order.terms.limit <= price or order.terms.limit >= next }
  claim supply(orders, next) == supply(orders, price) + with_limit(orders, :lease_out, next)
  claim demand(orders, next) == demand(orders, price) - with_limit(orders, :take_on, price)
}

// ## Filling the orders

fn fill_side(orders: [Order], side: Side, price: Price) -> List<Fill> {
  claim is_filled_fairly(result, orders, side, price)
  claim every fill in result { fill.order.terms.side == side }

  fill_in_turn(queue(orders, side), price, weight_at(orders, price))
}

// Shares what a boat holds among its own orders to lease out, in the turn that they'd be filled.
pub fn share_out(held: Int, own: [Order]) -> List<Fill> {
  require held >= 0
  claim is_permutation(result.map(it => it.order), own.filter(it => it.terms.side is :lease_out))
  claim result.sum(it => it.kilograms) == min(held, result.sum(it => it.order.terms.kilograms))
  claim result.all(it => 0 <= it.kilograms <= it.order.terms.kilograms) and is_in_turn(result)

  // Every order to lease out accepts the highest price that there is.
  fill_in_turn(queue(own, :lease_out), 1_000, held)
}

// One side's orders, with the best price first, and then the earliest.
fn queue(orders: [Order], side: Side) -> List<Order> {
  claim is_permutation(result, orders.filter(it => it.terms.side == side))
  claim every order in result { order.terms.side == side }
  claim every j in 0..result.size {
    every i in 0..=j { not goes_before(result[j], result[i]) }
  }

  orders.filter(order => order.terms.side == side).sorted_by(order => {
    pence = order.terms.limit.units
    (if side is :lease_out { pence } else { -pence }, order.place)
  })
}

// Hands out `weight` from the front of the queue, to the orders that accept the price.
fn fill_in_turn(queued: [Order], price: Price, weight: Int) -> List<Fill> {
  proved require weight >= 0
  claim result.map(it => it.order) == queued
  claim result.sum(it => it.kilograms) == min(weight, queued.sum(it => willing(it.terms, price)))
  claim every fill in result { 0 <= fill.kilograms <= willing(fill.order.terms, price) }
  claim every j in 0..result.size {
    every i in 0..j {
      result[j].kilograms == 0 or result[i].kilograms == willing(result[i].order.terms, price)
    }
  }

  var fills = List<Fill>(), left = weight
  for order in queued {
    kilograms = min(left, willing(order.terms, price))
    fills.push(Fill { order, kilograms })
    left -= kilograms
  }

  fills
}

// ## Lemmas for the code that saves a settlement

// If what's recorded of each order is what the settlement gave it, that record is fair too.
pub proof fn record_is_fair(orders: [Order], settled: Settlement, recorded: fn(Order) -> Int) {
  require is_settlement_of(settled, orders)
  require every fill in settled.fills() { recorded(fill.order) == fill.kilograms }

  claim is_fair(orders, settled.price, settled.taken_on.sum(it => it.kilograms), recorded)

  // The same argument serves each side.
  side_is_recorded(orders, settled.leased_out, :lease_out, settled.price, recorded)
  side_is_recorded(orders, settled.taken_on, :take_on, settled.price, recorded)
}

proof fn side_is_recorded(
  orders: [Order],
  fills: [Fill],
  side: Side,
  price: Price,
  recorded: fn(Order) -> Int,
) {
  require is_filled_fairly(fills, orders, side, price)
  require every fill in fills { recorded(fill.order) == fill.kilograms }
  claim is_fair_to(side, orders, price, recorded)

  rivals = orders.filter(it => it.terms.side == side)
  permutation_sum(fills.map(it => it.order), rivals, recorded)
}

pub proof fn each_order_has_one_fill(orders: [Order], settled: Settlement) {
  require is_settlement_of(settled, orders)
  require orders.all_distinct(it => it.id)
  claim settled.fills().all_distinct(it => it.order.id)
  claim every fill in settled.fills() { orders.has(fill.order) }

  prove is_permutation(settled.fills().map(it => it.order), orders)
}
