import ./helpers { lease, want }

// Settles offers that were made in this order, and returns the price and what each one traded.
fn outcome(offers: [Terms]) -> (Price?, List<Int>) {
  // The auction gets them back to front, so that it has to go by their places.
  orders = List
    .filled_by(offers.size, place => Order { id: place, place, terms: offers[place] })
    .reversed()
  var traded = List.filled(offers.size, 0)
  settlement = settle(orders) else return (none, traded)
  for fill in settlement.leased_out + settlement.taken_on {
    traded[fill.order.place] = fill.kilograms
  }

  (settlement.price, traded)
}

test "the price is the one that trades the most weight" {
  offers = [
    lease(500, 2.00), lease(400, 2.50), lease(300, 3.20), want(600, 3.00), want(200, 2.60),
    want(900, 2.20),
  ]
  expect outcome(offers) == (2.50, [500, 300, 0, 600, 200, 0])
}

test "of several prices that trade the same weight, the lowest is used" {
  expect outcome([want(100, 5.00), lease(100, 2.00), lease(50, 3.00)]) == (2.00, [100, 100, 0])
}

test "a better price goes before an earlier offer, which goes before a later one" {
  takers = [want(100, 2.00), want(100, 2.00), want(100, 3.00), lease(150, 2.00)]
  expect outcome(takers) == (2.00, [50, 0, 100, 150])
  leasers = [lease(100, 2.00), lease(100, 2.00), lease(100, 1.00), want(150, 2.00)]
  expect outcome(leasers) == (2.00, [50, 0, 100, 150])
}

test "there's no price if no offers meet" {
  expect outcome([]) == (none, [])
  expect outcome([lease(100, 2.00), lease(100, 1.00)]) == (none, [0, 0])
  expect outcome([lease(100, 2.01), want(100, 2.00)]) == (none, [0, 0])
}

test "the largest offers settle" {
  offers = [lease(10_000_000, 1_000.00), want(10_000_000, 1_000.00), lease(1, 0.01)]
  expect outcome(offers) == (1_000.00, [9_999_999, 10_000_000, 1])
}

// Few prices and small weights make ties common.
type Small = Int where 1 <= it <= 5

// This finds the price another way. It lines up each side one kilogram at a time, and pairs them
// off until a pair can't agree. The last kilogram that's leased out sets the price.
test "it agrees with pairing off single kilograms" (drawn: List<(Side, Small, Small)>) {
  offers =
    drawn.map(((side, kilograms, pence)) => Terms { side, kilograms, limit: Price.units(pence) })
  var leasing = List<(Int, Int)>(), taking = List<(Int, Int)>()
  for place, offer in offers {
    for _ in 0..offer.kilograms {
      match offer.side {
        :lease_out => leasing.push((offer.limit.units, place))
        :take_on => taking.push((-offer.limit.units, place))
      }
    }
  }

  leasing.sort()
  taking.sort()
  var price: Price? = none, traded = List.filled(offers.size, 0)
  for i in 0..min(leasing.size, taking.size) {
    (leaser, taker) = (leasing[i].1, taking[i].1)
    if offers[leaser].limit > offers[taker].limit { break }
    price = offers[leaser].limit
    traded[leaser] += 1
    traded[taker] += 1
  }

  expect outcome(offers) == (price, traded)
}

test "the chart has each offered price once, from the lowest up" {
  offers = [want(70, 3.00), lease(100, 2.50), want(5, 1.00), lease(20, 3.00), want(1, 2.50)]
  orders = List.filled_by(offers.size, place => Order { id: place, place, terms: offers[place] })
  expect levels(orders).map(it => (it.price, it.supply, it.demand))
    == [(1.00, 0, 76), (2.50, 100, 71), (3.00, 120, 70)]
  expect levels([]).is_empty()
}

test "a round with an offer at every price settles in good time" {
  orders = List.filled_by(100_000, i => {
    limit = Price.units(i + 1)
    Order { id: i, place: i, terms: if i % 2 == 0 { lease(10, limit) } else { want(10, limit) } }
  })

  expect settle(orders)?.price == 499.99 and levels(orders).size == 100_000
}
