import test_tabs { css }
import server/scenarios { anonymous, wait }
import ./account { joined, signed_in }
import ./helpers {
  add_species, cancel_round, close_round, expect_search_finds_all, lease, open_round, Reader,
  search, table_rows, Traders, traders_in_open_round, traders_with_offers, want,
}
import ./main { play }
import ./offers

with scenarios

test "a visitor sees a round's chart and its figures, once it has closed" with test_tabs {
  play(() => {
    office = traders_with_offers().office
    expect anonymous().send(Server.market.chart(1)).is_empty()
    close_round(office, 1)
    tab = anonymous().open_tab("/rounds/1")
    expect tab.texts(css(".reasoning")) == [
      "At £2.50, 900 kg were on offer and 800 kg were wanted. Every other offered price would have traded less.",
    ]

    // Across, 1% is 20 kg. Down from £3.50 at the top, 1% is 2p.
    expect tab.texts(css(".weight-tick")) == ["0", "500", "1,000", "1,500", "2,000"]
    expect tab.texts(css(".price-tick")) == ["£1.50", "£2.00", "£2.50", "£3.00", "£3.50"]
    expect tab.attribute(css("polyline.lease_out"), "points")
      == "0.0,75.0 25.0,75.0 25.0,50.0 45.0,50.0 45.0,15.0 60.0,15.0 60.0,0.0"
    expect tab.attribute(css("polyline.take_on"), "points")
      == "0.0,25.0 30.0,25.0 30.0,50.0 40.0,50.0 40.0,75.0 85.0,75.0 85.0,100.0"
    expect tab.texts(css(".settled")) == ["Traded: 800 kg at £2.50"]
    expect tab.attribute(css(".crossing"), "style") == "width: 40%; height: 50%;"

    tab.click("See the figures at each price")
    expect table_rows(tab, "Prices") == [
      "£2.00 | 500 kg | 1,700 kg | 500 kg",
      "£2.50 | 900 kg | 800 kg | 800 kg",
      "£3.00 | 900 kg | 600 kg | 600 kg",
      "£3.20 | 1,200 kg | 0 kg | 0 kg",
    ]
    expect tab.texts(css(".chosen-price")) == ["£2.50"]
  })
}

test "a tie between prices is explained" with test_tabs {
  play(() => {
    Traders { office, ann, cy, .. } = traders_in_open_round()
    ann.send(Server.offers.make(1, lease(100, 2.00)))
    cy.send(Server.offers.make(1, want(100, 5.00)))
    close_round(office, 1)
    expect cy.open_tab("/rounds/1")
      .has_text(css(".reasoning"), "it's the lowest of those that trade as much")
  })
}

test "a round with no offers has no chart" with test_tabs {
  play(() => {
    close_round(traders_in_open_round().office, 1)
    tab = anonymous().open_tab("/rounds/1")
    expect tab.has_text(css("main"), "No offers met") and tab.count(css("figure")) == 0
  })
}

// Cod goes for £2.50, is canceled, goes for £3.10 and then £2.90, and is open again. Hake has one
// round, with no trade.
fn six_rounds() -> Traders {
  people = traders_with_offers()
  wait(24h)
  cancel_round(people.office, open_round(people.office, 1))
  prices: List<Price> = [3.10, 2.90]
  for price in prices {
    number = open_round(people.office, 1)
    people.cy.send(Server.offers.make(number, lease(40, price)))
    people.bo.send(Server.offers.make(number, want(70, 4.00)))
    wait(24h)
  }

  close_round(people.office, open_round(people.office, add_species(people.office, "Hake")))
  _ = open_round(people.office, 1)
  people
}

test "the results list every round that's over, with the owner's own part in each" with test_tabs {
  play(() => {
    people = six_rounds()
    expect table_rows(people.cy.open_tab("/results"), "Results") == [
      "Hake | 5 | Mar 4, 2027 | No trade | 0 kg | –",
      "Cod | 4 | Mar 4, 2027 | £2.90 | 40 kg | Leased out 40 kg",
      "Cod | 3 | Mar 3, 2027 | £3.10 | 40 kg | Leased out 40 kg",
      "Cod | 2 | Mar 2, 2027 | Canceled | 0 kg | –",
      "Cod | 1 | Mar 2, 2027 | £2.50 | 800 kg | Took on 800 kg",
    ]
    expect table_rows(anonymous().open_tab("/results", browser: "visitor"), "Results")[4]
      == "Cod | 1 | Mar 2, 2027 | £2.50 | 800 kg"
  })
}

test "an owner who is watching the results gets their own column with their first trade"
    with test_tabs {
  play(() => {
    Traders { office, ann, .. } = traders_with_offers()
    close_round(office, open_round(office, add_species(office, "Hake")))
    tab = ann.open_tab("/results")
    expect search(tab, "Results", "kg") == ["Hake | 2 | Mar 1, 2027 | No trade | 0 kg"]
    close_round(office, 1)
    wait(5s)
    expect table_rows(tab, "Results") == [
      "Hake | 2 | Mar 1, 2027 | No trade | 0 kg | –",
      "Cod | 1 | Mar 1, 2027 | £2.50 | 800 kg | Leased out 500 kg",
    ]
    expect search(tab, "Results", "Leased").size == 1
  })
}

test "the results' search finds the round that was canceled" with test_tabs {
  play(() => {
    tab = six_rounds().office.open_tab("/results")
    expect search(tab, "Results", "Canceled") == ["Cod | 2 | Mar 2, 2027 | Canceled | 0 kg"]
  })
}

test "the results' search finds a round by all that it shows" with test_tabs {
  set_time_limit(2m)
  play(() => {
    _ = six_rounds()
    expect_search_finds_all(each(Reader.all).tab("cy", "/results"), "Results")
  })
}

test "the market shows each species' latest price, and how it has moved" with test_tabs {
  play(() => {
    tab = six_rounds().ann.open_tab("/")
    expect tab.texts(css(".price-tile h3, .price-tile p, .price-change"))
      == ["Cod", "£2.90 per kg", "▼ Down £0.20 from last time", "40 kg traded on Mar 4, 2027"]
    expect tab.attribute(css(".sparkline polyline"), "points") == "0,30 50,0 100,10"
    tab.click("Cod")
    expect tab.texts(css(".recent-prices dd")) == ["£2.90", "£3.10", "£2.50"]
  })
}

test "one species' offers, quota and prices don't show on another's round" with test_tabs {
  play(() => {
    Traders { office, ann, .. } = six_rounds()
    wait(1m)
    hake_round = open_round(office, 2)
    ann.send(Server.offers.make(6, lease(10, 2.00)))
    tab = ann.open_tab("/")
    expect tab.texts(css(".round-tile h3, .round-tile .badge"))
      == ["Cod", "You've made 1 offer", "Hake"]
    tab.visit("/rounds/{hake_round}")
    expect tab.texts(css(".position dd")) == ["0 kg", "0 kg", "0 kg"]
    expect not tab.is_visible("Recent prices") and not tab.is_visible("Your offers")
  })
}

test "on a new exchange, the market tells each person what comes next" with test_tabs {
  play(() => {
    expect joined("ann").open_tab("/").has_text(css(".alert"), "registered your boat")
    expect signed_in("admin").open_tab("/", browser: "office").texts(css(".alert a"))
      == ["list a species", "1 owner is waiting for a boat to be registered"]
  })
}

test "a new exchange has no results" with test_tabs {
  play(() => {
    expect anonymous().open_tab("/results").is_visible("No round has closed yet.")
  })
}
