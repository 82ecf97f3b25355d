import test_tabs { css }
import server/scenarios { anonymous }
import ./helpers { busy_harbor, close_round, harbor, Harbor, lease, table_rows, want }
import ./main { play }
import ./offers

with scenarios

test "a visitor sees a round's chart and its figures, once it has closed" with test_tabs {
  play(() => {
    office = busy_harbor().office
    expect anonymous().send(Server.market.chart(1)).is_empty()
    close_round(office, 1)
    tab = anonymous().open_tab("/rounds/1")
    expect tab.texts(css(".reasoning")) == [
      "At £2.50, 900 kg were on offer and 800 kg were wanted. Every other offered price would have traded less.",
    ]

    // Across, 1% is 20 kg. Down from £3.50 at the top, 1% is 2p.
    expect tab.texts(css(".weight-tick")) == ["0", "500", "1,000", "1,500", "2,000"]
    expect tab.texts(css(".price-tick")) == ["£1.50", "£2.00", "£2.50", "£3.00", "£3.50"]
    expect tab.attribute(css("polyline.lease_out"), "points")
      == "0.0,75.0 25.0,75.0 25.0,50.0 45.0,50.0 45.0,15.0 60.0,15.0 60.0,0.0"
    expect tab.attribute(css("polyline.take_on"), "points")
      == "0.0,25.0 30.0,25.0 30.0,50.0 40.0,50.0 40.0,75.0 85.0,75.0 85.0,100.0"
    expect tab.texts(css(".crossing")) == ["800 kg at £2.50"]
    expect tab.attribute(css(".crossing"), "style") == "width: 40%; height: 50%;"

    tab.click("See the figures at each price")
    expect table_rows(tab, "Prices") == [
      "£2.00 | 500 kg | 1,700 kg | 500 kg",
      "£2.50 | 900 kg | 800 kg | 800 kg",
      "£3.00 | 900 kg | 600 kg | 600 kg",
      "£3.20 | 1,200 kg | 0 kg | 0 kg",
    ]
    expect tab.texts(css(".chosen-price")) == ["£2.50"]
  })
}

test "a tie between prices is explained" with test_tabs {
  play(() => {
    Harbor { office, ann, cy, .. } = harbor()
    ann.send(Server.offers.make(1, lease(100, 2.00)))
    cy.send(Server.offers.make(1, want(100, 5.00)))
    close_round(office, 1)
    expect cy.open_tab("/rounds/1")
      .has_text(css(".reasoning"), "it's the lowest of those that trade as much")
  })
}

test "a round with no offers has no chart" with test_tabs {
  play(() => {
    close_round(harbor().office, 1)
    tab = anonymous().open_tab("/rounds/1")
    expect tab.has_text(css("main"), "No offers met") and tab.count(css("figure")) == 0
  })
}
