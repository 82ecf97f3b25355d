import test_tabs { css }
import server/scenarios { anonymous }
import ./helpers {
  cancel_round, close_round, deduct, expect_search_finds_all, Fleet, fleet_without_quota, grant,
  impose, lease, open_round, Reader, restore, search, table_rows, Traders, traders_in_open_round,
  traders_with_offers, want,
}
import ./main { play }
import ./offers

with scenarios

test "an officer sees how many boats have offered, and after closing sees every offer"
    with test_tabs {
  play(() => {
    Traders { office, ann, .. } = traders_with_offers()
    ann.send(Server.offers.make(1, lease(5, 9.00)))
    tab = office.open_tab("/rounds/1")
    expect tab.texts(css(".turnout")) == ["3 boats have made offers."]
    tab.click("Close it now")
    tab.click("Close and settle")
    expect table_rows(tab, "Offers") == [
      "ann's boat (PD ann) | 1 | Lease out | £2.00 | 500 kg | 500 kg | 500 kg | Receives £1,250.00",
      "bo's boat (PD bo) | 2 | Lease out | £2.50 | 400 kg | 400 kg | 300 kg | Receives £750.00",
      "bo's boat (PD bo) | 3 | Lease out | £3.20 | 300 kg | 300 kg | 0 kg | –",
      "cy's boat (PD cy) | 4 | Take on | £3.00 | 600 kg | 600 kg | 600 kg | Pays £1,500.00",
      "cy's boat (PD cy) | 5 | Take on | £2.50 | 200 kg | 200 kg | 200 kg | Pays £500.00",
      "cy's boat (PD cy) | 6 | Take on | £2.00 | 900 kg | 900 kg | 0 kg | –",
      "ann's boat (PD ann) | 7 | Lease out | £9.00 | 5 kg | 5 kg | 0 kg | –",
    ]
    expect not ann.open_tab("/rounds/1", browser: "ann").is_visible("Every offer")
  })
}

test "the table's search finds who pays or receives, and sums as they're shown" with test_tabs {
  play(() => {
    Fleet { office, tern, skua, petrel } = fleet_without_quota()
    grant(office, "tern", 1, 300)
    grant(office, "skua", 1, 1_000)
    round = open_round(office, 1)
    tern.send(Server.offers.make(round, lease(300, 9.50)))
    skua.send(Server.offers.make(round, lease(1_000, 2.00)))
    petrel.send(Server.offers.make(round, want(1_200, 10.25)))
    petrel.send(Server.offers.make(round, want(50, 100.00)))
    close_round(office, round)

    tab = office.open_tab("/rounds/{round}")
    rows = table_rows(tab, "Offers")
    expect rows.map(row => row.cut(' ').0) == ["Tern", "Skua", "Petrel", "Petrel"]
    expect search(tab, "Offers", "Pays") == rows[2..]
    expect search(tab, "Offers", "Receives") == rows[..2]
    for typed in ["£9.50", "9.50"] { expect search(tab, "Offers", typed).has(rows[0]) }
    expect search(tab, "Offers", "£11,400.00") == [rows[2]]
  })
}

test "the table's search finds an offer by all that it shows" with test_tabs {
  set_time_limit(2m)
  play(() => {
    Traders { office, cy, .. } = traders_with_offers()
    cy.send(Server.offers.make(1, want(1_200, 1_000.00)))
    deduct(office, "bo", 500)
    close_round(office, 1)
    expect_search_finds_all(each(Reader.all).tab("admin", "/rounds/1"), "Offers")
  })
}

test "the spreadsheet says what each boat pays or receives" {
  play(() => {
    Traders { office, ann, cy, .. } = traders_in_open_round()
    ann.send(Server.offers.make(1, lease(500, 2.00)))
    cy.send(Server.offers.make(1, want(300, 2.40)))
    close_round(office, 1)
    lines = office.get("/rounds/1/offers.csv").body.replace("\"", "").lines()
    expect lines[1..] == [
      "ann's boat,PD ann,Lease out,2.00,500,300,0.00,600.00,500,",
      "cy's boat,PD cy,Take on,2.40,300,300,600.00,0.00,300,",
    ]
  })
}

test "the table and the spreadsheet say how much of a cut offer stood, and why" with test_tabs {
  play(() => {
    Traders { office, ann, cy, .. } = traders_in_open_round()
    ann.send(Server.offers.make(1, lease(1_000, 2.00)))
    cy.send(Server.offers.make(1, want(1_000, 3.00)))
    deduct(office, "ann", 800)
    close_round(office, 1)
    grant(office, "ann", 1, 5_000)  // This is too late to change what stood.

    expect table_rows(office.open_tab("/rounds/1"), "Offers") == [
      "ann's boat (PD ann) | 1 | Lease out | £2.00 | 1,000 kg | 200 kg The boat held too little at closing | 200 kg | Receives £400.00",
      "cy's boat (PD cy) | 2 | Take on | £3.00 | 1,000 kg | 1,000 kg | 200 kg | Pays £400.00",
    ]
    lines = office.get("/rounds/1/offers.csv").body.replace("\"", "").lines()
    expect lines[0].ends_with(",Receives (GBP),Stood (kg),Why cut")
    expect lines[1..] == [
      "ann's boat,PD ann,Lease out,2.00,1000,200,0.00,400.00,200,The boat held too little at closing",
      "cy's boat,PD cy,Take on,3.00,1000,200,400.00,0.00,1000,",
    ]
  })
}

test "a closed round stays as it stood, whatever then happens to its owners' accounts" {
  play(() => {
    office = traders_with_offers().office
    impose(office, "ann", :disabled)
    close_round(office, 1)
    shown = (office.send(Server.market.round(1)), office.send(Server.market.chart(1)))
    _ = restore(office, "ann")
    impose(office, "bo", :disabled)

    expect (office.send(Server.market.round(1)), office.send(Server.market.chart(1))) == shown
    expect office.get("/rounds/1/offers.csv").body.replace("\"", "").lines()[1..3] == [
      "ann's boat,PD ann,Lease out,2.00,500,0,0.00,0.00,0,Lapsed: the owner's account was disabled at closing",
      "bo's boat,PD bo,Lease out,2.50,400,400,0.00,1000.00,400,",
    ]
  })
}

test "an officer can't read the offers of an open or a canceled round" {
  play(() => {
    office = traders_with_offers().office
    if each(false, true) { cancel_round(office, 1) }

    expect office.send(Server.book.entries(1)) fails e and e.message.contains("stay sealed")
    expect office.get("/rounds/1/offers.csv").status() == 403
  })
}

test "an owner or a visitor can't read everyone's offers, even after closing" {
  play(() => {
    Traders { office, ann, .. } = traders_with_offers()
    expect ann.send(Server.book.turnout(1)) fails e and e.kind is :forbidden
    close_round(office, 1)
    expect ann.send(Server.book.entries(1)) fails e and e.kind is :forbidden
    expect ann.get("/rounds/1/offers.csv").status() == 403
    expect anonymous().get("/rounds/1/offers.csv").status() == 401
  })
}
