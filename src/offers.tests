import test_tabs { BrowserTab, css }
import server/scenarios { TestClient, anonymous, becomes_true, wait }
import ./account { joined }
import ./helpers {
  cancel_round, close_round, deduct, lease, Traders, traders_in_open_round, traders_with_offers,
  want,
}
import ./main { play }

with scenarios

pub fn offers_of(owner: TestClient) -> List<Offer> {
  owner.send(Server.offers.position(1))?.offers else []
}

// ## Through the page

pub fn fill_in_offer(tab: BrowserTab, side: Str, kilograms: Str, limit: Str) {
  tab.click(side)
  tab.type("Kilograms", kilograms)
  tab.type(
    if side == "Lease out" { "Lowest price, in £ per kg" } else { "Highest price, in £ per kg" },
    limit,
  )
}

test "an owner makes, changes and withdraws offers, and sees what they've committed"
    with test_tabs {
  play(() => {
    tab = traders_in_open_round().ann.open_tab("/rounds/1")
    fill_in_offer(tab, "Lease out", "600", "2.50")
    expect tab.texts(css("output")) == ["If it's all filled, you'll receive at least £1,500.00."]
    tab.click("Make a sealed offer")
    fill_in_offer(tab, "Take on", "250", "1.10")
    expect tab.texts(css("output")) == ["If it's all filled, you'll pay at most £275.00."]
    tab.click("Make a sealed offer")
    expect tab.texts(css(".offers strong"))
      == ["Lease out 600 kg at £2.50 or more", "Take on 250 kg at £1.10 or less"]
    expect tab.texts(css(".position dd")) == ["1,000 kg", "600 kg", "400 kg"]

    tab.click("Market")
    expect tab.texts(css(".tile .badge")) == ["You've made 2 offers"]
    tab.click("Cod")
    tab.click("Change: Lease out 600 kg at £2.50 or more")
    tab.type(css("dialog [inputmode=numeric]"), "900")
    tab.click("Save")
    tab.click("Withdraw: Take on 250 kg at £1.10 or less")
    tab.click("Withdraw it")
    expect tab.texts(css(".offers strong")) == ["Lease out 900 kg at £2.50 or more"]
    expect tab.texts(css(".position dd")) == ["1,000 kg", "900 kg", "100 kg"]
  })
}

fn warning(excess: Str) -> List<Text> {
  [
    "You've offered to lease out {excess} more than your boat holds. At closing, your offers will be cut to what it then holds, from the highest limit down.",
  ]
}

test "an owner who is watching is warned when a deduction leaves their offer short" with test_tabs {
  play(() => {
    Traders { office, ann, .. } = traders_in_open_round()
    ann.send(Server.offers.make(1, lease(1_000, 2.00)))
    tab = ann.open_tab("/rounds/1")
    expect tab.count(css(".alert")) == 0
    deduct(office, "ann", 800)
    expect becomes_true(5s, () => tab.texts(css(".alert")) == warning("800 kg"))
    expect tab.texts(css(".position dd")) == ["200 kg", "1,000 kg", "0 kg"]
  })
}

test "an owner whose offers are short can take on, withdraw, and make them fit" with test_tabs {
  play(() => {
    Traders { office, ann, .. } = traders_in_open_round()
    for terms in [lease(600, 2.00), lease(400, 2.50)] { ann.send(Server.offers.make(1, terms)) }
    deduct(office, "ann", 900)
    shrink = Server.offers.change(1, 1, Edit.of(lease(600, 2.00), lease(100, 2.00)))
    expect ann.send(shrink) fails e and e.message == "You have 0 kg left to lease out."
    ann.send(Server.offers.make(1, want(500, 1.50)))

    tab = ann.open_tab("/rounds/1")
    expect tab.texts(css(".alert")) == warning("900 kg")
    tab.click("Withdraw: Lease out 400 kg at £2.50 or more")
    tab.click("Withdraw it")
    expect tab.texts(css(".alert")) == warning("500 kg")
    _ = ann.send(shrink)
    expect becomes_true(5s, () => tab.count(css(".alert")) == 0)
  })
}

test "a mistake in an offer is explained, and what was typed stays" with test_tabs {
  (kilograms, limit, message) = each(
    ("0", "2", "Enter a whole number of kilograms, from 1 to 10,000,000."),
    ("10", "0", "Enter a price from £0.01 to £1,000."),
    ("1001", "2", "You have 1,000 kg left to lease out."),
  )
  play(() => {
    ann = traders_in_open_round().ann
    tab = ann.open_tab("/rounds/1")
    fill_in_offer(tab, "Lease out", kilograms, limit)
    tab.click("Make a sealed offer")
    expect tab.is_visible(message) and tab.value("Kilograms") == kilograms
    expect offers_of(ann).is_empty()
  })
}

test "an offer is made once, whatever the network does" with test_tabs {
  play(() => {
    ann = traders_in_open_round().ann
    tab = ann.open_tab("/rounds/1")
    fill_in_offer(tab, "Lease out", "100", "2")
    tab.set_network(each(:lost_request(1), :lost_reply(1), :repeat(5s)))
    tab.click("Make a sealed offer")
    wait(45s)
    expect offers_of(ann).size == 1 and tab.value("Kilograms") == ""
  })
}

test "an offer that arrives just too late is refused, and its owner is told" with test_tabs {
  play(() => {
    Traders { office, ann, .. } = traders_in_open_round()
    tab = ann.open_tab("/rounds/1")
    fill_in_offer(tab, "Lease out", "100", "2")
    tab.set_network(:late_request(2s))
    tab.click("Make a sealed offer")
    close_round(office, 1)
    wait(5s)
    expect tab.has_text(css("body"), "Round 1 has closed.") and offers_of(ann).is_empty()
    expect not tab.has_text(css("body"), "Your offer is in")
  })
}

test "a weight can be typed as the page writes it" with test_tabs {
  play(() => {
    ann = traders_in_open_round().ann
    tab = ann.open_tab("/rounds/1")
    fill_in_offer(tab, "Lease out", "1,000", "2.5")
    tab.click("Make a sealed offer")
    expect offers_of(ann).map(it => it.terms) == [lease(1_000, 2.50)]
  })
}

test "those who can't make an offer get no form, and are told why" with test_tabs {
  play(() => {
    office = traders_in_open_round().office
    (client, words) = each(
      (anonymous(), "Sign in to make an offer"),
      (joined("di"), "once the office has registered your boat"),
      (office, "Run this round"),
    )
    tab = client.open_tab("/rounds/1")
    expect tab.has_text(css("main"), words) and not tab.is_visible("Make a sealed offer")
  })
}

// ## Without the page

test "an owner's offers together can't lease out more than they hold" {
  play(() => {
    ann = traders_in_open_round().ann
    ann.send(Server.offers.make(1, lease(600, 2.00)))
    expect ann.send(Server.offers.make(1, lease(401, 3.00))) fails e
      and e.message == "You have 400 kg left to lease out."

    // An offer that's being changed doesn't count against itself.
    _ = ann.send(Server.offers.change(1, 1, Edit.of(lease(600, 2.00), lease(1_000, 2.00))))
    expect ann.send(Server.offers.make(1, lease(1, 3.00))) fails _
    ann.send(Server.offers.withdraw(Seen.of(offers_of(ann)[0])))
    ann.send(Server.offers.make(1, lease(1_000, 3.00)))
  })
}

test "an owner can be on both sides, unless that could trade with themselves" {
  play(() => {
    ann = traders_in_open_round().ann
    ann.send(Server.offers.make(1, lease(100, 3.00)))
    expect ann.send(Server.offers.make(1, want(100, 3.00))) fails e
      and e.message == "That could trade with your own offer. Choose a limit below £3.00."
    ann.send(Server.offers.make(1, want(100, 2.99)))
    expect ann.send(Server.offers.make(1, lease(100, 2.50))) fails e
      and e.message.ends_with("above £2.99.")
  })
}

test "an eleventh offer is refused" {
  play(() => {
    cy = traders_in_open_round().cy
    for _ in 0..10 { cy.send(Server.offers.make(1, want(10, 2.00))) }
    expect cy.send(Server.offers.make(1, want(10, 2.00))) fails e
      and e.message.contains("10 offers")
  })
}

test "a visitor, an officer and someone with no boat can't make an offer" {
  play(() => {
    (office, offer) = (traders_in_open_round().office, Server.offers.make(1, want(10, 2.00)))
    expect anonymous().send(offer) fails e and e.kind is :signed_out
    expect office.send(offer) fails e and e.message.starts_with("Officers run the exchange")
    expect joined("di").send(offer) fails e and e.message.contains("registered your boat")
  })
}

test "nobody changes or withdraws another's offer, or their own from an old screen" {
  play(() => {
    Traders { ann, bo, .. } = traders_in_open_round()
    ann.send(Server.offers.make(1, lease(600, 2.00)))
    withdraw = Server.offers.withdraw(Seen.of(offers_of(ann)[0]))
    cheapen = Server.offers.change(1, 1, Edit.of(lease(600, 2.00), lease(600, 0.01)))
    expect bo.send(withdraw) fails e and e.kind is :not_found
    expect bo.send(cheapen) fails e and e.kind is :not_found

    _ = ann.send(Server.offers.change(1, 1, Edit.of(lease(600, 2.00), lease(500, 2.10))))
    expect ann.send(withdraw) fails e and e.code == "changed_elsewhere"
    expect ann.send(cheapen) fails e and e.code == "changed_elsewhere"
    expect offers_of(ann).map(it => it.terms) == [lease(500, 2.10)]
  })
}

test "an offer can't be made, changed or withdrawn once its round is over" {
  play(() => {
    Traders { office, ann, .. } = traders_in_open_round()
    ann.send(Server.offers.make(1, lease(600, 2.00)))
    seen = Seen.of(offers_of(ann)[0])
    refusal = each("Round 1 has closed.", "Round 1 has been canceled.")
    if refusal.contains("closed") { wait(24h) } else { cancel_round(office, 1) }

    expect ann.send(Server.offers.make(1, lease(1, 2.00))) fails e and e.message == refusal
    expect ann.send(Server.offers.change(1, 1, Edit.of(lease(600, 2.00), lease(1, 2.00)))) fails e
      and e.message == refusal
    expect ann.send(Server.offers.withdraw(seen)) fails e and e.message == refusal
  })
}

// ## After closing

test "each owner sees what became of their own offers, and why" with test_tabs {
  play(() => {
    Traders { office, ann, bo, cy } = traders_with_offers()
    close_round(office, 1)
    result = css(".own-result h2, .own-result small, .own-result .badge")
    expect ann.open_tab("/rounds/1", browser: "ann").texts(result) == [
      "You leased out 500 kg, and receive £1,250.00",
      "That's £250.00 better than your limit, in all.",
      "Filled",
    ]
    expect bo.open_tab("/rounds/1", browser: "bo").texts(result) == [
      "You leased out 300 kg, and receive £750.00",
      "The other side ran out at this price. The best-priced offers went first, then the earliest.",
      "300 kg filled",
      "The price was below your limit.",
      "Not filled",
    ]
    expect cy.open_tab("/rounds/1", browser: "cy").texts(result) == [
      "You took on 800 kg, and pay £2,000.00",
      "That's £300.00 better than your limit, in all.",
      "Filled",
      "The price was just at your limit.",
      "Filled",
      "The price was above your limit.",
      "Not filled",
    ]
    expect anonymous().open_tab("/rounds/1", browser: "visitor").texts(result).is_empty()
  })
}

test "an owner whose offer met no other is told so" with test_tabs {
  play(() => {
    Traders { office, ann, .. } = traders_in_open_round()
    ann.send(Server.offers.make(1, lease(600, 2.00)))
    close_round(office, 1)
    expect ann.open_tab("/rounds/1").texts(css(".own-result h2, .own-result small"))
      == ["You didn't trade in this round", "Nobody on the other side met your limit."]
  })
}

test "an owner whose offers were cut sees how much of each stood, and why" with test_tabs {
  play(() => {
    Traders { office, bo, .. } = traders_with_offers()
    deduct(office, "bo", 800)
    close_round(office, 1)
    expect bo.open_tab("/rounds/1")
        .texts(css(".own-result li strong, .own-result small, .own-result .badge"))
      == [
        "Lease out 400 kg at £2.50 or more",
        "The boat held too little at closing, so only 200 kg stood.",
        "The price was just at your limit.",
        "200 kg filled",
        "Lease out 300 kg at £3.20 or more",
        "The boat held too little at closing, so none of it stood.",
        "Not filled",
      ]
  })
}
