import calls { Edit, Seen }
import tasks
import test_tabs { css }
import server/scenarios { TestClient, anonymous, becomes_true, kill, start, wait }
import ../share/terms { Side, Terms }
import ./helpers {
  Bar, cancel_round, close_round, deduct, grant, impose, lease, open_round, restore, seen_round,
  statement_lines, table_rows, Traders, traders_in_open_round, traders_with_offers, want,
}
import ./main { play }
import ./market
import ./offers { offers_of }
import ./rounds
import ./people { id_of }
import ./quota
import ./account { signed_in }
import ./book

with scenarios

fn traded(owner: TestClient) -> List<Int> { offers_of(owner).map(offer => offer.traded) }

fn held(owner: TestClient) -> Int? { owner.send(Server.offers.position(1))?.held }

fn price_and_weight(number: Int) -> (Price?, Int)? {
  :closed(outcome) = anonymous().send(Server.market.round(number)).status else return none
  (outcome.price, outcome.kilograms)
}

// Round 1's supply and demand at each price.
fn chart() -> List<(Price, Int, Int)> {
  anonymous().send(Server.market.chart(1)).map(it => (it.price, it.supply, it.demand))
}

test "a round closes by itself at its time, and quota moves" {
  play(() => {
    Traders { ann, bo, cy, .. } = traders_with_offers()
    wait(24h - 1m)
    expect price_and_weight(1) is none and held(ann) == 1_000
    wait(1m)
    expect price_and_weight(1) == (2.50, 800)
    expect (traded(ann), traded(bo), traded(cy)) == ([500], [300, 0], [600, 200, 0])
    expect (held(ann), held(bo), held(cy)) == (500, 700, 800)
  })
}

test "an officer closes a round early, and an owner who is watching sees the price" with test_tabs {
  play(() => {
    Traders { office, ann, .. } = traders_with_offers()
    (watcher, desk) = (ann.open_tab("/rounds/1"), office.open_tab("/rounds/1"))
    desk.click("Close it now")
    desk.click("Close and settle")
    expect becomes_true(5s, () => watcher.has_text(css("hgroup"), "Closed early by the office"))
    expect watcher.texts(css(".outcome dd")) == ["£2.50", "800 kg", "£2,000.00"]
    expect not watcher.is_visible("Make a sealed offer")
  })
}

test "a round that's closed early, and its trades, are dated when it closed" with test_tabs {
  play(() => {
    Traders { office, ann, cy, .. } = traders_in_open_round()
    close_round(office, 1)
    round = office.send(Server.rounds.open(1, Clock.now() + 24h * 4))
    ann.send(Server.offers.make(round, lease(500, 2.00)))
    cy.send(Server.offers.make(round, want(500, 2.00)))
    wait(24h * 2 + 5h)  // from Monday at 09:00 to Wednesday at 14:00
    close_round(office, round)

    expect ann.open_tab("/rounds/{round}")
      .has_text(css("main"), "Closed early by the office, on Mar 3, 2027, 2:00 PM")
    for owner in [ann, cy] {
      lines = statement_lines(owner)
      expect lines[0].cause == :traded(round, 2.00)
      expect "{lines[0].at}".starts_with("2027-03-03T14:00:")
    }
  })
}

test "an owner can't close a round, and an officer can't close one twice" {
  play(() => {
    Traders { office, ann, .. } = traders_with_offers()
    close = Server.rounds.close(seen_round(office, 1))
    expect ann.send(close) fails e and e.kind is :forbidden
    office.send(close)
    expect office.send(close) fails e and e.message == "Round 1 has closed."
    wait(25h)
    expect held(ann) == 500
  })
}

test "a round whose offers don't meet closes with no price" with test_tabs {
  play(() => {
    Traders { office, ann, cy, .. } = traders_in_open_round()
    ann.send(Server.offers.make(1, lease(500, 2.01)))
    cy.send(Server.offers.make(1, want(500, 2.00)))
    close_round(office, 1)
    expect price_and_weight(1) == (none, 0) and held(ann) == 1_000
    expect ann.open_tab("/rounds/1").has_text(css("main"), "No offers met")
  })
}

test "the earlier of two equal offers is filled first, unless it has been changed since" {
  play(() => {
    Traders { office, ann, bo, cy } = traders_in_open_round()
    bo.send(Server.offers.make(1, lease(300, 2.00)))
    ann.send(Server.offers.make(1, lease(300, 2.00)))
    cy.send(Server.offers.make(1, want(400, 2.00)))
    (resaved, expected) = each((lease(300, 2.00), [100, 300]), (lease(301, 2.00), [300, 100]))
    _ = bo.send(Server.offers.change(1, 1, Edit.of(lease(300, 2.00), resaved)))
    close_round(office, 1)
    expect traded(ann) + traded(bo) == expected
  })
}

test "what's deducted while a round is open isn't leased out as well" {
  play(() => {
    Traders { office, ann, cy, .. } = traders_in_open_round()
    ann.send(Server.offers.make(1, lease(1_000, 2.00)))
    cy.send(Server.offers.make(1, want(1_000, 3.00)))

    // Bo has made no offer, and the words are the same.
    for name in ["ann", "bo"] {
      expect deduct(office, name, 1_001) fails e
        and e.message == "This boat holds only 1,000 kg of Cod."
    }

    deduct(office, "ann", 800)
    expect offers_of(ann).map(it => it.terms) == [lease(1_000, 2.00)]
    close_round(office, 1)
    expect price_and_weight(1) == (2.00, 200) and (held(ann), held(cy)) == (0, 200)
    expect chart() == [(2.00, 200, 1_000), (3.00, 200, 1_000)]
  })
}

test "a boat's lowest limit stands first, and then its earliest offer" {
  play(() => {
    Traders { office, ann, cy, .. } = traders_in_open_round()
    for terms in [lease(300, 2.50), lease(400, 1.00), lease(200, 2.50), lease(100, 2.80)] {
      ann.send(Server.offers.make(1, terms))
    }

    cy.send(Server.offers.make(1, want(1_000, 3.00)))
    deduct(office, "ann", 450)
    close_round(office, 1)
    expect offers_of(ann).map(it => it.terms.stood(it.cut)) == [150, 400, 0, 0]
    expect price_and_weight(1) == (2.50, 550) and traded(ann) == [150, 400, 0, 0]
    expect chart() == [(1.00, 400, 1_000), (2.50, 550, 1_000), (3.00, 550, 1_000)]
  })
}

test "an offer that's cut keeps its place, and isn't cut if the quota is back in time" {
  play(() => {
    Traders { office, ann, bo, cy } = traders_in_open_round()
    for name in ["ann", "bo"] { deduct(office, name, 500) }
    for owner in [ann, bo] { owner.send(Server.offers.make(1, lease(500, 2.00))) }
    cy.send(Server.offers.make(1, want(400, 2.00)))
    deduct(office, "ann", 200)
    (is_added_back, expected) = each((false, [300, 100]), (true, [400, 0]))
    if is_added_back { grant(office, "ann", 1, 200) }
    close_round(office, 1)
    expect traded(ann) + traded(bo) == expected
  })
}

// Ann's offer undercuts Bo's.
fn traders_with_rival_offers() -> Traders {
  people = traders_in_open_round()
  people.ann.send(Server.offers.make(1, lease(1_000, 1.00)))
  people.bo.send(Server.offers.make(1, lease(600, 2.00)))
  people.cy.send(Server.offers.make(1, want(600, 3.00)))
  people
}

test "an officer's, an admin's or a disabled owner's offers lapse, though they're still counted" {
  (bar, is_early) = (each(Bar.made_officer, :made_admin, :disabled), each(false, true))
  play(() => {
    Traders { office, bo, cy, .. } = traders_with_rival_offers()
    impose(office, "ann", bar)
    expect office.send(Server.book.turnout(1)) == 3
    if is_early { close_round(office, 1) } else { wait(24h) }
    expect price_and_weight(1) == (2.00, 600) and chart() == [(2.00, 600, 600), (3.00, 600, 600)]
    expect (held(restore(office, "ann")), held(bo), held(cy)) == (1_000, 400, 600)
  })
}

test "an owner whose account is restored before closing keeps their offers, and their places" {
  play(() => {
    Traders { office, bo, .. } = traders_with_rival_offers()
    impose(office, "ann", each(Bar.made_officer, :made_admin, :disabled))
    bo.send(Server.offers.make(1, lease(400, 1.00)))
    ann = restore(office, "ann")
    close_round(office, 1)
    expect price_and_weight(1) == (1.00, 600) and (traded(ann), traded(bo)) == ([600], [0, 0])
  })
}

test "a round has no price if the only offer to take on lapses" {
  play(() => {
    office = traders_with_rival_offers().office
    impose(office, "cy", :disabled)
    close_round(office, 1)
    expect price_and_weight(1) == (none, 0) and chart() == [(1.00, 1_000, 0), (2.00, 1_600, 0)]
  })
}

test "a new officer who closes the round sees that their own offer lapsed" with test_tabs {
  play(() => {
    impose(traders_with_rival_offers().office, "ann", :made_officer)
    tab = signed_in("ann").open_tab("/rounds/1")
    tab.click("Close it now")
    tab.click("Close and settle")
    expect tab.texts(css(".own-result h2, .own-result small, .own-result .badge")) == [
      "You didn't trade in this round",
      "Lapsed: the owner was an officer at closing, so none of it stood.",
      "Lapsed",
    ]
    expect table_rows(tab, "Offers")[0]
      .ends_with("£1.00 | 1,000 kg | 0 kg Lapsed: the owner was an officer at closing | 0 kg | –")
  })
}

test "the next round starts empty, with the quota that the last one left" {
  play(() => {
    Traders { office, ann, cy, .. } = traders_with_offers()
    close_round(office, 1)
    next = open_round(office, 1)
    expect ann.send(Server.offers.make(next, lease(501, 2.00))) fails e
      and e.message == "You have 500 kg left to lease out."
    cy.send(Server.offers.make(next, lease(800, 1.00)))
    ann.send(Server.offers.make(next, want(50, 9.00)))
    close_round(office, next)
    expect price_and_weight(next) == (1.00, 50) and (held(ann), held(cy)) == (550, 750)
  })
}

test "a round that falls due while the server is down is settled when it starts" {
  play(() => {
    cy = traders_with_offers().cy
    kill()
    wait(30h)
    start([])
    expect cy.send(Server.offers.make(1, want(900, 9.00))) fails e
      and e.message == "Round 1 has closed."
    expect becomes_true(5s, () => price_and_weight(1) == (2.50, 800))
    round = anonymous().send(Server.market.round(1))
    expect round.status is :closed(outcome) and outcome.at == round.closes_at
  })
}

test "a round is settled once and in full, even if the server crashes or its disk fails" {
  set_time_limit(5m)
  play(() => {
    Traders { office, ann, bo, cy } = traders_with_offers()
    close = Server.rounds.close(seen_round(office, 1))
    same_call = office.with_header("idempotency-key", "closing")
    _ = simulate(() => same_call.post_call(close))
    same_call.send(close)
    expect (held(ann), held(bo), held(cy)) == (500, 700, 800)
  })
}

test "an offer that races the closing is either refused or counted" {
  play(() => {
    Traders { office, ann, bo, cy } = traders_in_open_round()
    cy.send(Server.offers.make(1, want(900, 3.00)))
    close = Server.rounds.close(seen_round(office, 1))
    simulate(only: [], () => {
      statuses = tasks.map_index(3, i => match i {
        0 => ann.post_call(Server.offers.make(1, lease(100, 2.00))).status()
        1 => office.post_call(close).status()
        else => bo.post_call(Server.offers.make(1, lease(20, 2.00))).status()
      })

      (anns, bos) =
        (if statuses[0] == 200 { 100 } else { 0 }, if statuses[2] == 200 { 20 } else { 0 })
      expect statuses[1] == 200
      expect (held(ann), held(bo), held(cy)) == (1_000 - anns, 1_000 - bos, anns + bos)
    })
  })
}

test "a deduction that races the closing is either refused or cuts the offer" {
  play(() => {
    Traders { office, ann, cy, .. } = traders_in_open_round()
    ann.send(Server.offers.make(1, lease(1_000, 2.00)))
    cy.send(Server.offers.make(1, want(1_000, 3.00)))
    entry = quota.NewAdjustment {
      species_id: 1,
      direction: :deduct,
      kilograms: 400,
      reason: "Penalty",
    }

    deduction = Server.quota.adjust(id_of(office, "ann"), entry)
    close = Server.rounds.close(seen_round(office, 1))
    simulate(only: [], () => {
      statuses = tasks.map([deduction, close, deduction], call => office.post_call(call).status())
      deducted = 400 * [statuses[0], statuses[2]].count(status => status == 200)
      expect statuses[1] == 200 and statuses.all(status => status is 200 | 400)
      expect (held(ann), held(cy)) == (0, 1_000 - deducted)
    })
  })
}

test "of an owner's offers from several devices at once, only those that they can meet are taken" {
  play(() => {
    ann = traders_in_open_round().ann
    simulate(only: [], () => {
      replies = tasks.map_index(4, _ => ann.post_call(Server.offers.make(1, lease(400, 2.00))))
      expect replies.count(reply => reply.status() == 200) == 2 and offers_of(ann).size == 2
    })
  })
}

type Person = Int where 0 <= it <= 2
type Small = Int where 1 <= it <= 6

type Step =
  | offers([(Person, Side, Small, Small); 4])
  | withdraw(Person)
  | close
  | cancel
  | let_it_fall_due

test "whatever people do, no quota is made or lost, and each boat's follows its trades" (
  steps: [Step; 10],
) {
  set_time_limit(5m)
  play(() => {
    Traders { office, ann, bo, cy } = traders_in_open_round()
    owners = [ann, bo, cy]
    var round = 1, expected = [1_000, 1_000, 0]
    for step in steps {
      if not take_step(office, owners, round, step) { continue }
      for i, owner in owners {
        for offer in owner.send(Server.offers.position(round))?.offers else [] {
          expected[i] += if offer.terms.side is :take_on { offer.traded } else { -offer.traded }
        }

        expect held(owner) == expected[i] and expected[i] >= 0
      }

      expect expected.sum() == 2_000
      round = open_round(office, 1)
    }
  })
}

// Returns whether that ended the round.
fn take_step(office: TestClient, owners: [TestClient], round: Int, step: Step) -> Bool {
  match step {
    :offers(drawn) => for (person, side, weight, pence) in drawn {
      terms = Terms { side, kilograms: weight * 150, limit: Price.units(pence) }

      // It may be more than they hold, or meet their own, but it mustn't reach the store's rules.
      expect owners[person].post_call(Server.offers.make(round, terms)).status() is 200 | 400
    }
    :withdraw(person) => {
      offers = owners[person].send(Server.offers.position(round))?.offers else []
      if offers.first() is some(offer) {
        owners[person].send(Server.offers.withdraw(Seen.of(offer)))
      }
    }
    :close => close_round(office, round)
    :cancel => cancel_round(office, round)
    :let_it_fall_due => wait(24h + 1s)
  }

  step is :close | :cancel | :let_it_fall_due
}
