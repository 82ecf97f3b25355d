import server/scenarios { TestClient, anonymous, wait }
import ./account { joined }
import ./helpers { harbor, Harbor, lease, seen_round, want }
import ./main { play }

with scenarios

pub fn offers_of(owner: TestClient) -> List<Offer> { owner.send(Server.offers.position(1)).offers }

test "an owner's offers together can't lease out more than they hold" {
  play(() => {
    ann = harbor().ann
    ann.send(Server.offers.make(1, lease(600, 2.00)))
    expect ann.send(Server.offers.make(1, lease(401, 3.00))) fails e
      and e.message == "You have 400 kg left to lease out."

    // An offer that's being changed doesn't count against itself.
    _ = ann.send(Server.offers.change(1, 1, Edit.of(lease(600, 2.00), lease(1_000, 2.00))))
    expect ann.send(Server.offers.make(1, lease(1, 3.00))) fails _
    ann.send(Server.offers.withdraw(Seen.of(offers_of(ann)[0])))
    ann.send(Server.offers.make(1, lease(1_000, 3.00)))
  })
}

test "an owner can be on both sides, unless that could trade with themselves" {
  play(() => {
    ann = harbor().ann
    ann.send(Server.offers.make(1, lease(100, 3.00)))
    expect ann.send(Server.offers.make(1, want(100, 3.00))) fails e
      and e.message == "That could trade with your own offer. Choose a limit below £3.00."
    ann.send(Server.offers.make(1, want(100, 2.99)))
    expect ann.send(Server.offers.make(1, lease(100, 2.50))) fails e
      and e.message.ends_with("above £2.99.")
  })
}

test "an eleventh offer is refused" {
  play(() => {
    cy = harbor().cy
    for _ in 0..10 { cy.send(Server.offers.make(1, want(10, 2.00))) }
    expect cy.send(Server.offers.make(1, want(10, 2.00))) fails e
      and e.message.contains("10 offers")
  })
}

test "a visitor, an officer and someone with no boat can't make an offer" {
  play(() => {
    (office, offer) = (harbor().office, Server.offers.make(1, want(10, 2.00)))
    expect anonymous().send(offer) fails e and e.kind is :signed_out
    expect office.send(offer) fails e and e.message.starts_with("Officers run the exchange")
    expect joined("di").send(offer) fails e and e.message.contains("registered your boat")
  })
}

test "nobody changes or withdraws another's offer, or their own from an old screen" {
  play(() => {
    Harbor { ann, bo, .. } = harbor()
    ann.send(Server.offers.make(1, lease(600, 2.00)))
    withdraw = Server.offers.withdraw(Seen.of(offers_of(ann)[0]))
    cheapen = Server.offers.change(1, 1, Edit.of(lease(600, 2.00), lease(600, 0.01)))
    expect bo.send(withdraw) fails e and e.kind is :not_found
    expect bo.send(cheapen) fails e and e.kind is :not_found

    _ = ann.send(Server.offers.change(1, 1, Edit.of(lease(600, 2.00), lease(500, 2.10))))
    expect ann.send(withdraw) fails e and e.code == "changed_elsewhere"
    expect ann.send(cheapen) fails e and e.code == "changed_elsewhere"
    expect offers_of(ann).map(it => it.terms) == [lease(500, 2.10)]
  })
}

test "an offer can't be made, changed or withdrawn once its round is over" {
  play(() => {
    Harbor { office, ann, .. } = harbor()
    ann.send(Server.offers.make(1, lease(600, 2.00)))
    seen = Seen.of(offers_of(ann)[0])
    refusal = each("Round 1 has closed.", "Round 1 has been canceled.")
    if refusal.contains("closed") {
      wait(24h)
    } else {
      office.send(Server.rounds.cancel(seen_round(office, 1), "Storm"))
    }

    expect ann.send(Server.offers.make(1, lease(1, 2.00))) fails e and e.message == refusal
    expect ann.send(Server.offers.change(1, 1, Edit.of(lease(600, 2.00), lease(1, 2.00)))) fails e
      and e.message == refusal
    expect ann.send(Server.offers.withdraw(seen)) fails e and e.message == refusal
  })
}
