import calls { Edit, Seen }
import server/access_test { Customer }
import server/scenarios { anonymous, checkpoint, Reply, TestClient }
import server/two_worlds
import ../share/terms { Kilograms }
import ./account { joined, mailed_code, signed_in }
import ./helpers {
  add_species, balances, Bar, cancel_round, close_round, csv_file, end_year, Fleet,
  fleet_without_quota, grant, impose, january, land, lease, open_round, owner, sales, seen_round,
  send_rows, Traders, traders_in_open_round, traders_with_offers, void, want,
}
import ./main { play }
import ./offers { offers_of }
import ./people { id_of, invited }
import ./quota
import ./reminders
import ./rounds
import ./reset
import ./book
import ./landings
import ./upload
import ./years
import ./fleet

// This fails if a user can see or change what's another's, or use what's only for staff. It finds
// each export by itself. What's meant for everyone is listed as shared.
test "each route keeps users apart" with scenarios {
  set_time_limit(5m)
  access_test.run(play, set_up_users, [
    :shared("/_calls/account/join"),
    :shared("/_calls/market/*"),
    :shared("/_calls/reset/*"),
    :shared_input("POST /_calls/offers/*", "round"),  // Every owner offers in the same rounds.
  ])
}

// The test above lets a `:shared` route send anything. This one plays a scene twice, changing only
// a secret, and fails if any route then sends an outsider something different.
test "only staff can tell what a member's email address is" with scenarios {
  set_time_limit(5m)
  two_worlds.run(play, worlds => {
    (admin, (bo, _)) = (signed_in("admin"), invited("bo"))
    _ = worlds.secretly_either(
      owner: admin,
      outsiders: [bo, anonymous()],
      () => admin.post_call(Server.people.invite("Ann", "ann@example.com", :owner)),
      () => admin.post_call(Server.people.invite("Ann", "amy@example.com", :owner)),
    )
    _ = bo.post_call(Server.upload.send(csv_file(sales([]))))
  })
}

// What Ann does in secret, once she has offered `first_offer`.
type Move = make | change | withdraw

const first_offer = lease(400, 2.50)

fn make_move(client: TestClient, move: Move, seen: Seen<offers.Offer>) -> Reply {
  match move {
    :make => client.post_call(Server.offers.make(1, lease(600, 2.00)))
    :change => client.post_call(Server.offers.change(1, 1, Edit.of(first_offer, want(70, 4.00))))
    :withdraw => client.post_call(Server.offers.withdraw(seen))
  }
}

test "no other owner or visitor can tell that an offer has been made" with scenarios {
  set_time_limit(5m)
  two_worlds.run(play, worlds => {
    Traders { ann, bo, .. } = traders_in_open_round()
    _ = worlds.secretly(
      owner: ann,
      outsiders: [copy bo, anonymous()],
      () => ann.post_call(Server.offers.make(1, lease(400, 2.50))),
    )
    bo.send(Server.offers.make(1, lease(100, 2.50)))
    use_passwords([bo, anonymous()])
  })
}

test "no other owner can tell that an offer was added to, changed or withdrawn, even by guessing"
    with scenarios {
  set_time_limit(5m)
  secret = each(Move.make, :change, :withdraw)
  two_worlds.run(play, worlds => {
    Traders { ann, bo, .. } = traders_in_open_round()
    ann.send(Server.offers.make(1, first_offer))
    seen = Seen.of(offers_of(ann)[0])
    _ = worlds.secretly(
      owner: ann,
      outsiders: [copy bo, anonymous()],
      () => make_move(ann, secret, seen),
    )

    // Bo names Ann's offer exactly, first with no offer of his own and then with one just like it.
    for move in [Move.change, :withdraw] { expect make_move(bo, move, seen).status() == 404 }
    bo.send(Server.offers.make(1, first_offer))
    for move in Move.all { _ = make_move(bo, move, seen) }
    use_passwords([bo, anonymous()])
  })
}

test "after closing, the chart doesn't tell other owners whose offer was whose" with scenarios {
  set_time_limit(5m)
  two_worlds.run(play, worlds => {
    Traders { office, ann, bo, cy } = traders_in_open_round()
    _ = worlds.secretly_either(
      owner: ann,
      outsiders: [copy cy, anonymous()],
      () => ann.post_call(Server.offers.make(1, lease(400, 2.50))),
      () => bo.post_call(Server.offers.make(1, lease(400, 2.50))),
    )
    cy.send(Server.offers.make(1, want(100, 3.00)))
    close_round(office, 1)
    use_passwords([cy, anonymous()])
  })
}

test "not even an officer can tell what an offer says, or can once they've canceled"
    with scenarios {
  set_time_limit(5m)
  is_canceled = each(false, true)
  two_worlds.run(play, except: ["POST /_calls/rounds/close"], worlds => {
    Traders { office, ann, .. } = traders_in_open_round()
    _ = worlds.secretly_either(
      owner: ann,
      outsiders: [copy office],
      () => ann.post_call(Server.offers.make(1, lease(1_000, 2.50))),
      () => ann.post_call(Server.offers.make(1, want(70, 4.00))),
    )
    probe_as_officer(office, is_canceled)
  })
}

test "an officer can't tell which boat made an offer" with scenarios {
  set_time_limit(5m)
  is_canceled = each(false, true)
  two_worlds.run(play, except: ["POST /_calls/rounds/close"], worlds => {
    Traders { office, ann, bo, .. } = traders_in_open_round()
    _ = worlds.secretly_either(
      owner: ann,
      outsiders: [copy office],
      () => ann.post_call(Server.offers.make(1, lease(1_000, 2.50))),
      () => bo.post_call(Server.offers.make(1, lease(1_000, 2.50))),
    )
    probe_as_officer(office, is_canceled)
  })
}

test "changing an owner's account doesn't tell an officer whether they've offered" with scenarios {
  set_time_limit(5m)
  two_worlds.run(play, except: ["POST /_calls/rounds/close"], worlds => {
    Traders { office, ann, bo, .. } = traders_in_open_round()
    _ = worlds.secretly_either(
      owner: ann,
      outsiders: [copy office],
      () => ann.post_call(Server.offers.make(1, lease(1_000, 2.50))),
      () => bo.post_call(Server.offers.make(1, lease(1_000, 2.50))),
    )
    for bar in Bar.all {
      impose(office, "bo", bar)
      expect office.send(Server.book.turnout(1)) == 1
    }

    probe_as_officer(office, is_canceled: false)
  })
}

// Ann has a second offer throughout, since officers may know how many boats have one.
test "an officer can't tell that an offer was added to, changed or withdrawn" with scenarios {
  set_time_limit(5m)
  secret = each(Move.make, :change, :withdraw)
  two_worlds.run(play, except: ["POST /_calls/rounds/close"], worlds => {
    Traders { office, ann, .. } = traders_in_open_round()
    ann.send(Server.offers.make(1, first_offer))
    ann.send(Server.offers.make(1, want(10, 1.00)))
    seen = Seen.of(offers_of(ann)[0])
    _ = worlds.secretly(owner: ann, outsiders: [copy office], () => make_move(ann, secret, seen))
    probe_as_officer(office, is_canceled: false)
  })
}

// The other secrets are all in the exchange's first round, so they'd miss a leak that needs a past.
test "nobody can tell what an offer says in a later week, after a round has traded" with scenarios {
  set_time_limit(5m)
  two_worlds.run(play, except: ["POST /_calls/rounds/close"], worlds => {
    Traders { office, ann, bo, .. } = traders_with_offers()
    close_round(office, 1)
    round = open_round(office, 1)
    _ = worlds.secretly_either(
      owner: ann,
      outsiders: [copy office, copy bo],
      () => ann.post_call(Server.offers.make(round, lease(500, 2.50))),
      () => ann.post_call(Server.offers.make(round, want(70, 4.00))),
    )
    for client in [copy office, copy bo] { guess_at_offer(client, round) }
    bo.send(Server.offers.make(round, lease(100, 2.50)))
    put_off(office, round)
    probe_with_landings(office, is_open: true)
    invite_and_withdraw(office)
    use_passwords([office, bo])
  })
}

test "an officer who lands a boat's catch can't tell that it has offered all it holds"
    with scenarios {
  set_time_limit(5m)
  two_worlds.run(play, except: ["POST /_calls/rounds/close"], worlds => {
    Traders { office, ann, bo, .. } = traders_in_open_round()
    _ = worlds.secretly_either(
      owner: ann,
      outsiders: [copy office],
      () => ann.post_call(Server.offers.make(1, lease(1_000, 1.00))),
      () => bo.post_call(Server.offers.make(1, want(300, 3.00))),
    )
    probe_with_landings(office, is_open: true)
    guess_at_offer(office, 1)
    put_off(office, 1)
    invite_and_withdraw(office)
    use_passwords([office])
  })
}

// Ann owes. If Bo does too, there's someone to email in both worlds.
test "a reminder doesn't tell an officer that a boat that owes has offered to take some on"
    with scenarios {
  set_time_limit(5m)
  owing: List<Text> = each(["ann"], ["ann", "bo"])
  two_worlds.run(play, except: ["POST /_calls/rounds/close"], worlds => {
    Traders { office, ann, cy, .. } = traders_in_open_round()
    for name in owing { land(office, name, "{name} 0", 1_300) }
    _ = worlds.secretly_either(
      owner: ann,
      outsiders: [copy office],
      () => ann.post_call(Server.offers.make(1, want(300, 3.00))),
      () => cy.post_call(Server.offers.make(1, want(300, 3.00))),
    )
    office.send(Server.reminders.send(1))
    expect office.send(Server.reminders.sent(1))?.boats == owing.size
    probe_with_landings(office, is_open: true)
    guess_at_offer(office, 1)
    put_off(office, 1)
    invite_and_withdraw(office)
    use_passwords([office])
  })
}

test "no owner or visitor can tell who sent a reminder" with scenarios {
  set_time_limit(5m)
  two_worlds.run(play, worlds => {
    Traders { office, ann, .. } = traders_in_open_round()
    (olga, _) = invited("olga", :officer)
    land(office, "ann", "A1", 1_300)
    _ = worlds.secretly_either(
      owner: office,
      outsiders: [copy ann, anonymous()],
      () => office.post_call(Server.reminders.send(1)),
      () => olga.post_call(Server.reminders.send(1)),
    )
    guess = years.Figures { species_id: 1, year: 1, boats: 1, kilograms: 1_000 }
    for client in [copy ann, anonymous()] {
      _ = client.post_call(Server.upload.send(csv_file(sales([]))))
      _ = client.post_call(Server.years.end(Seen.of(guess)))
    }

    ann.send(Server.offers.make(1, want(300, 3.00)))
    use_passwords([ann, anonymous()])
  })
}

test "no other owner or visitor can tell that a boat has landed anything, or owes" with scenarios {
  set_time_limit(5m)
  file = csv_file(sales(["A1,2027-01-04,PD ann,Cod,1200"]))
  two_worlds.run(play, worlds => {
    Traders { office, bo, .. } = traders_in_open_round()
    _ = worlds.secretly(
      owner: office,
      outsiders: [copy bo, anonymous()],
      () => office.post_call(Server.upload.send(file)),
    )
    land(office, "bo", "A2", 10)
    guess = years.Figures { species_id: 1, year: 1, boats: 1, kilograms: 990 }
    for client in [copy bo, anonymous()] { _ = client.post_call(Server.years.end(Seen.of(guess))) }
    bo.send(Server.offers.make(1, lease(100, 2.50)))
    use_passwords([bo, anonymous()])
  })
}

test "an owner or a visitor can't record, upload or void a landing, or end a year" with scenarios {
  play(() => {
    Fleet { office, tern, petrel, .. } = fleet_without_quota()
    land(office, "tern", "A1", 300)
    (id, figures) = (id_of(office, "tern"), office.send(Server.years.figures(1)))
    entry = landings.NewLanding { note: "A2", date: january(4), species_id: 1, kilograms: 5 }
    file = csv_file(sales(["A2,2027-01-04,PD 340,Cod,5"]))
    for (client, status) in [(copy tern, 403), (petrel, 403), (anonymous(), 401)] {
      replies = [
        client.post_call(Server.landings.record(id, entry)),
        client.post_call(Server.upload.send(file)),
        client.post_call(Server.landings.void(id, 1, "Mine")),
        client.post_call(Server.years.figures(1)),
        client.post_call(Server.years.end(Seen.of(figures))),
        client.post_call(Server.fleet.list(1)),
        client.post_call(Server.quota.of_boat(id)),
      ]
      expect replies.all(reply => reply.status() == status)
    }

    expect balances(tern) == [-300]
  })
}

// Tries what an officer might to feel out round 1's offers. The two worlds compare each reply.
fn probe_as_officer(office: TestClient, is_canceled: Bool) {
  closes_at = seen_round(office, 1).value.closes_at
  put_off(office, 1)
  guess_at_offer(office, 1)
  if is_canceled { cancel_round(office, 1) }

  // A boat that has offered all that it holds has nothing to spare, and one that hasn't does.
  for name in ["ann", "bo"] {
    tries: List<(Kilograms, Int)> = [(1_001, 400), (1, 200), (500, 200), (499, 200), (1, 400)]
    for (kilograms, status) in tries {
      deduction = Server.quota.adjust(id_of(office, name), deducting(1, kilograms))
      expect office.post_call(deduction).status() == status
    }
  }

  probe_with_landings(office, is_open: not is_canceled)
  expected = if is_canceled { 200 } else { 400 }
  expect office.post_call(Server.rounds.open(1, closes_at)).status() == expected

  // A closed round's book mustn't show another round's offers.
  close_round(office, open_round(office, add_species(office, "Hake")))
  invite_and_withdraw(office)
  use_passwords([office])
}

// Has Ann and Bo each land more than they could hold, and then tries to end the year for cod.
fn probe_with_landings(office: TestClient, is_open: Bool) {
  for name in ["ann", "bo"] {
    expect send_rows(office, ["{name} 1,2027-01-04,PD {name},Cod,1200"]) == :recorded(1, 0)
    land(office, name, "{name} 2", 5)
    void(office, name, 1)
  }

  if is_open {
    guess = years.Figures { species_id: 1, year: 1, boats: 2, kilograms: 1_990 }
    expect office.post_call(Server.years.end(Seen.of(guess))).status() == 400
  } else {
    end_year(office, 1)
  }

  end_year(office, add_species(office, "Ling"))
}

// two_worlds can't make up these routes' arguments once the scene has landings in it.
fn guess_at_offer(client: TestClient, round: Int) {
  guess = offers.Offer {
    round,
    number: 1,
    terms: first_offer,
    made_at: Clock.now(),
    cut: none,
    traded: 0,
  }

  change = Edit.of(first_offer, want(70, 4.00))
  expect client.post_call(Server.offers.change(round, 1, change)).status() == 404
  expect client.post_call(Server.offers.withdraw(Seen.of(guess))).status() == 404
}

fn put_off(office: TestClient, round: Int) {
  closes_at = seen_round(office, round).value.closes_at
  _ = office.send(Server.rounds.move(round, Edit.of(closes_at, closes_at + 1h)))
}

fn invite_and_withdraw(office: TestClient) {
  office.send(Server.people.invite("Di", "di@example.com", :owner))
  office.send(Server.people.withdraw(id_of(office, "di")))
}

fn deducting(species_id: Int, kilograms: Kilograms) -> quota.NewAdjustment {
  quota.NewAdjustment { species_id, direction: :deduct, kilograms, reason: "Penalty" }
}

// two_worlds can't make up these routes' arguments by itself.
fn use_passwords(outsiders: [TestClient]) {
  admin = signed_in("admin")
  for i, client in outsiders {
    since = checkpoint()
    admin.send(Server.people.invite("Guest", "guest{i}@example.com", :owner))
    client.send(Server.reset.set_password(mailed_code("guest{i}", since), "a-password"))
    _ = client.post_call(Server.account.change_password("a-wrong-one", "a-password"))
  }
}

// List what a lower role may use after `except`, so that a route that's added later is refused too.
const only_for_admins = """
  /_calls/people/* except /_calls/people/list /_calls/people/invite /_calls/people/withdraw
  /_calls/people/set_disabled
  """

// This is called for each of two users, on one server. If the test can't make an export work, it
// prints a line to add here, and a release waits for that.
fn set_up_users(name: Str) -> Customer {
  admin = signed_in("admin")
  (user, signed_out) = (owner(admin, name), joined("old-{name}"))
  expect signed_out.post("/_calls/sign_out", "").status() == 204
  ((clerk, _), (leaver, leaver_id)) =
    (invited("clerk-{name}", :officer), invited("left-{name}", :officer))
  trade_and_offer(admin, user, name)

  // This species has no round, so the test can open one.
  crab = add_species(admin, "{name} crab")
  grant(admin, name, crab, 1_000)
  admin.send(Server.quota.adjust(id_of(admin, name), deducting(crab, 10)))
  land(admin, name, "{name} note", 10, species: crab)
  _ = send_rows(admin, ["{name} slip,2027-01-04,PD {name},{name} crab,10"])
  Customer {
    people: [user],
    staff: [copy admin, copy clerk],  // They may see every user's data.
    staff_only: [
      "/rounds/*", "/_calls/book/*", "/_calls/fleet/*", "/_calls/landings/*", "/_calls/people/*",
      "/_calls/quota/adjust", "/_calls/quota/of_boat", "/_calls/reminders/*", "/_calls/rounds/*",
      "/_calls/species/*", "/_calls/upload/*", "/_calls/years/*",
    ],
    refused: [(signed_out, "/_calls/account/is_admin"), (clerk, only_for_admins)],
    leavers: [(leaver, admin.new_call(Server.people.set_disabled(leaver_id, true)))],
  }
}

// Gives an owner a trade in one round, and offers in another that's still open.
fn trade_and_offer(admin: TestClient, user: TestClient, name: Str) {
  fish = add_species(admin, "{name} fish")
  grant(admin, name, fish, 1_000)
  first = open_round(admin, fish)
  user.send(Server.offers.make(first, lease(300, 2.00)))
  owner(admin, "z{name[..4]}").send(Server.offers.make(first, want(300, 2.00)))

  eel = add_species(admin, "{name} eel")
  grant(admin, name, eel, 1_000)
  second = open_round(admin, eel)
  user.send(Server.offers.make(second, lease(400, 2.50)))
  _ = user.send(Server.offers.change(second, 1, Edit.of(lease(400, 2.50), lease(350, 2.60))))
  user.send(Server.offers.make(second, want(20, 1.00)))
  _ = user.send(Server.offers.change(second, 2, Edit.of(want(20, 1.00), want(30, 1.10))))

  // This only works once, so it comes last, when the test can have the owner try it first.
  close_round(admin, first)
}
