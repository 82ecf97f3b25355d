import calls { Edit }
import server/access_test { Customer }
import server/scenarios { anonymous, TestClient }
import server/two_worlds
import ./account { joined, signed_in }
import ./helpers {
  add_species, close_round, grant, harbor, Harbor, lease, open_round, owner, seen_round, want,
}
import ./main { play }
import ./offers
import ./people { invited }
import ./rounds

// This fails if a user can see or change what's another's, or use what's only for staff. It finds
// each export by itself. What's meant for everyone is listed as shared.
test "each route keeps users apart" with scenarios {
  set_time_limit(5m)
  access_test.run(play, set_up_users, [
    :shared("/_calls/account/join"),
    :shared("/_calls/market/*"),
    :shared("/_calls/reset/*"),
    :shared_input("POST /_calls/offers/*", "round"),  // Every owner offers in the same rounds.
  ])
}

// The test above lets a `:shared` route send anything. This one plays a scene twice, changing only
// a secret, and fails if any route then sends an outsider something different.
test "only staff can tell what a member's email address is" with scenarios {
  set_time_limit(5m)
  two_worlds.run(play, worlds => {
    (admin, (bo, _)) = (signed_in("admin"), invited("bo"))
    _ = worlds.secretly_either(
      owner: admin,
      outsiders: [bo, anonymous()],
      () => admin.post_call(Server.people.invite("Ann", "ann@example.com", :owner)),
      () => admin.post_call(Server.people.invite("Ann", "amy@example.com", :owner)),
    )
  })
}

test "no other owner or visitor can tell that an offer has been made" with scenarios {
  set_time_limit(5m)
  two_worlds.run(play, worlds => {
    Harbor { ann, bo, .. } = harbor()
    _ = worlds.secretly(
      owner: ann,
      outsiders: [copy bo, anonymous()],
      () => ann.post_call(Server.offers.make(1, lease(400, 2.50))),
    )
    bo.send(Server.offers.make(1, lease(100, 2.50)))
  })
}

test "after closing, the chart doesn't tell other owners whose offer was whose" with scenarios {
  set_time_limit(5m)
  two_worlds.run(play, worlds => {
    Harbor { office, ann, bo, cy } = harbor()
    _ = worlds.secretly_either(
      owner: ann,
      outsiders: [copy cy, anonymous()],
      () => ann.post_call(Server.offers.make(1, lease(400, 2.50))),
      () => bo.post_call(Server.offers.make(1, lease(400, 2.50))),
    )
    cy.send(Server.offers.make(1, want(100, 3.00)))
    close_round(office, 1)
  })
}

test "not even an officer can tell what an offer says, or can once they've canceled"
    with scenarios {
  set_time_limit(5m)
  is_canceled = each(false, true)
  two_worlds.run(play, except: ["POST /_calls/rounds/close"], worlds => {
    Harbor { office, ann, .. } = harbor()
    _ = worlds.secretly_either(
      owner: ann,
      outsiders: [copy office],
      () => ann.post_call(Server.offers.make(1, lease(1_000, 2.50))),
      () => ann.post_call(Server.offers.make(1, want(70, 4.00))),
    )
    if is_canceled {
      office.send(Server.rounds.cancel(seen_round(office, 1), "Storm"))
    }
  })
}

// List what a lower role may use after `except`, so that a route that's added later is refused too.
const only_for_admins = """
  /_calls/people/* except /_calls/people/list /_calls/people/invite /_calls/people/withdraw
  /_calls/people/set_disabled
  """

// This is called for each of two users, on one server. If the test can't make an export work, it
// prints a line to add here, and a release waits for that.
fn set_up_users(name: Str) -> Customer {
  admin = signed_in("admin")
  (user, signed_out) = (owner(admin, name), joined("old-{name}"))
  expect signed_out.post("/_calls/sign_out", "").status() == 204
  ((clerk, _), (leaver, leaver_id)) =
    (invited("clerk-{name}", :officer), invited("left-{name}", :officer))
  trade_and_offer(admin, user, name)
  Customer {
    people: [user],
    staff: [copy admin, copy clerk],  // They may see every user's data.
    staff_only: [
      "/rounds/*", "/_calls/book/*", "/_calls/fleet/*", "/_calls/people/*", "/_calls/quota/adjust",
      "/_calls/quota/of_boat", "/_calls/rounds/*", "/_calls/species/*",
    ],
    refused: [(signed_out, "/_calls/account/is_admin"), (clerk, only_for_admins)],
    leavers: [(leaver, admin.new_call(Server.people.set_disabled(leaver_id, true)))],
  }
}

// Gives an owner a trade in one round, and an offer in the next.
fn trade_and_offer(admin: TestClient, user: TestClient, name: Str) {
  fish = add_species(admin, "{name} fish")
  grant(admin, name, fish, 1_000)
  first = open_round(admin, fish)
  user.send(Server.offers.make(first, lease(300, 2.00)))
  owner(admin, "z{name[..4]}").send(Server.offers.make(first, want(300, 2.00)))
  close_round(admin, first)

  second = open_round(admin, fish)
  user.send(Server.offers.make(second, lease(400, 2.50)))
  _ = user.send(Server.offers.change(second, 1, Edit.of(lease(400, 2.50), lease(350, 2.60))))
  user.send(Server.offers.make(second, want(20, 1.00)))
}
