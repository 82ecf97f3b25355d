import server/scenarios { Checkpoint, checkpoint, kill, last_as_reply, set_peer, start, wait }
import ./helpers {
  cancel_round, close_round, Fleet, fleet_without_quota, grant, held_and_owed, land, lease,
  open_round, Traders, traders_in_open_round, traders_with_offers, want,
}
import ./main { play }
import ./offers
import ./quota
import ./reminders
import ./people { id_of }

with scenarios

fn mail_count(since: Checkpoint, name: Str) -> Int {
  since.outgoing_calls("MAIL {name}@example.com").size
}

fn last_mail(since: Checkpoint, name: Str) -> Text {
  copy last_as_reply(since.outgoing_calls("MAIL {name}@example.com")).body
}

test "each owner who made offers gets one mail with the price, unless they've been disabled" {
  play(() => {
    (office, since) = (traders_with_offers().office, checkpoint())
    office.send(Server.people.set_disabled(id_of(office, "ann"), true))
    wait(25h)
    expect ["ann", "bo", "cy"].map(name => mail_count(since, name)) == [0, 1, 1]
    expect last_mail(since, "cy").lines() == [
      "Cod settled at £2.50 per kg.",
      "",
      "See the round, and your own result:",
      "https://app.example/rounds/1",
    ]
  })
}

test "only those who made offers are told of a round that came to nothing" {
  play(() => {
    Traders { office, ann, .. } = traders_in_open_round()
    ann.send(Server.offers.make(1, lease(100, 2.00)))
    (since, is_canceled) = (checkpoint(), each(false, true))
    if is_canceled { cancel_round(office, 1) } else { close_round(office, 1) }

    wait(1m)
    expect mail_count(since, "bo") == 0
    expect last_mail(since, "ann").starts_with(
      if is_canceled {
        "The office canceled the round for Cod: Storm"
      } else {
        "No offers for Cod met"
      }
    )
  })
}

// ## Mail that has to wait

// The subjects of the mail that Tern's, Skua's and Petrel's owners have been sent.
fn subjects(since: Checkpoint) -> List<List<Text>> {
  ["tern", "skua", "petrel"].map(name => {
    since.outgoing_calls("MAIL {name}@example.com").map(it => Text(it.header("subject")))
  })
}

// Tern owes 300 kg of cod, and Skua offers its 500 kg in round 1. The relay is down, and the
// round's reminder is waiting for it.
fn fleet_with_reminder_waiting() -> Fleet {
  people = fleet_without_quota()
  land(people.office, "tern", "A1", 300)
  grant(people.office, "skua", 1, 500)
  people.skua.send(Server.offers.make(open_round(people.office, 1), lease(500, 2.00)))
  set_peer("smtp", :down)
  people.office.send(Server.reminders.send(1))
  people
}

test "a reminder waits for the relay however long it takes, and a notice for only three days" {
  set_time_limit(5m)
  (outage, skuas): (Duration, List<Text>) = each((48h, ["Round 1 is over"]), (120h, []))
  play(() => {
    office = fleet_with_reminder_waiting().office
    since = checkpoint()
    close_round(office, 1)
    wait(outage)
    set_peer("smtp", :ok)
    wait(1h)
    expect subjects(since) == [["Round 1 is open for Cod"], skuas, []]
  })
}

test "both kinds of mail outlast a restart, and the round goes on" {
  play(() => {
    Fleet { office, tern, skua, petrel } = fleet_with_reminder_waiting()
    petrel.send(Server.offers.make(open_round(office, 2), want(10, 1.00)))
    cancel_round(office, 2)
    (owners, since) = ([copy tern, copy skua, petrel], checkpoint())
    statements = owners.map(owner => owner.send(Server.quota.mine()))

    kill()
    set_peer("smtp", :ok)
    start([])
    wait(1h)
    expect owners.map(owner => owner.send(Server.quota.mine())) == statements
    expect subjects(since) == [["Round 1 is open for Cod"], [], ["Round 2 is over"]]
    expect office.send(Server.reminders.send(1)) fails e
      and e.message == "A reminder has already been sent for round 1."

    tern.send(Server.offers.make(1, want(300, 2.40)))
    close_round(office, 1)
    expect office.send(Server.market.round(1)).status is :closed(outcome)
      and (outcome.price, outcome.kilograms) == (2.00, 300)
    expect held_and_owed(tern) == (0, 0) and held_and_owed(skua) == (200, 0)
  })
}

// A job that an earlier release queued is found by its queue's name, and read by its fields' names.
test "mail is queued under the names that it always had" {
  expect NoticeQueue.name == "round-notices" and ReminderQueue.name == "round-reminders"
  expect json.encode(NoticeMail { round: 2, owner_id: "a" }) == `{"round":2,"owner_id":"a"}`
  reminder = ReminderMail {
    round: 1,
    owner_id: "a",
    species: "Cod",
    kilograms: 3,
    closes_at: Moment.epoch(),
  }

  expect json.encode(reminder)
    == `{"round":1,"owner_id":"a","species":"Cod","kilograms":3,"closes_at":"1970-01-01T00:00:00.000Z"}`
}
