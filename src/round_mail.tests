import server/scenarios { Checkpoint, checkpoint, last_as_reply, wait }
import ./helpers { busy_harbor, close_round, harbor, Harbor, lease, seen_round }
import ./main { play }
import ./offers
import ./people { id_of }
import ./rounds

with scenarios

fn mail_count(since: Checkpoint, name: Str) -> Int {
  since.outgoing_calls("MAIL {name}@example.com").size
}

fn last_mail(since: Checkpoint, name: Str) -> Text {
  copy last_as_reply(since.outgoing_calls("MAIL {name}@example.com")).body
}

test "each owner who made offers gets one mail with the price, unless they've been disabled" {
  play(() => {
    (office, since) = (busy_harbor().office, checkpoint())
    office.send(Server.people.set_disabled(id_of(office, "ann"), true))
    wait(25h)
    expect ["ann", "bo", "cy"].map(name => mail_count(since, name)) == [0, 1, 1]
    expect last_mail(since, "cy").lines() == [
      "Cod settled at £2.50 per kg.",
      "",
      "See the round, and your own result:",
      "https://app.example/rounds/1",
    ]
  })
}

test "only those who made offers are told of a round that came to nothing" {
  play(() => {
    Harbor { office, ann, .. } = harbor()
    ann.send(Server.offers.make(1, lease(100, 2.00)))
    (since, is_canceled) = (checkpoint(), each(false, true))
    if is_canceled {
      office.send(Server.rounds.cancel(seen_round(office, 1), "Storm"))
    } else {
      close_round(office, 1)
    }

    wait(1m)
    expect mail_count(since, "bo") == 0
    expect last_mail(since, "ann").starts_with(
      if is_canceled {
        "The office canceled the round for Cod: Storm"
      } else {
        "No offers for Cod met"
      }
    )
  })
}
