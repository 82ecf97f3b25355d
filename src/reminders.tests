import calls { Edit }
import tasks
import test_tabs { css }
import time
import server/scenarios {
  anonymous, Checkpoint, checkpoint, kill, move_clock, set_peer, start, TestClient, wait,
}
import ./account { signed_in }
import ./helpers {
  Bar, cancel_round, close_round, Fleet, fleet_without_quota, grant, held_and_owed, impose, land,
  lease, open_round, seen_round, want,
}
import ./main { play }
import ./offers { offers_of }
import ./species
import ./people { invited }

with scenarios

// Round 1 is open for cod, and Tern owes 300 kg of it.
fn fleet_with_debt() -> Fleet {
  people = fleet_without_quota()
  land(people.office, "tern", "A1", 300)
  _ = open_round(people.office, 1)
  people
}

fn remind(officer: TestClient, round: Int = 1) { officer.send(Server.reminders.send(round)) }

fn boats_counted(officer: TestClient, round: Int = 1) -> Int? {
  officer.send(Server.reminders.sent(round))?.boats
}

// Waits for the mail, and returns each one's first line, after the name of whoever got it.
fn reminded(since: Checkpoint) -> List<Text> {
  wait(1m)
  lines = ["admin", "petrel", "skua", "tern"].flat_map(name => {
    since.outgoing_calls("MAIL {name}@example.com").map(it => "{name}: {it.body.lines()[0]}")
  })

  expect lines.size == since.outgoing_calls("MAIL").size
  lines
}

const terns_reminder = "tern: Your boat owes 300 kg of Cod."

fn moment(text: Str) -> Moment { time.parse(text) else panic("that's a time") }

test "each boat that owes is told its own figure, once in each round" {
  play(() => {
    move_clock(moment("2027-01-09T09:00:00Z") - Clock.now())
    Fleet { office, .. } = fleet_without_quota()
    land(office, "tern", "A1", 300)
    land(office, "skua", "A2", 1_250)
    grant(office, "petrel", 1, 500)
    land(office, "petrel", "A3", 40, species: 2)
    closes_at = moment("2027-01-15T12:00:00Z")
    _ = office.send(Server.rounds.open(1, closes_at))

    since = checkpoint()
    remind(office)
    expect reminded(since) == ["skua: Your boat owes 1,250 kg of Cod.", terns_reminder]
    for mail in since.outgoing_calls("MAIL") {
      expect mail.header("subject") == "Round 1 is open for Cod"
      expect mail.body.lines()[1..] == [
        "",
        "You can offer to take some on in round 1, which closes on 15 January 2027 at 12:00 UTC:",
        "https://app.example/rounds/1",
      ]
    }

    later = checkpoint()
    land(office, "petrel", "A4", 600)
    _ = office.send(Server.rounds.move(1, Edit.of(closes_at, closes_at + 24h)))
    expect remind(office) fails e and e.message == "A reminder has already been sent for round 1."
    expect boats_counted(office) == 2 and reminded(later).is_empty()

    close_round(office, 1)
    remind(office, open_round(office, 1))
    expect boats_counted(office, 2) == 3
    expect reminded(later) == [
      "petrel: Your boat owes 100 kg of Cod.",
      "skua: Your boat owes 1,250 kg of Cod.",
      terns_reminder,
    ]
  })
}

test "a reminder with nobody to remind is refused, and can be sent later" {
  play(() => {
    office = fleet_without_quota().office
    grant(office, "tern", 1, 200)
    (round, since) = (open_round(office, 1), checkpoint())
    expect remind(office, round) fails e and e.message == "There's nobody to remind."
    expect boats_counted(office) is none

    land(office, "tern", "A1", 500)
    remind(office)
    expect boats_counted(office) == 1 and reminded(since) == [terns_reminder]
  })
}

test "officers and disabled owners are neither reminded nor counted" {
  play(() => {
    office = fleet_without_quota().office
    for name in ["tern", "skua", "petrel"] { land(office, name, name, 100) }
    impose(office, "skua", :disabled)
    impose(office, "petrel", each(Bar.made_officer, :made_admin))
    (round, since) = (open_round(office, 1), checkpoint())
    remind(signed_in("petrel"), round)
    expect reminded(since) == ["tern: Your boat owes 100 kg of Cod."]
    expect office.send(Server.reminders.sent(1)).map(it => (it.officer, it.boats)) == ("petrel", 1)

    impose(office, "tern", :disabled)
    close_round(office, 1)
    expect remind(office, open_round(office, 1)) fails e
      and e.message == "There's nobody to remind."
  })
}

test "only an offer to take on, in that round, spares a boat the mail, and it's still counted" {
  play(() => {
    Fleet { office, tern, skua, petrel } = fleet_with_debt()
    grant(office, "skua", 1, 50)
    skua.send(Server.offers.make(1, lease(50, 2.00)))
    land(office, "skua", "A2", 70)
    land(office, "petrel", "A3", 900)
    tern.send(Server.offers.make(open_round(office, 2), want(300, 2.00)))
    petrel.send(Server.offers.make(1, want(1, 0.01)))

    (owners, round, since) = ([tern, skua, petrel], seen_round(office, 1).value, checkpoint())
    before = owners.map(it => (offers_of(it), held_and_owed(it)))
    remind(office)
    expect reminded(since) == ["skua: Your boat owes 20 kg of Cod.", terns_reminder]
    expect boats_counted(office) == 3
    expect owners.map(it => (offers_of(it), held_and_owed(it))) == before
    expect seen_round(office, 1).value == round
  })
}

test "a boat that has offered for its debt is counted with the others, and only they are mailed" {
  play(() => {
    (Fleet { office, tern, .. }, since) = (fleet_with_debt(), checkpoint())
    land(office, "skua", "A2", 20)
    land(office, "petrel", "A3", 900)
    tern.send(Server.offers.make(1, want(300, 2.00)))
    remind(office)
    expect boats_counted(office) == 3
    expect reminded(since)
      == ["petrel: Your boat owes 900 kg of Cod.", "skua: Your boat owes 20 kg of Cod."]
  })
}

// To refuse it would tell the officer that Tern has offered.
test "a reminder is accepted even if every boat that owes has offered" {
  play(() => {
    (Fleet { office, tern, .. }, since) = (fleet_with_debt(), checkpoint())
    tern.send(Server.offers.make(1, want(300, 2.00)))
    remind(office)
    expect boats_counted(office) == 1 and reminded(since).is_empty()
  })
}

test "every officer sees who sent the reminder in place of the button, and nobody else does"
    with test_tabs {
  set_time_limit(2m)
  play(() => {
    Fleet { office, tern, .. } = fleet_without_quota()
    _ = open_round(office, 1)
    (olga, _) = invited("olga", :officer)
    (tab, other_tab) = (olga.open_tab("/rounds/1"), office.open_tab("/rounds/1"))
    outsiders = [tern.open_tab("/rounds/1"), anonymous().open_tab("/rounds/1")]
    tab.click("Send a reminder")
    expect tab.screen().contains("There's nobody to remind.")

    land(office, "tern", "A1", 300)
    land(office, "skua", "A2", 1_250)
    wait(2h)
    expect outsiders.all(it => not it.screen().lower_ascii().contains("remind"))
    since = checkpoint()
    tab.set_network(each(:ok, :lost_reply(1)))
    tab.click("Send a reminder")
    expect reminded(since).size == 2 and not tab.screen().contains("already been sent")

    for it in [tab, other_tab] {
      expect it.texts(css(".reminded"))
        == ["olga sent a reminder on Mar 1, 2027, 11:00 AM, for 2 boats."]
      expect not it.is_visible("Send a reminder")
    }

    expect outsiders.all(it => not it.screen().lower_ascii().contains("remind"))
  })
}

test "an owner or a visitor can't send a reminder, or ask about one" {
  play(() => {
    (Fleet { office, tern, .. }, since) = (fleet_with_debt(), checkpoint())
    for is_sent in [false, true] {
      if is_sent { remind(office) }
      for (client, status) in [(copy tern, 403), (anonymous(), 401)] {
        expect client.post_call(Server.reminders.send(1)).status() == status
        expect client.post_call(Server.reminders.sent(1)).status() == status
      }

      expect reminded(since).size == if is_sent { 1 } else { 0 }
    }
  })
}

type Ending = closed | canceled | due

test "a reminder is refused for a round that's over, past its closing time or unknown" {
  play(() => {
    (office, since) = (fleet_with_debt().office, checkpoint())
    ending = each(Ending.closed, :canceled, :due)
    match ending {
      :closed => close_round(office, 1)
      :canceled => cancel_round(office, 1)
      :due => move_clock(24h)
    }

    expect remind(office) fails e
      and e.message
        == if ending is :canceled { "Round 1 has been canceled." } else { "Round 1 has closed." }
    expect remind(office, 2) fails e and e.message == "There's no such round."
    expect boats_counted(office) is none and reminded(since).is_empty()
  })
}

// ## Races and failures

test "of two officers who send the reminder at the same moment, one is refused" {
  play(() => {
    officers = [fleet_with_debt().office, invited("olga", :officer).0]
    since = checkpoint()
    simulate(only: [], () => {
      told = tasks.map(officers, officer => officer.post_call(Server.reminders.send(1)).status())
      expect told.sorted() == [200, 400]
    })

    expect reminded(since) == [terns_reminder]
  })
}

test "a reminder outlasts the relay's outage and a restart, with the figures that it was sent with" {
  set_time_limit(5m)
  play(() => {
    (office, since) = (fleet_with_debt().office, checkpoint())
    land(office, "skua", "A2", 10)
    closes_at = moment("2027-03-05T07:05:00Z")
    _ = office.send(
      Server.rounds.move(1, Edit.of(seen_round(office, 1).value.closes_at, closes_at))
    )
    set_peer("smtp", :down)
    remind(office)

    land(office, "tern", "A3", 5)
    impose(office, "skua", :disabled)
    _ = office.send(Server.species.rename(1, Edit.of("Cod", "Torsk")))
    _ = office.send(Server.rounds.move(1, Edit.of(closes_at, closes_at + 1h)))
    kill()
    start([])
    wait(each(1m, 120h))
    expect reminded(since).is_empty()

    set_peer("smtp", :ok)
    wait(1h)
    expect reminded(since) == [terns_reminder]
    expect since.outgoing_calls("MAIL")[0].body.contains("5 March 2027 at 07:05 UTC")
  })
}

// If the server dies just as the relay takes a mail, it can't know that, and sends it again. A
// mailbox goes by the Message-ID to tell that it's the same one.
test "an owner gets one message, even if the server crashes or its disk or the relay fails" {
  set_time_limit(5m)
  play(() => {
    (office, since) = (fleet_with_debt().office, checkpoint())
    simulate(() => {
      _ = office.post_call(Server.reminders.send(1))
      wait(1s)
    })

    expect office.post_call(Server.reminders.send(1)).status() is 200 | 400
    wait(1h)
    copies = since.outgoing_calls("MAIL tern@example.com")
    expect Set.of(copies.map(it => (it.header("message-id"), it.body))).size == 1
    expect boats_counted(office) == 1 and not copies[0].header("message-id").is_empty()
  })
}
