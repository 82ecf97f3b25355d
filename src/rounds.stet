// How officers run a round.
import calls { Edit, Seen }
import server/backend { Staff, Tx }
import ./closing
import ./market
import ./round_mail
import ./species
import ./state { Reason, Round, State }

// A mistyped year would otherwise leave a round open unnoticed.
const longest_round = 24h * 31

// Returns the round if there's still time to change it or its offers. The clock decides, since a
// round may not be settled until a moment after it's due.
pub fn still_open(db: State, number: Int, now: Moment) -> Round {
  round = market.saved_round(db, number)
  if round.status is :canceled(..) { fail calls.invalid("Round {number} has been canceled.") }
  if not round.takes_offers(now) { fail calls.invalid("Round {number} has closed.") }
  round
}

fn check_closing_time(closes_at: Moment, now: Moment) {
  if closes_at <= now {
    fail calls.invalid("That time has already passed.", field: "closes_at")
  }

  if closes_at > now + longest_round {
    fail calls.invalid("Choose a time within the next 31 days.", field: "closes_at")
  }
}

// Returns the new round's number.
export mutation open(
  _: Staff,
  edit db: State,
  edit tx: Tx,
  species_id: Int,
  closes_at: Moment,
) -> Int {
  name = species.name_of(db, species_id)
  if db.open_round(species_id) is some((other, _)) {
    fail calls.invalid("Round {other} is already open for {name}.", field: "species_id")
  }

  check_closing_time(closes_at, tx.now)
  number = db.rounds.size() + 1
  db.rounds.insert(number, Round { species: species_id, opened_at: tx.now, closes_at })
  number
}

export mutation move(
  _: Staff,
  edit db: State,
  edit tx: Tx,
  number: Int,
  closes_at: Edit<Moment>,
) -> Moment {
  round = still_open(db, number, tx.now)
  new_time = closes_at.over(round.closes_at)
  if new_time < round.closes_at {
    fail calls.invalid(
      "A closing time can only be put later. You can close the round early instead.",
      field: "closes_at",
    )
  }

  check_closing_time(new_time, tx.now)
  db.rounds.put(number, Round { ..round, closes_at: new_time })
  new_time
}

export mutation cancel(
  _: Staff,
  edit db: State,
  edit tx: Tx,
  seen: Seen<market.Round>,
  reason: Reason,
) {
  number = seen.value.number
  round = still_open(db, number, tx.now)
  seen.check_unchanged(market.shown(db, number))
  db.rounds.put(number, Round { ..round, status: :canceled(tx.now, reason) })
  round_mail.announce(db, edit tx, number)
}

// Closes a round before its time.
export mutation close(_: Staff, edit db: State, edit tx: Tx, seen: Seen<market.Round>) {
  number = seen.value.number
  _ = still_open(db, number, tx.now)
  seen.check_unchanged(market.shown(db, number))
  closing.settle(edit db, edit tx, number)
}
