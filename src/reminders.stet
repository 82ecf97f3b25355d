// How officers remind the boats that owe of an open round. Officers know who owes, so a count or a
// refusal that left out those who have offered would unseal their offers. Both therefore go by who
// owes, and only round_mail, which tells the officer nothing, asks who has offered.
import calls
import server/backend { Staff, Tx }
import server/members { Members }
import ./access
import ./account
import ./roles { Role }
import ./round_mail
import ./rounds
import ./state { SentReminder, State }

export mutation send(_: Staff, edit db: State, edit tx: Tx, number: Int) {
  claim identical(db, State { ..old db, sent_reminders: db.sent_reminders })

  // The mail is queued once, in the change that first saves the round's reminder.
  claim round_mail.remind.calls.size == if succeeds { 1 } else { 0 }
  claim if succeeds {
    not (old db).sent_reminders.has(number) and db.sent_reminders.has(number)
  }

  // Nobody is chased for a debt that they don't have, or to a round that they can't trade in.
  claim before round_mail.remind(_, _, mailed_number, mailed_round, mailed) {
    mailed_number == number and (old db).rounds.row(number) == mailed_round and every id in mailed {
      (old db).owed(id, mailed_round.species) > 0
        and if (old tx).members.get(id) is some(member) {
          member.role < Role.officer.rank() and not member.disabled
        }
    }
  }

  round = rounds.still_open(db, number, tx.now)
  if db.sent_reminders.has(number) {
    fail calls.invalid("A reminder has already been sent for round {number}.")
  }

  owing = debtors(db, tx.members, round.species)
  if owing.is_empty() { fail calls.invalid("There's nobody to remind.") }
  db.sent_reminders.insert(number, SentReminder {
    officer_id: tx.user_id,
    at: tx.now,
    boats: owing.size,
  })

  round_mail.remind(db, edit tx, number, round, owing)
}

// The ids of the owners who owe some of a species, and could trade.
fn debtors(db: State, accounts: Members, species: Int) -> List<Text> {
  db.boats.all()
    .keys()
    .filter(id => db.owed(id, species) > 0 and access.lapse(accounts, id) is none)
}

pub data Sent { officer: Text, at: Moment, boats: Int }

// Returns none until the round's reminder has been sent.
export query sent(_: Staff, db: State, number: Int) -> Sent? {
  SentReminder { officer_id, at, boats } = try db.sent_reminders.get(number)
  Sent { officer: account.name_of(db, officer_id), at, boats }
}
