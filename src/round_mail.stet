// The mail that owners get about a round.
import error
import json { Json }
import smtp
import time
import server/jobs
import server/mail
import server/private_rows
import server/saved_state { Tx }
import ../share/amounts { kg, pounds }
import ./mail_settings
import ./mail_settings { Mailer }
import ./market
import ./market { Round }
import ./state { database, State }

// ## Telling each owner who made an offer that the round is over

// The mail says only what's public, and links to their own result.
data Notice { round: Int, owner_id: Text }
Notice is Json { is_saved = true }

data Notices {}

Notices is jobs.Queue {
  name = "round-notices"
  Value = Notice
}

// Call this in the change that ends the round, so that a crash can't lose the mail.
pub fn announce(db: State, edit tx: Tx, round: Int) {
  for owner_id in db.owners_in(round) {
    Notices {}.add(edit tx, "round {round}", Notice { round, owner_id })
  }
}

// Sends the notices until the server stops. account_mail logs what's wrong with the settings.
pub fn send_notices() {
  (mailer, site_url) = (mail_settings.mailer(), mail_settings.site_url()) catch _ { return }
  Notices {}.run_calls(database, :one_peer, job => send_notice(mailer, site_url, job))
}

fn send_notice(mailer: Mailer, site_url: Href, job: jobs.Job<Notice>) {
  round = market.shown(database.state(), job.value.round) catch _ {
    panic("a round is never removed")
  }

  link: Href = "{site_url}/rounds/{round.number}"
  text = "{summary(round)}\n\nSee the round, and your own result:\n{link}\n"
  send(mailer, job.idempotency_key, job.value.owner_id, "Round {round.number} is over", text)
}

fn summary(round: Round) -> Text {
  match round.status {
    :closed(outcome) if outcome.price is some(price) =>
      "{round.species} settled at {pounds(price)} per kg."
    :closed(_) => "No offers for {round.species} met, so nothing was traded."
    :canceled(_, reason) => "The office canceled the round for {round.species}: {reason}"
    :open => panic("a notice is only queued as its round ends")
  }
}

// ## Reminding an owner who owes

// This has all that the mail says, so that a later try sends the same figures.
data Debt { round: Int, owner_id: Text, species: Text, kilograms: Int, closes_at: Moment }
Debt is Json { is_saved = true }

data Reminders {}

Reminders is jobs.Queue {
  name = "round-reminders"
  Value = Debt
}

// Queues a mail for each of these owners who hasn't offered to take any on. Call this in the change
// that saves the reminder. It reads sealed offers, so it mustn't return anything, or fail.
pub fn remind(db: State, edit tx: Tx, number: Int, round: state.Round, owing: [Text])
    fails nothing {
  // No mail has another boat's debt, or another round's closing time.
  claim before queue_reminder(_, debt) {
    owing.has(debt.owner_id)
      and debt.kilograms == db.owed(debt.owner_id, round.species)
      and (debt.round, debt.closes_at) == (number, round.closes_at)
  }

  species = db.species.get(round.species)?.name else panic("a round's species exists")
  for owner_id in owing {
    if wants_quota(db, number, owner_id) { continue }
    kilograms = db.owed(owner_id, round.species)
    debt = Debt { round: number, owner_id, species, kilograms, closes_at: round.closes_at }
    queue_reminder(edit tx, debt)
  }
}

fn queue_reminder(edit tx: Tx, debt: Debt) { Reminders {}.add(edit tx, "round {debt.round}", debt) }

fn wants_quota(db: State, round: Int, owner_id: Str) -> Bool {
  db.offers.all().under((round, owner_id)).values().any(stored => {
    stored.read(private_rows.read_as(owner_id))?.terms.side is some(:take_on)
  })
}

// A round can't have a second reminder, so however long the relay is down, this keeps trying.
pub fn send_reminders() {
  (mailer, site_url) = (mail_settings.mailer(), mail_settings.site_url()) catch _ { return }
  options = jobs.Options { give_up: :not_ever }
  Reminders {}.run_calls(
    database,
    :one_peer,
    job => send_reminder(mailer, site_url, job),
    options: options,
  )
}

fn send_reminder(mailer: Mailer, site_url: Href, job: jobs.Job<Debt>) {
  Debt { round, owner_id, species, kilograms, closes_at } = job.value
  link: Href = "{site_url}/rounds/{round}"
  text = """
    Your boat owes {kg(kilograms)} of {species}.

    You can offer to take some on in round {round}, which closes on {in_utc(closes_at)}:
    {link}

    """
  send(mailer, job.idempotency_key, owner_id, "Round {round} is open for {species}", text)
}

fn in_utc(at: Moment) -> Text {
  (date, clock) = (time.date(at), time.time_of_day(at))
  day = "{date.day} {time.month_names[date.month - 1]} {date.year}"
  "{day} at {clock.hour.zero_pad(2)}:{clock.minute.zero_pad(2)} UTC"
}

// ## Sending

// If this fails, its job is tried again later. `key` lets a mailbox hide a second copy.
fn send(mailer: Mailer, key: Str, owner_id: Str, subject: Str, text: Str) {
  member = database.members().get(owner_id) else return
  if member.disabled { return }
  address =
    smtp.Address.parse_international(member.name) else fail jobs.give_up(error.other("bad address"))
  message = smtp.Mail {
    sender: smtp.Mailbox { name: "", address: mailer.sender },
    to: [smtp.Mailbox { name: "", address }],
    subject,
    text,
  }

  with mail.Transport = mailer.relay { jobs.require_sent(mail.try_send(key, message)) }
}
