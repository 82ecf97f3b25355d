// The two kinds of mail that owners get about a round: a notice that it's over, and a reminder to
// those who owe. Each waits in a queue of its own, since they're given up at different times.
import error
import json { Json }
import smtp
import time
import server/jobs
import server/private_rows
import server/saved_state { Tx }
import ../share/amounts { kg, pounds }
import ./mail_settings
import ./mail_settings { Mailer }
import ./market
import ./market { Round }
import ./state { database, State }

// ## Sending

// A notice only repeats what the round's page says, so it's given up after three days.
pub fn send_notices() {
  send_queued(NoticeQueue {}, give_up: :after(72h), word_notice)
}

// A round can't have a second reminder, so however long the relay is down, this keeps trying.
pub fn send_reminders() {
  send_queued(ReminderQueue {}, give_up: :not_ever, word_reminder)
}

data Letter { owner_id: Text, subject: Text, text: Text }

// Sends a queue's mail until the server stops. account_mail logs what's wrong with the settings.
fn send_queued<Q: jobs.Queue>(
  queue: Q,
  give_up: jobs.GiveUp,
  word: concurrent fn(Q.Value, Href) -> Letter,
) {
  (mailer, site_url) = (mail_settings.mailer(), mail_settings.site_url()) catch _ { return }
  queue.run_calls(
    database,
    :one_peer,
    job => send_letter(mailer, word(job.value, site_url), job.idempotency_key),
    options: jobs.Options { give_up },
  )
}

fn send_letter(mailer: Mailer, letter: Letter, key: Str) {
  member = database.members().get(letter.owner_id) else return
  if member.disabled { return }
  address =
    smtp.Address.parse_international(member.name) else fail jobs.give_up(error.other("bad address"))
  mailer.send(address, letter.subject, letter.text, key: key)
}

// ## Telling each owner who made an offer that the round is over

// The mail says only what's public, and links to their own result.
data NoticeMail { round: Int, owner_id: Text }
NoticeMail is Json { is_saved = true }

data NoticeQueue {}

NoticeQueue is jobs.Queue {
  name = "round-notices"
  Value = NoticeMail
}

// Call this in the change that ends the round, so that a crash can't lose the mail.
pub fn announce(db: State, edit tx: Tx, round: Int) {
  for owner_id in db.owners_in(round) {
    NoticeQueue {}.add(edit tx, "round {round}", NoticeMail { round, owner_id })
  }
}

fn word_notice(mail: NoticeMail, site_url: Href) -> Letter {
  round = market.shown(database.state(), mail.round) catch _ { panic("a round is never removed") }
  link: Href = "{site_url}/rounds/{round.number}"
  text = "{summary(round)}\n\nSee the round, and your own result:\n{link}\n"
  Letter { owner_id: mail.owner_id, subject: "Round {round.number} is over", text }
}

fn summary(round: Round) -> Text {
  match round.status {
    :closed(outcome) if outcome.price is some(price) =>
      "{round.species} settled at {pounds(price)} per kg."
    :closed(_) => "No offers for {round.species} met, so nothing was traded."
    :canceled(_, reason) => "The office canceled the round for {round.species}: {reason}"
    :open => panic("a notice is only queued as its round ends")
  }
}

// ## Reminding an owner who owes

// One owner's mail. It has all that it says, so that a later try sends the same figures.
data ReminderMail { round: Int, owner_id: Text, species: Text, kilograms: Int, closes_at: Moment }
ReminderMail is Json { is_saved = true }

data ReminderQueue {}

ReminderQueue is jobs.Queue {
  name = "round-reminders"
  Value = ReminderMail
}

// Queues a mail for each of these owners who hasn't offered to take any on. Call this in the change
// that saves the reminder. It reads sealed offers, so it mustn't return anything, or fail.
pub fn remind(db: State, edit tx: Tx, number: Int, round: state.Round, owing: [Text])
    fails nothing {
  // No mail has another boat's debt, or another round's closing time.
  claim before queue_reminder(_, mail) {
    owing.has(mail.owner_id)
      and mail.kilograms == db.owed(mail.owner_id, round.species)
      and (mail.round, mail.closes_at) == (number, round.closes_at)
  }

  species = db.species.get(round.species)?.name else panic("a round's species exists")
  for owner_id in owing {
    if wants_quota(db, number, owner_id) { continue }
    kilograms = db.owed(owner_id, round.species)
    mail = ReminderMail { round: number, owner_id, species, kilograms, closes_at: round.closes_at }
    queue_reminder(edit tx, mail)
  }
}

fn queue_reminder(edit tx: Tx, mail: ReminderMail) {
  ReminderQueue {}.add(edit tx, "round {mail.round}", mail)
}

fn wants_quota(db: State, round: Int, owner_id: Str) -> Bool {
  db.offers.all().under((round, owner_id)).values().any(stored => {
    stored.read(private_rows.read_as(owner_id))?.terms.side is some(:take_on)
  })
}

fn word_reminder(mail: ReminderMail, site_url: Href) -> Letter {
  ReminderMail { round, owner_id, species, kilograms, closes_at } = mail
  link: Href = "{site_url}/rounds/{round}"
  text = """
    Your boat owes {kg(kilograms)} of {species}.

    You can offer to take some on in round {round}, which closes on {in_utc(closes_at)}:
    {link}

    """
  Letter { owner_id, subject: "Round {round} is open for {species}", text }
}

fn in_utc(at: Moment) -> Text {
  (date, clock) = (time.date(at), time.time_of_day(at))
  day = "{date.day} {time.month_names[date.month - 1]} {date.year}"
  "{day} at {clock.hour.zero_pad(2)}:{clock.minute.zero_pad(2)} UTC"
}
