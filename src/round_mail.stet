// The mail that tells each owner who made an offer that the round is over. It says only what's
// public, and links to their own result.
import error
import json { Json }
import smtp
import server/jobs
import server/mail
import server/saved_state { Tx }
import ../share/amounts { pounds }
import ./mail_settings
import ./market
import ./market { Round }
import ./state { database, State }

data Notice { round: Int, owner_id: Text }
Notice is Json { is_saved = true }

data Notices {}

Notices is jobs.Queue {
  name = "round-notices"
  Value = Notice
}

// Call this in the change that ends the round, so that a crash can't lose the mail.
pub fn announce(db: State, edit tx: Tx, round: Int) {
  for owner_id in db.owners_in(round) {
    Notices {}.add(edit tx, "round {round}", Notice { round, owner_id })
  }
}

// Sends the notices until the server stops. account_mail logs what's wrong with the settings.
pub fn send_notices() {
  (mailer, site_url) = (mail_settings.mailer(), mail_settings.site_url()) catch _ { return }
  Notices {}.run_calls(database, :one_peer, job => send(mailer, site_url, job))
}

// If this fails, it's called again later.
fn send(mailer: mail_settings.Mailer, site_url: Href, job: jobs.Job<Notice>) {
  member = database.members().get(job.value.owner_id) else return
  if member.disabled { return }
  address =
    smtp.Address.parse_international(member.name) else fail jobs.give_up(error.other("bad address"))
  round = market.shown(database.state(), job.value.round) catch _ {
    panic("a round is never removed")
  }

  link: Href = "{site_url}/rounds/{round.number}"
  message = smtp.Mail {
    sender: smtp.Mailbox { name: "", address: mailer.sender },
    to: [smtp.Mailbox { name: "", address }],
    subject: "Round {round.number} is over",
    text: "{summary(round)}\n\nSee the round, and your own result:\n{link}\n",
  }

  with mail.Transport = mailer.relay {
    jobs.require_sent(mail.try_send(job.idempotency_key, message))
  }
}

fn summary(round: Round) -> Text {
  match round.status {
    :closed(outcome) if outcome.price is some(price) =>
      "{round.species} settled at {pounds(price)} per kg."
    :closed(_) => "No offers for {round.species} met, so nothing was traded."
    :canceled(_, reason) => "The office canceled the round for {round.species}: {reason}"
    :open => panic("a notice is only queued as its round ends")
  }
}
