// The server's routes.
import server/backend
import server/http
import ./account
import ./account_mail
import ./book
import ./closing
import ./fleet
import ./landings
import ./market
import ./offers
import ./people
import ./quota
import ./reminders
import ./reset
import ./round_mail
import ./rounds
import ./species
import ./state { database }
import ./upload
import ./years

pub fn config() -> http.Config {
  http.Config {
    logged_params: ["id"],  // The log shows each mutation's id, so it mustn't be a secret.
  }
}

// A file's add_routes serves its queries and mutations.
pub fn add(edit router: backend.Router) {
  account.add_routes(edit router)
  book.add_routes(edit router)
  book.add_download(edit router)
  fleet.add_routes(edit router)
  landings.add_routes(edit router)
  market.add_routes(edit router)
  offers.add_routes(edit router)
  people.add_routes(edit router)
  quota.add_routes(edit router)
  reminders.add_routes(edit router)
  reset.add_routes(edit router)
  rounds.add_routes(edit router)
  species.add_routes(edit router)
  upload.add_routes(edit router)
  years.add_routes(edit router)
  backend.add_sign_out(edit router, database)
  router.background(() => closing.close_when_due())
  router.background(() => round_mail.send_notices())
  router.background(() => round_mail.send_reminders())
  router.background(() => account_mail.send_codes(database))
  router.background(() => account_mail.send_links(database))
}

// Says who sent each request.
pub fn identify(request: backend.Credentials) -> backend.Identity {
  backend.identify(request, database.members())
}
