// The server's routes.
import server/backend
import server/http
import ./account
import ./account_mail
import ./bill_lists
import ./bills
import ./board
import ./county
import ./credit
import ./entries
import ./findings
import ./history
import ./notices
import ./offers
import ./people
import ./pipes
import ./reminders
import ./reset
import ./state { database }
import ./trench

pub fn config() -> http.Config {
  http.Config {
    logged_params: ["id"],  // The log shows each mutation's id, so it mustn't be a secret.
  }
}

// A file's add_routes serves its queries and mutations.
pub fn add(edit router: backend.Router) {
  account.add_routes(edit router)
  bill_lists.add_routes(edit router)
  bills.add_routes(edit router)
  board.add_routes(edit router)
  county.add_routes(edit router)
  credit.add_routes(edit router)
  entries.add_routes(edit router)
  findings.add_routes(edit router)
  history.add_routes(edit router)
  offers.add_routes(edit router)
  people.add_routes(edit router)
  pipes.add_routes(edit router)
  reset.add_routes(edit router)
  trench.add_routes(edit router)
  backend.add_sign_out(edit router, database)
  router.background(() => account_mail.send_codes(database))
  router.background(() => account_mail.send_links(database))
  router.background(() => notices.send_queued())
  router.background(() => reminders.queue_when_due())
}

// Says who sent each request.
pub fn identify(request: backend.Credentials) -> backend.Identity {
  backend.identify(request, database.members())
}
