// The server's routes.
import server/backend
import server/http
import ./account
import ./account_mail
import ./contacts
import ./dogs
import ./handouts
import ./notices
import ./orders
import ./people
import ./reset
import ./runs
import ./state { database }

pub fn config() -> http.Config {
  http.Config {
    logged_params: ["id"],  // The log shows each mutation's id, so it mustn't be a secret.
  }
}

// A file's add_routes serves its queries and mutations.
pub fn add(edit router: backend.Router) {
  account.add_routes(edit router)
  contacts.add_routes(edit router)
  dogs.add_routes(edit router)
  handouts.add_routes(edit router)
  orders.add_routes(edit router)
  people.add_routes(edit router)
  reset.add_routes(edit router)
  runs.add_routes(edit router)
  backend.add_sign_out(edit router, database)
  router.background(() => account_mail.send_codes(database))
  router.background(() => account_mail.send_links(database))
  router.background(() => notices.send_queued())
}

// Says who sent each request.
pub fn identify(request: backend.Credentials) -> backend.Identity {
  backend.identify(request, database.members())
}
