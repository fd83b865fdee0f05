// The server's routes.
import server/backend
import server/http
import ./account
import ./account_mail
import ./assigning
import ./desk
import ./ending
import ./follow_ups
import ./notes
import ./opening
import ./people
import ./queue
import ./reply_mail
import ./reset
import ./saved_names
import ./state { database }
import ./tickets

// To keep one user from filling the server, add `calls_per_tenant` (`stet doc OVERLOAD`).
pub fn config() -> http.Config {
  http.Config {
    logged_params: ["id"],  // The log shows each mutation's id, so it mustn't be a secret.
  }
}

// A file's add_routes serves its queries and mutations.
pub fn add(edit router: backend.Router) {
  account.add_routes(edit router)
  assigning.add_routes(edit router)
  desk.add_routes(edit router)
  ending.add_routes(edit router)
  follow_ups.add_routes(edit router)
  notes.add_routes(edit router)
  opening.add_routes(edit router)
  people.add_routes(edit router)
  queue.add_routes(edit router)
  reset.add_routes(edit router)

  // 10,000 of the longest names come to 5.5 MB.
  router.with(http.Options { max_body: 6 << 20 }, group => saved_names.add_routes(edit group))
  tickets.add_routes(edit router)
  backend.add_sign_out(edit router, database)
  router.background(() => account_mail.send_codes(database))
  router.background(() => account_mail.send_links(database))
  router.background(() => reply_mail.send_all())
}

// Says who sent each request.
pub fn identify(request: backend.Credentials) -> backend.Identity {
  backend.identify(request, database.members())
}
