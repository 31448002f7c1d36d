// The server's routes.
import server/backend
import server/http
import server/verbs { Verbs }
import ./account
import ./account_mail
import ./amending
import ./booking
import ./notices
import ./overruns
import ./people
import ./photos
import ./reset
import ./samples
import ./spell_amending
import ./spell_booking
import ./spells
import ./state { database }
import ./viewings
import ./works

// To keep one user from filling the server, add `calls_per_tenant` (`stet doc OVERLOAD`).
pub fn config() -> http.Config {
  http.Config {
    logged_params: ["id"],  // The log shows each mutation's id, so it mustn't be a secret.
  }
}

// A file's add_routes serves its queries and mutations.
pub fn add(edit router: backend.Router) {
  account.add_routes(edit router)
  amending.add_routes(edit router)
  booking.add_routes(edit router)
  notices.add_routes(edit router)
  overruns.add_routes(edit router)
  people.add_routes(edit router)
  photos.add_routes(edit router)
  reset.add_routes(edit router)
  samples.add_routes(edit router)
  spell_amending.add_routes(edit router)
  spell_booking.add_routes(edit router)
  spells.add_routes(edit router)
  viewings.add_routes(edit router)
  works.add_routes(edit router)
  router.stream("GET /photos/:id", photos.send)
  backend.add_sign_out(edit router, database)
  router.background(() => account_mail.send_codes(database))
  router.background(() => account_mail.send_links(database))
  router.background(() => notices.send_all())
}

// Says who sent each request.
pub fn identify(request: backend.Credentials) -> backend.Identity {
  backend.identify(request, database.members())
}
