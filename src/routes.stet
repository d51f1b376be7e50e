// The server's routes.
import server/backend
import server/http
import ./absence
import ./account
import ./account_mail
import ./agendas
import ./answers
import ./articles
import ./board
import ./bundles
import ./carrying
import ./conference
import ./delegations
import ./mail_settings
import ./people
import ./reminder_mail
import ./reminders
import ./reset
import ./survey
import ./state { database }

// To keep one user from filling the server, add `calls_per_tenant` (`stet doc OVERLOAD`).
pub fn config() -> http.Config {
  http.Config {
    logged_params: ["id"],  // The log shows each mutation's id, so it mustn't be a secret.
  }
}

// A file's add_routes serves its queries and mutations.
pub fn add(edit router: backend.Router) {
  absence.add_routes(edit router)
  account.add_routes(edit router)
  agendas.add_routes(edit router)
  answers.add_routes(edit router)
  articles.add_routes(edit router)
  board.add_routes(edit router)
  bundles.add_routes(edit router)
  carrying.add_routes(edit router)
  conference.add_routes(edit router)
  delegations.add_routes(edit router)
  people.add_routes(edit router)
  reminders.add_routes(edit router)
  reset.add_routes(edit router)
  survey.add_routes(edit router)
  backend.add_sign_out(edit router, database)
  router.background(() => mail_settings.warn_if_cant_send())
  router.background(() => account_mail.send_links(database))
  router.background(() => reminder_mail.send_queued())
}

// Says who sent each request.
pub fn identify(request: backend.Credentials) -> backend.Identity {
  backend.identify(request, database.members())
}
