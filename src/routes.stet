// The server's routes.
import server/backend
import server/http
import server/jobs
import ./absence
import ./account
import ./account_mail
import ./disputes
import ./games
import ./league
import ./lobby
import ./people
import ./reminders
import ./reset
import ./state { database }
import ./turns

// Nothing limits how fast a user may read. For that, add `calls_per_tenant_per_second`.
pub fn config() -> http.Config {
  http.Config {
    logged_params: ["id"],  // The log shows each mutation's id, so it mustn't be a secret.
  }
}

// A file's add_routes serves its queries and mutations.
pub fn add(edit router: backend.Router) {
  absence.add_routes(edit router)
  account.add_routes(edit router)
  disputes.add_routes(edit router)
  games.add_routes(edit router)
  league.add_routes(edit router)
  lobby.add_routes(edit router)
  people.add_routes(edit router)
  reminders.add_routes(edit router)
  reset.add_routes(edit router)
  turns.add_routes(edit router)
  backend.add_sign_out(edit router, database)
  router.background(() => account_mail.send_codes(database))
  router.background(() => account_mail.send_links(database))
  router.background(
    () => jobs.when_due(database, db => db.games.times(it => it.deadline), turns.run_out)
  )
  router.background(
    () => jobs.when_due(database, db => db.games.times(it => it.reminder), reminders.queue)
  )
  router.background(() => reminders.send_queued())
}

// Says who sent each request.
pub fn identify(request: backend.Credentials) -> backend.Identity {
  backend.identify(request, database.members())
}
