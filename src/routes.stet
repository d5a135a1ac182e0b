// The server's routes.
import server/backend
import server/http
import ./account
import ./account_mail
import ./board
import ./finds
import ./history
import ./hunts
import ./invitations
import ./items
import ./judging
import ./news
import ./people
import ./reset
import ./roster
import ./stages
import ./state { database }
import ./teams

// To keep one user from filling the server, add `calls_per_tenant` (`stet doc OVERLOAD`).
pub fn config() -> http.Config {
  http.Config {
    logged_params: ["id", "hunt_id"],  // The log shows these, so they mustn't be secrets.
  }
}

// A file's add_routes serves its queries and mutations.
pub fn add(edit router: backend.Router) {
  account.add_routes(edit router)
  board.add_routes(edit router)
  finds.add_routes(edit router)
  history.add_routes(edit router)
  hunts.add_routes(edit router)
  invitations.add_routes(edit router)
  items.add_routes(edit router)
  judging.add_routes(edit router)
  news.add_routes(edit router)
  people.add_routes(edit router)
  reset.add_routes(edit router)
  roster.add_routes(edit router)
  stages.add_routes(edit router)
  teams.add_routes(edit router)
  backend.add_sign_out(edit router, database)
  router.background(() => account_mail.send_codes(database))
  router.background(() => account_mail.send_links(database))
}

// Says who sent each request.
pub fn identify(request: backend.Credentials) -> backend.Identity {
  backend.identify(request, database.members())
}
