// The server's routes.
import server/backend
import server/http
import ./account
import ./account_mail
import ./accounts
import ./booklet
import ./directory
import ./homes
import ./invitations
import ./listing
import ./reset
import ./roll
import ./slip_passwords
import ./slips
import ./state { database }
import ./witnesses

pub fn config() -> http.Config {
  http.Config {
    logged_params: ["id"],  // The log shows each mutation's id, so it mustn't be a secret.
  }
}

// A file's add_routes serves its queries and mutations.
pub fn add(edit router: backend.Router) {
  account.add_routes(edit router)
  accounts.add_routes(edit router)
  booklet.add_routes(edit router)
  directory.add_routes(edit router)
  homes.add_routes(edit router)
  invitations.add_routes(edit router)
  listing.add_routes(edit router)
  reset.add_routes(edit router)
  roll.add_routes(edit router)
  slip_passwords.add_routes(edit router)
  slips.add_routes(edit router)
  witnesses.add_routes(edit router)
  backend.add_sign_out(edit router, database)
  router.background(() => account_mail.send_links(database))
}

// Says who sent each request.
pub fn identify(request: backend.Credentials) -> backend.Identity {
  backend.identify(request, database.members())
}
