// The server's routes.
import server/backend
import server/http
import ./account
import ./account_mail
import ./archive
import ./awards
import ./call_sheet
import ./calling
import ./concerns
import ./crew
import ./crew_history
import ./crew_import
import ./dismissal
import ./fleet
import ./home
import ./own_calls
import ./people
import ./reply_time
import ./reset
import ./rest
import ./roster_import
import ./rosters
import ./state { database }
import ./trips

pub fn config() -> http.Config {
  http.Config {
    logged_params: ["id"],  // The log shows each mutation's id, so it mustn't be a secret.
  }
}

// A file's add_routes serves its queries and mutations.
pub fn add(edit router: backend.Router) {
  account.add_routes(edit router)
  archive.add_routes(edit router)
  awards.add_routes(edit router)
  call_sheet.add_routes(edit router)
  calling.add_routes(edit router)
  concerns.add_routes(edit router)
  crew.add_routes(edit router)
  crew_history.add_routes(edit router)
  crew_import.add_routes(edit router)
  dismissal.add_routes(edit router)
  fleet.add_routes(edit router)
  home.add_routes(edit router)
  own_calls.add_routes(edit router)
  people.add_routes(edit router)
  reply_time.add_routes(edit router)
  reset.add_routes(edit router)
  rest.add_routes(edit router)
  roster_import.add_routes(edit router)
  rosters.add_routes(edit router)
  trips.add_routes(edit router)
  backend.add_sign_out(edit router, database)
  router.background(() => account_mail.send_links(database))
}

// Says who sent each request.
pub fn identify(request: backend.Credentials) -> backend.Identity {
  backend.identify(request, database.members())
}
