// The server's routes.
import server/backend
import server/http
import server/verbs { Verbs }
import ./account
import ./account_mail
import ./exercises
import ./features
import ./home
import ./loads
import ./people
import ./practice
import ./reset
import ./results
import ./stages
import ./state { database }
import ./yard_rules

pub fn config() -> http.Config {
  http.Config {
    logged_params: ["id"],  // The log shows each mutation's id, so it mustn't be a secret.
  }
}

// A file's add_routes serves its queries and mutations.
pub fn add(edit router: backend.Router) {
  account.add_routes(edit router)
  exercises.add_routes(edit router)
  features.add_routes(edit router)
  home.add_routes(edit router)
  loads.add_routes(edit router)
  people.add_routes(edit router)
  practice.add_routes(edit router)
  reset.add_routes(edit router)
  results.add_routes(edit router)
  stages.add_routes(edit router)
  yard_rules.add_routes(edit router)
  backend.add_sign_out(edit router, database)
  router.write("POST /in_use", note_use)
  router.background(() => account_mail.send_links(database))
}

// Finding out who sent this restarts their session's idle timeout, which is all that it's for. The
// pages that need no account send it too, so a visitor isn't refused.
fn note_use(_: http.IfSignedIn<Text, http.NoLimit>) -> http.Response { http.empty(204) }

// Says who sent each request.
pub fn identify(request: backend.Credentials) -> backend.Identity {
  backend.identify(request, database.members())
}
