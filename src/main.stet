// A service that reviews changes to driving simulator studies. NOTES.md lists the rules that must
// always hold, and README.md says what's proved and what's only tested.

import cores
import settings
import system
import server/auth
import server/config
import server/http
import server/members
import server/saved_state
import ./accounts
import ./amendments
import ./history
import ./participants
import ./people
import ./review
import ./state { database, office_role }
import ./studies
import ./versions
import ./visits

// No route can change a study's history except by the two functions that review.stet has claims on.
claim never uses history.History.approve except [review.Amendment.vote]
claim never uses history.History.ratify except [review.Amendment.vote]
claim never uses history.History.apply_urgent except [review.file]

// Nor can it give those a board, a caller or a time of its own choosing.
claim never uses review.Amendment.vote except [state.State.vote]
claim never uses review.file except [state.State.file]

fn add_routes(edit router: http.Router<Text>) {
  accounts.add_routes(edit router)
  people.add_routes(edit router)
  studies.add_routes(edit router)
  amendments.add_routes(edit router)
  versions.add_routes(edit router)
  participants.add_routes(edit router)
  visits.add_routes(edit router)
  router.health("/healthz", () => true)
}

fn sign_in(request: http.SignInRequest) -> auth.SignIn<Text> {
  members.identify_caller(request, database.members())
}

fn main() {
  system.private_file_modes()  // so that this machine's other users can't read what it saves
  host = settings.host("HOST") else "127.0.0.1"
  port = settings.port("PORT") else 8080
  http_config = http.Config { max_body: 256 << 10, staff_role: office_role }

  // Check the settings first, since opening the data may upgrade it, and that can't be undone.
  http_config.validate(host)
  with saved_state.Store = database.open() {
    members.add_admin_from_env("OFFICE_NAME", "OFFICE_PASSWORD", database, office_role)
    cores.each(config.core_count(port), _ => {
      http.serve(
        host,
        port,
        http_config,
        sign_in,
        http.coded_errors,
        add_routes,
        store: database.upkeep(),
      )
    })
  }
}
