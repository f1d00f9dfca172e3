// A helpline's queue, which assigns conversations by urgency and protects those who take them.
// NOTES.md lists the rules that must always hold.

import cores
import settings
import system
import server/auth
import server/config
import server/http
import server/members
import server/saved_state
import ./accounts
import ./alerts
import ./conversations
import ./debriefings
import ./demand
import ./help
import ./keeping
import ./people
import ./privacy
import ./roster
import ./shifts
import ./state { database }
import ./tickets

fn add_routes(edit router: http.Router<Text>) {
  accounts.add_routes(edit router)
  alerts.add_routes(edit router)
  conversations.add_routes(edit router)
  debriefings.add_routes(edit router)
  demand.add_routes(edit router)
  help.add_routes(edit router)
  keeping.add_routes(edit router)
  people.add_routes(edit router)
  roster.add_routes(edit router)
  shifts.add_routes(edit router)
  tickets.add_routes(edit router)
  router.health("/healthz", () => true)
}

fn sign_in(request: http.SignInRequest) -> auth.SignIn<Text> {
  members.identify_caller(request, database.members())
}

pub fn main() {
  system.private_file_modes()  // so that this machine's other users can't read what it saves
  host = settings.host("HOST") else "127.0.0.1"
  port = settings.port("PORT") else 8080

  // A path's id isn't logged, since a client may send a caller's name or number in its place.
  http_config = http.Config { max_body: 65_536 }

  // Check the settings first, since opening the data may upgrade it, and that can't be undone.
  http_config.validate(host)
  with saved_state.Store = database.open() {
    accounts.add_coordinator_from_settings()
    cores.each(config.core_count(port), _ => {
      http.serve(
        host,
        port,
        http_config,
        sign_in,
        http.coded_errors,
        add_routes,
        store: database.upkeep(),
      )
    })
  }
}
