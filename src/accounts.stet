// Logging in and out.
import json
import server/http { Anyone, NoLimit, Request, Response, SignedIn }
import server/members
import server/verbs { Verbs }
import ./state { database, Person }

pub fn add_routes(edit router: http.Router<Text>) {
  router.write("POST /logout", log_out)

  // These hash a password, so they get a longer time limit.
  router.with(members.slow, group => { group.write("POST /login", log_in) })
}

// Adds the coordinator whom the settings name, unless an earlier start already has.
pub fn add_coordinator_from_settings() {
  members.add_admin_from_env_with(
    "COORDINATOR_NAME",
    "COORDINATOR_PASSWORD",
    database,
    (draft, member) => {
      draft.state.people.insert(member.id, Person { role: :coordinator })
    },
  )
}

// server/members limits the rate of logins itself.
fn log_in(_: Anyone<NoLimit>, request: Request) -> Response {
  members.log_in(request, members.login_in(request, "name"), database, (_, member) => {
    http.json_of(200, LoggedIn { id: member.id })
  })
}

// The library adds the session's token.
data LoggedIn is json.Json { id: Text }

fn log_out(caller: SignedIn<Text>, request: Request) -> Response {
  members.log_out(request, caller, database)
}
