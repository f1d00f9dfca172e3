// Joining, logging in and out, and changing a password.
import json { Json }
import server/account
import server/http { Anyone, NoLimit, Request, Response, SignedIn }
import server/members
import server/password_reset
import server/rules
import server/verbs { Verbs }
import ./invitations
import ./shifts
import ./state { Person, database }

pub fn add_routes(edit router: http.Router<Text>) {
  router.write("POST /logout", log_out)

  // These hash a password, so they get a longer time limit.
  router.with(members.slow, group => {
    group.write("POST /join", join)
    group.write("POST /login", log_in)
    group.write("PUT /me/password", change_password)
  })
}

// Adds the coordinator whom the settings name, unless an earlier start already has.
pub fn add_coordinator_from_settings() {
  members.add_admin_from_env_with(
    "COORDINATOR_NAME",
    "COORDINATOR_PASSWORD",
    database,
    (draft, member) => {
      draft.state.people.insert(member.id, Person { name: member.name, role: :coordinator })
    },
  )
}

data Joining is Json { code: Text, password: account.Password }

// The library limits the rate of this and of logins itself.
fn join(_: Anyone<NoLimit>, request: Request, form: Joining) -> Response {
  password_reset.finish(request, form.code, form.password, database, (draft, member) => {
    invitations.permit_joining(draft.state, member.id)
    http.empty(204)
  })
}

// The library adds the session's token.
data LoggedIn is Json { id: Text }

fn log_in(_: Anyone<NoLimit>, request: Request) -> Response {
  members.log_in(request, members.login_in(request, "name"), database, (_, member) => {
    http.json_of(200, LoggedIn { id: member.id })
  })
}

// This doesn't call `members.log_out`, which couldn't end the shift in the same change.
fn log_out(caller: SignedIn<Text>, request: Request) -> Response {
  by = rules.caller(caller).ignore_idempotency_key()  // Another session may have used the key.
  sessions = database.members().list_sessions(by)
  database.write(request, by, (state, tx) => {
    tx.allow_when_full()
    shifts.cut_short(edit state, tx.user_id, tx.now)
    if sessions.first_where(it => it.is_current) is some(session) {
      members.end_session(edit tx, caller.id, session.id, database)
    }

    http.empty(204)
  })
}

data PasswordChange is Json { old_password: account.Password, new_password: account.Password }

fn change_password(caller: SignedIn<Text>, request: Request, form: PasswordChange) -> Response {
  members.new_password(
    request,
    caller,
    form.old_password,
    form.new_password,
    database,
    (_, member) => { http.json_of(200, LoggedIn { id: member.id }) },
  )
}
