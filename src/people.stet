// The coordinator's routes for inviting and managing people.
import error
import json { Json }
import server/auth
import server/http { Request, Response, SignedIn }
import server/members
import server/verbs { Verbs }
import ./access
import ./invitations
import ./paging { Listing, Paging }
import ./shifts
import ./state { Person, Role, State, TraineeLimit, database }

pub fn add_routes(edit router: http.Router<Text>) {
  router.read("GET /people", list)
  router.write("POST /people", invite)
  router.write("POST /people/:id/invitation", invite_again)
  router.write("PATCH /people/:id", patch)
}

// A role can't change during a shift, since conversations and debriefings rely on it.
pub fn set_role(edit state: State, id: Str, role: Role) {
  person = error.found(state.people.get(id))
  if role == person.role { return }
  if state.shifts.has(id) or state.is_talking(id) or state.trainees_backed_by(id) > 0 {
    fail error.conflict("a role can't change during a shift", code: "on_shift")
  }

  state.people.put(id, invitations.with_sent_codes_withdrawn(Person { ..person, role }))
}

pub fn set_trainee_limit(edit state: State, id: Str, trainee_limit: TraineeLimit) {
  person = error.found(state.people.get(id))
  if state.trainees_backed_by(id) > trainee_limit {
    fail error.conflict("they're backing more trainees than that", code: "backing_trainees")
  }

  state.people.put(id, Person { ..person, trainee_limit })
}

// Disabling someone ends their shift, and so is refused whenever leaving it would be.
pub fn set_disabled(edit state: State, id: Str, is_disabled: Bool, now: Moment) {
  person = error.found(state.people.get(id))
  if is_disabled != person.is_disabled {
    state.people.put(id, invitations.with_sent_codes_withdrawn(Person { ..person, is_disabled }))
  }

  if is_disabled { shifts.leave(edit state, id, now) }
}

// ## Routes

pub data PersonView is Json {
  id: Text,
  name: Text,
  role: Role,
  trainee_limit: Int?,
  is_disabled: Bool,
}

fn view(id: Str, person: Person) -> PersonView {
  PersonView {
    id,
    name: person.name,
    role: person.role,
    trainee_limit: if person.role is :supervisor { person.trainee_limit } else { none },
    is_disabled: person.is_disabled,
  }
}

pub fn read_list(state: State, viewer: Str, paging: Paging) -> Listing<PersonView> {
  access.permit(state, viewer, :manage_people)
  Listing.of(state.people.all().page(paging.from, paging.limit, (id, person) => view(id, person)))
}

fn list(caller: SignedIn<Text>, request: Request, paging: Paging) -> Listing<PersonView> {
  database.read(request, state => read_list(state, caller.id, paging))
}

data NewPerson is Json { name: Text, role: Role }

// The reply has a code, with which the person chooses their own password.
fn invite(caller: SignedIn<Text>, request: Request, new: NewPerson) -> Response {
  code = auth.new_token()
  response = database.write(request, caller, (state, tx) => {
    access.permit(state, tx.user_id, :manage_people)
    id = invitations.send(edit state, edit tx, new.name, new.role, code)
    http.json_of(201, view(id, state.person(id)))
  })

  response.with_token("code", code)
}

fn invite_again(caller: SignedIn<Text>, request: Request, id: Str) -> Response {
  code = auth.new_token()
  response = database.write(request, caller, (state, tx) => {
    access.permit_managing(state, tx.user_id, id)
    invitations.send_again(edit state, edit tx, id, code)
    http.json_of(200, view(id, state.person(id)))
  })

  response.with_token("code", code)
}

data Changes { role: Role?, trainee_limit: TraineeLimit?, is_disabled: Bool? }
Changes is Json { null_is_none = false }

fn patch(caller: SignedIn<Text>, request: Request, id: Str, changes: Changes) -> Response {
  database.write(request, caller, (state, tx) => {
    access.permit_managing(state, tx.user_id, id)
    if changes.is_disabled is some(is_disabled) {
      set_disabled(edit state, id, is_disabled, tx.now)
      if is_disabled {
        members.disable(edit tx, id, members.allowed_by_app(), database)
      } else {
        members.enable(edit tx, id, members.allowed_by_app(), database)
      }
    }

    if changes.trainee_limit is some(limit) { set_trainee_limit(edit state, id, limit) }
    if changes.role is some(role) {
      set_role(edit state, id, role)
      tx.withhold_stored_responses(id)
      tx.log_after_commit("{id} was given the role {role}")
    }

    http.json_of(200, view(id, error.found(state.people.get(id))))
  })
}
