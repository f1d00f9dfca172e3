// The coordinator's routes for inviting and managing people.
import error
import json { Json }
import server/auth
import server/http { Request, Response, SignedIn }
import server/members
import server/password_reset
import server/verbs { Verbs }
import ./access
import ./paging { Listing, Paging }
import ./state { database, Person, Role }

pub fn add_routes(edit router: http.Router<Text>) {
  router.read("GET /people", list)
  router.write("POST /people", invite)
  router.write("POST /people/:id/invitation", invite_again)
}

data PersonView is Json { id: Text, name: Text, role: Role }

fn view(id: Str, person: Person) -> PersonView {
  PersonView { id, name: person.name, role: person.role }
}

fn list(caller: SignedIn<Text>, request: Request, paging: Paging) -> Listing<PersonView> {
  database.read(request, state => {
    access.permit(state, caller.id, :manage_people)
    Listing.of(state.people.all().page(paging.from, paging.limit, (id, person) => view(id, person)))
  })
}

data NewPerson is Json { name: Text, role: Role }

// The reply has a code, with which the person chooses their own password.
fn invite(caller: SignedIn<Text>, request: Request, new: NewPerson) -> Response {
  code = auth.new_token()
  response = database.write(request, caller, (state, tx) => {
    access.permit(state, tx.user_id, :manage_people)
    member =
      password_reset.invite_by_hand(edit tx, new.name, code, members.allowed_by_app(), database)

    // The library returns the same member again if they haven't joined yet.
    if state.people.has(member.id) { fail error.conflict("that name is taken", code: "taken") }

    person = Person { name: member.name, role: new.role }
    state.people.insert(member.id, person)
    http.json_of(201, view(member.id, person))
  })

  response.with_token("code", code)
}

// For a lost code or a forgotten password. It ends the person's sessions and their old password.
fn invite_again(caller: SignedIn<Text>, request: Request, id: Str) -> Response {
  code = auth.new_token()
  response = database.write(request, caller, (state, tx) => {
    access.permit_managing(state, tx.user_id, id)
    person = error.found(state.people.get(id))
    members.set_password(edit tx, id, members.no_password(), members.allowed_by_app(), database)
    _ = password_reset.invite_by_hand(
      edit tx,
      person.name,
      code,
      members.allowed_by_app(),
      database,
    )
    http.json_of(200, view(id, person))
  })

  response.with_token("code", code)
}
