// What a person sees of themselves.
import json { Json }
import server/http { Request, SignedIn }
import server/verbs { Verbs }
import ./state { database, Role }

pub fn add_routes(edit router: http.Router<Text>) { router.read("GET /me", show_me) }

data StatusView is Json { id: Text, name: Text, role: Role }

fn show_me(caller: SignedIn<Text>, request: Request) -> StatusView {
  database.read(request, state => {
    person = state.person(caller.id)
    StatusView { id: caller.id, name: person.name, role: person.role }
  })
}
