// How people are doing, as they and those who look after them see it.
import json { Json }
import server/http { Request, SignedIn }
import server/verbs { Verbs }
import ./access
import ./availability { Availability, availability_of }
import ./paging { Listing, Paging }
import ./state { Role, State, database }
import ./tickets { TicketView }

pub fn add_routes(edit router: http.Router<Text>) {
  router.read("GET /me", show_me)
  router.read("GET /roster", list_on_shift)
}

pub data StatusView is Json {
  id: Text,
  name: Text,
  role: Role,
  availability: Availability,
  shift_ends: Moment?,
  ticket: TicketView?,
}

pub fn status_of(state: State, id: Str, now: Moment) -> StatusView {
  person = state.person(id)
  StatusView {
    id,
    name: person.name,
    role: person.role,
    availability: availability_of(state, id, now),
    shift_ends: state.shifts.get(id)?.ends,
    ticket: state.ticket_held_by(id).map(ticket_id => tickets.view_by_id(state, ticket_id)),
  }
}

fn show_me(caller: SignedIn<Text>, request: Request) -> StatusView {
  now = Clock.now()
  database.read(request, state => status_of(state, caller.id, now))
}

fn list_on_shift(caller: SignedIn<Text>, request: Request, paging: Paging) -> Listing<StatusView> {
  now = Clock.now()
  database.read(request, state => {
    access.permit(state, caller.id, :see_roster)
    Listing.of(
      state.shifts.all().page(paging.from, paging.limit, (id, _) => status_of(state, id, now))
    )
  })
}
