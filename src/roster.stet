// How people are doing, as they and those who look after them see it.
import json { Json }
import server/http { Request, SignedIn }
import server/verbs { Verbs }
import ./access
import ./availability { Availability, availability_of }
import ./paging { Listing, Paging }
import ./state { Role, State, database }
import ./tickets { TicketView }

pub fn add_routes(edit router: http.Router<Text>) {
  router.read("GET /me", show_me)
  router.read("GET /roster", list_on_shift)
}

pub data StatusView is Json {
  id: Text,
  name: Text,
  role: Role,
  availability: Availability,
  shift_ends: Moment?,
  strain: Int,
  break_ends: Moment?,
  ticket: TicketView?,
  helping_with: TicketView?,
  unrated_ticket: Text?,
  trainees_backed: Int?,  // only for a supervisor
}

pub fn status_of(state: State, id: Str, now: Moment) -> StatusView {
  (person, recovery) = (state.person(id), state.recovery_of(id))
  (held, helped) = (state.ticket_held_by(id), state.ticket_helped_by(id, now))
  rested_until = held?.1.conversation()?.started_at else now
  StatusView {
    id,
    name: person.name,
    role: person.role,
    availability: availability_of(state, id, now),
    shift_ends: state.shifts.get(id)?.ends,
    strain: recovery.strain_at(rested_until),
    break_ends: if recovery.is_on_break(now) { recovery.break_ends() } else { none },
    ticket: held.map(((ticket_id, _)) => tickets.view_by_id(state, ticket_id, now)),
    helping_with: helped.map(((ticket_id, _)) => tickets.view_by_id(state, ticket_id, now)),
    unrated_ticket: recovery.unrated_ticket,
    trainees_backed: if person.role is :supervisor { state.trainees_backed_by(id) } else { none },
  }
}

fn show_me(caller: SignedIn<Text>, request: Request) -> StatusView {
  now = Clock.now()
  database.read(request, state => status_of(state, caller.id, now))
}

pub fn read_list(state: State, viewer: Str, now: Moment, paging: Paging) -> Listing<StatusView> {
  access.permit(state, viewer, :see_roster)
  Listing.of(
    state.shifts.all().page(paging.from, paging.limit, (id, _) => status_of(state, id, now))
  )
}

fn list_on_shift(caller: SignedIn<Text>, request: Request, paging: Paging) -> Listing<StatusView> {
  now = Clock.now()
  database.read(request, state => read_list(state, caller.id, now, paging))
}
