// Adding tickets, and looking at them.
import error
import json { Json }
import server/http { Request, Response, SignedIn }
import server/verbs { Verbs }
import ./access
import ./paging { Listing, Paging }
import ./state { database, State, Ticket, Urgency }

pub fn add_routes(edit router: http.Router<Text>) {
  router.write("POST /tickets", create)
  router.read("GET /tickets/:id", show)
  router.read("GET /queue", list_queue)
}

pub fn add(edit state: State, id: Str, urgency: Urgency, now: Moment) {
  state.tickets.insert(id, Ticket { urgency, added_at: now, status: :waiting(now) })
}

type StatusName = waiting

pub data TicketView is Json { id: Text, urgency: Urgency, status: StatusName, added_at: Moment }

fn view(id: Str, ticket: Ticket) -> TicketView {
  TicketView { id, urgency: ticket.urgency, status: :waiting, added_at: ticket.added_at }
}

pub fn view_by_id(state: State, id: Str) -> TicketView {
  view(id, error.found(state.tickets.get(id)))
}

// A body with any other field is refused.
data GivenUrgency is Json { urgency: Urgency }

fn create(caller: SignedIn<Text>, request: Request, given: GivenUrgency) -> Response {
  database.write(request, caller, (state, tx) => {
    access.permit(state, tx.user_id, :add_tickets)
    id = tx.new_id()
    add(edit state, id, given.urgency, tx.now)
    http.json_of(201, view_by_id(state, id))
  })
}

fn show(caller: SignedIn<Text>, request: Request, id: Str) -> TicketView {
  database.read(request, state => {
    access.permit(state, caller.id, :see_queue)
    view_by_id(state, id)
  })
}

fn list_queue(caller: SignedIn<Text>, request: Request, paging: Paging) -> Listing<TicketView> {
  database.read(request, state => {
    access.permit(state, caller.id, :see_queue)
    queue = state.tickets.all_by(it => it.queue)
    Listing.of(queue.page(paging.from, paging.limit, (id, ticket) => view(id, ticket)))
  })
}
