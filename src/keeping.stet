// A counselor's choice to see a conversation through, however little of their shift is left.
import error
import server/http { Request, Response, SignedIn }
import server/verbs { Verbs }
import ./access
import ./handovers
import ./state { Conversation, State, Ticket, database }
import ./tickets

pub fn add_routes(edit router: http.Router<Text>) {
  router.write("POST /tickets/:id/keep", post_keep)
  router.write("DELETE /tickets/:id/keep", delete_keep)
}

pub fn set_kept(edit state: State, person_id: Str, id: Str, is_kept: Bool, now: Moment) {
  ticket = error.found(state.tickets.get(id))
  if ticket.conversation()?.counselor != person_id {
    fail error.conflict("you aren't in that conversation", code: "not_yours")
  }

  conversation = ticket.conversation() else panic("only a conversation has a counselor")
  needs_handover = not is_kept and handovers.is_due(state, person_id, conversation.supervisor, now)
  chosen = Conversation { ..conversation, is_kept, needs_handover }
  state.tickets.put(id, Ticket { ..ticket, status: :talking(chosen) })
}

pub fn take_back(edit state: State, person_id: Str, now: Moment) {
  if state.ticket_held_by(person_id) is some((id, ticket)) and ticket.is_kept() {
    set_kept(edit state, person_id, id, is_kept: false, now)
  }
}

// ## Routes

fn post_keep(caller: SignedIn<Text>, request: Request, id: Str) -> Response {
  database.write(request, caller, (state, tx) => {
    access.permit(state, tx.user_id, :keep)
    set_kept(edit state, tx.user_id, id, is_kept: true, tx.now)
    http.json_of(200, tickets.view_by_id(state, id, tx.now))
  })
}

fn delete_keep(caller: SignedIn<Text>, request: Request, id: Str) -> Response {
  database.write(request, caller, (state, tx) => {
    access.permit(state, tx.user_id, :keep)
    set_kept(edit state, tx.user_id, id, is_kept: false, tx.now)
    http.json_of(200, tickets.view_by_id(state, id, tx.now))
  })
}
