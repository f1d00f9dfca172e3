// A counselor's choice to see a conversation through, however little of their shift is left.
import error
import server/http { Request, Response, SignedIn }
import server/verbs { Verbs }
import ./access
import ./handovers
import ./state { Conversation, State, Ticket, database }
import ./terms { conversation_count, has_no_call, keeper, trainee_count }
import ./tickets

pub fn add_routes(edit router: http.Router<Text>) {
  router.write("POST /tickets/:id/keep", post_keep)
  router.write("DELETE /tickets/:id/keep", delete_keep)
}

pub fn set_kept(edit state: State, person_id: Str, id: Str, is_kept: Bool, now: Moment) {
  claim succeeds == ((old state).tickets.row(id)?.conversation()?.counselor == person_id)
  claim if succeeds {
    state.tickets.row(id) is some(ticket)
      and ticket.is_kept() == is_kept
      and if is_kept {
        not ticket.is_queued()
      } else if state.shifts.row(person_id) is some(shift) and shift.ends - now <= 15m {
        ticket.is_queued()
      }
  }

  claim identical(state, State { ..old state, tickets: state.tickets })
  claim state.tickets.differs_only_at((old state).tickets, id)

  ticket = error.found(state.tickets.get(id))
  if ticket.conversation()?.counselor != person_id {
    fail error.conflict("you aren't in that conversation", code: "not_yours")
  }

  conversation = ticket.conversation() else panic("only a conversation has a counselor")
  needs_handover = not is_kept and handovers.is_due(state, person_id, conversation.supervisor, now)
  chosen = Conversation { ..conversation, is_kept, needs_handover }
  state.tickets.put(id, Ticket { ..ticket, status: :talking(chosen) })
}

// This doesn't queue the conversation, so review their shift in the same change.
pub fn take_back(edit state: State, person_id: Str) {
  claim every id: Text { keeper(state.tickets.row(id)) != person_id }

  // The rest are for the proofs of privacy and of the rules.
  claim identical(state, State { ..old state, tickets: state.tickets })
  claim if has_no_call(old state, person_id) { has_no_call(state, person_id) }
  claim trainee_count(state, person_id) == trainee_count(old state, person_id)
  claim conversation_count(state, person_id) == conversation_count(old state, person_id)

  (id, ticket) = state.ticket_held_by(person_id) else return
  conversation = ticket.conversation() else panic("only a conversation has a counselor")
  unkept = Conversation { ..conversation, is_kept: false }
  state.tickets.put(id, Ticket { ..ticket, status: :talking(unkept) })
}

// ## Routes

fn post_keep(caller: SignedIn<Text>, request: Request, id: Str) -> Response {
  database.write(request, caller, (state, tx) => {
    access.permit(state, tx.user_id, :keep)
    set_kept(edit state, tx.user_id, id, is_kept: true, tx.now)
    http.json_of(200, tickets.view_by_id(state, id, tx.now))
  })
}

fn delete_keep(caller: SignedIn<Text>, request: Request, id: Str) -> Response {
  database.write(request, caller, (state, tx) => {
    access.permit(state, tx.user_id, :keep)
    set_kept(edit state, tx.user_id, id, is_kept: false, tx.now)
    http.json_of(200, tickets.view_by_id(state, id, tx.now))
  })
}
