// A counselor's choice to see a conversation through, however little of their shift is left.
import server/http { Request, Response, SignedIn }
import server/verbs { Verbs }
import ./access
import ./conversations
import ./handovers
import ./state { Conversation, State, Ticket, database }
import ./terms { conversation_count, has_no_call, keeper, trainee_count }
import ./tickets

pub fn add_routes(edit router: http.Router<Text>) {
  router.write("POST /tickets/:id/keep", post_keep)
  router.write("DELETE /tickets/:id/keep", delete_keep)
}

pub fn begin(edit state: State, person_id: Str, id: Str) {
  claim succeeds == ((old state).tickets.row(id)?.conversation()?.counselor == person_id)
  claim if succeeds {
    state.tickets.row(id) is some(ticket) and ticket.is_kept() and not ticket.is_queued()
  }

  claim identical(state, State { ..old state, tickets: state.tickets })
  claim state.tickets.differs_only_at((old state).tickets, id)

  _ = conversations.own_ticket(state, person_id, id)
  state.change_conversation(id, it => Conversation { ..it, is_kept: true, needs_handover: false })
}

pub fn take_back(edit state: State, person_id: Str, id: Str, now: Moment) {
  claim succeeds == ((old state).tickets.row(id)?.conversation()?.counselor == person_id)
  claim if succeeds {
    state.tickets.row(id) is some(ticket)
      and not ticket.is_kept()
      and if state.shifts.row(person_id) is some(shift) and shift.ends - now <= 15m {
        ticket.is_queued()
      }
  }

  claim identical(state, State { ..old state, tickets: state.tickets })
  claim state.tickets.differs_only_at((old state).tickets, id)

  _ = conversations.own_ticket(state, person_id, id)
  end(edit state, person_id, now)
}

// Ends this person's keeping, if they have one, and queues the conversation if it's due a handover.
pub fn end(edit state: State, person_id: Str, now: Moment) {
  claim every id: Text { keeper(state.tickets.row(id)) != person_id }

  // The rest are for the proofs of privacy and of the rules.
  claim identical(state, State { ..old state, tickets: state.tickets })
  claim if has_no_call(old state, person_id) { has_no_call(state, person_id) }
  claim trainee_count(state, person_id) == trainee_count(old state, person_id)
  claim conversation_count(state, person_id) == conversation_count(old state, person_id)

  (id, ticket) = state.ticket_held_by(person_id) else return
  needs_handover = handovers.is_due(state, person_id, ticket.conversation()?.supervisor, now)
  state.change_conversation(id, it => Conversation { ..it, is_kept: false, needs_handover })
}

// ## Routes

fn post_keep(caller: SignedIn<Text>, request: Request, id: Str) -> Response {
  database.write(request, caller, (state, tx) => {
    access.permit(state, tx.user_id, :keep)
    begin(edit state, tx.user_id, id)
    http.json_of(200, tickets.view_by_id(state, id, tx.now))
  })
}

fn delete_keep(caller: SignedIn<Text>, request: Request, id: Str) -> Response {
  database.write(request, caller, (state, tx) => {
    access.permit(state, tx.user_id, :keep)
    take_back(edit state, tx.user_id, id, tx.now)
    http.json_of(200, tickets.view_by_id(state, id, tx.now))
  })
}
