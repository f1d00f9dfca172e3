// Moving trainees from one supervisor to another, in the middle of their conversations. The claims
// here are what the proofs in invariants.stet need to know.
import error
import ./availability { freest_supervisor }
import ./state { Conversation, State, Ticket }

fn set_backer(edit state: State, ticket_id: Str, backer: Str) {
  require not state.is_talking(backer)
  claim identical(state, State { ..old state, tickets: state.tickets })
  claim state.tickets.differs_only_at(old state.tickets, ticket_id)
  claim backer_given((old state).tickets.row(ticket_id), state.tickets.row(ticket_id)) == backer
  claim every id: Text {
    conversation_count(state, id) <= conversation_count(old state, id)
  }

  claim every id: Text {
    trainee_count(state, id) <= trainee_count(old state, id) + if id == backer { 1 } else { 0 }
  }

  ticket = state.tickets.get(ticket_id) else panic("the index has just listed it")
  conversation = ticket.conversation() else panic("only a conversation has a supervisor")
  backed = Conversation { ..conversation, supervisor: backer }
  state.tickets.put(ticket_id, Ticket { ..ticket, status: :talking(backed) })
}

// Passes on as many of this supervisor's trainees as the others have room for.
pub fn pass_on_trainees(edit state: State, supervisor: Str, now: Moment) {
  claim identical(state, State { ..old state, tickets: state.tickets })
  claim every id: Text {
    conversation_count(state, id) <= conversation_count(old state, id)
  }

  claim every id: Text { is_same_or_backed_anew(old state, state, id) }

  spec before = state
  for ticket_id in state.tickets.all_with_key(it => it.supervisor, supervisor).keys() {
    invariant identical(state, State { ..before, tickets: state.tickets })
    invariant every id: Text {
      conversation_count(state, id) <= conversation_count(before, id)
    }

    invariant every id: Text { is_same_or_backed_anew(before, state, id) }

    relief = freest_supervisor(state, now, other_than: supervisor) else return
    prove is_fit_backer(state, relief)
    set_backer(edit state, ticket_id, relief)
    prove is_fit_backer(state, relief)
  }
}

// Frees someone from backing trainees, or fails with 409 if that would leave one alone.
pub fn relieve(edit state: State, person_id: Str, now: Moment) {
  pass_on_trainees(edit state, person_id, now)
  if state.trainees_backed_by(person_id) > 0 {
    fail error.conflict("no other supervisor has room for the trainees", code: "backing_trainees")
  }
}

spec fn is_same_or_backed_anew(before: State, after: State, ticket_id: Text) -> Bool {
  (was, ticket) = (before.tickets.row(ticket_id), after.tickets.row(ticket_id))
  ticket == was or (backer_given(was, ticket) is some(backer) and is_fit_backer(after, backer))
}

// The ticket's supervisor, if it's a conversation in which nothing else differs.
spec fn backer_given(before: Ticket?, after: Ticket?) -> Text? {
  (was, ticket) = (try before, try after)
  (conversation, backer) = (try was.conversation(), try ticket.conversation()?.supervisor)
  backed = Conversation { ..conversation, supervisor: backer }
  if ticket == Ticket { ..was, status: :talking(backed) } { backer } else { none }
}

spec fn is_fit_backer(state: State, id: Str) -> Bool {
  state.people.row(id) is some(person)
    and person.role is :supervisor
    and trainee_count(state, id) <= person.trainee_limit
    and state.shifts.has(id)
    and conversation_count(state, id) == 0
}

spec fn conversation_count(state: State, id: Str) -> Int {
  state.tickets.rows_with(it => it.counselor, id).size()
}

spec fn trainee_count(state: State, id: Str) -> Int {
  state.tickets.rows_with(it => it.supervisor, id).size()
}
