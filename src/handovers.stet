// Passing work on in the middle of a conversation: a trainee to another supervisor, or the
// conversation itself to another counselor. The claims here are what the proofs of the rules in
// invariants.stet need to know.
import error
import ./availability { freest_supervisor }
import ./state { Conversation, State }
import ./terms {
  backer, call_count, conversation_count, have_passed_in_order, is_ahead, is_fit_backer, is_no_room,
  is_same_but_for_arrangements, only_moves_trainees_to_fit_backers, trainee_count,
}

pub fn is_due(state: State, counselor: Str, supervisor: Text?, now: Moment) -> Bool {
  state.shift_stage(counselor, now).is_handing_over()
    or (supervisor is some(backer_id) and state.shift_stage(backer_id, now).is_handing_over())
}

// Gives this counselor's conversation to the `relief` supervisor, if there is one. Unless it's
// kept, it then needs a handover if its counselor's shift is ending, or its supervisor's.
pub fn rearrange(edit state: State, counselor: Str, relief: Text?, now: Moment) {
  require state.is_talking(counselor)
  claim identical(state, State { ..old state, tickets: state.tickets })
  claim every id: Text {
    conversation_count(state, id) <= conversation_count(old state, id)
  }

  claim every id: Text { call_count(state, id) <= call_count(old state, id) }
  claim every id: Text {
    trainee_count(state, id) <= trainee_count(old state, id) + if id == relief { 1 } else { 0 }
  }

  claim every id: Text {
    (was, ticket) = ((old state).tickets.row(id), state.tickets.row(id))
    is_same_but_for_arrangements(was, ticket)
      and (backer(ticket) == backer(was) or (relief is not none and backer(ticket) == relief))
  }

  claim every id: Text {
    if relief is not none and (old state).tickets.row(id)?.conversation()?.counselor == counselor {
      backer(state.tickets.row(id)) == relief
    }
  }

  claim every id: Text {
    if (old state).tickets.row(id)?.conversation()?.counselor == counselor {
      state.tickets.differs_only_at((old state).tickets, id)
    }
  }

  (id, ticket) = state.ticket_held_by(counselor) else panic("they're talking")
  supervisor = relief else ticket.conversation()?.supervisor
  needs_handover = not ticket.is_kept() and is_due(state, counselor, supervisor, now)
  state.change_conversation(id, it => Conversation { ..it, supervisor, needs_handover })
}

fn trainee_on(state: State, ticket_id: Str) -> Text {
  state.tickets.get(ticket_id)?.conversation()?.counselor
    else panic("only a conversation has a supervisor")
}

// The tickets of this supervisor's trainees, by urgency and then by arrival.
fn tickets_backed_by(state: State, supervisor: Str) -> List<Text> {
  claim every id: Text {
    result.has(id) == (backer(state.tickets.row(id)) == supervisor)
  }

  claim every i in 0..result.size {
    every j in 0..i { is_ahead(state, result[j], result[i]) }
  }

  state.tickets
    .all_with_key(it => it.supervisor, supervisor)
    .to_list()
    .sorted_by(((id, ticket)) => (ticket.urgency.rank, id[..]))
    .map(((id, _)) => id)
}

// Passes as many of this supervisor's trainees to the others as they have room for, the most urgent
// first. If they're answering a call for help on `answered_ticket`, its trainee stays with them.
pub fn pass_trainees_on(
  edit state: State,
  supervisor: Str,
  now: Moment,
  answered_ticket: Str? = none,
) {
  claim if answered_ticket is none {
    trainee_count(state, supervisor) == 0 or is_no_room(state, supervisor, now)
  }

  claim is_no_room(state, supervisor, now) or every id: Text {
    id == answered_ticket or backer(state.tickets.row(id)) != supervisor
  }

  claim if answered_ticket is some(id) { state.tickets.row(id) == (old state).tickets.row(id) }
  claim if trainee_count(old state, supervisor) == 0 or is_no_room(old state, supervisor, now) {
    identical(state, old state)
  }

  claim only_moves_trainees_to_fit_backers(old state, state, now)
  claim have_passed_in_order(old state, state, answered_ticket)
  claim every id: Text {
    was = (old state).tickets.row(id)
    backer(was) == supervisor or state.tickets.row(id) == was
  }

  spec before = state
  backed = tickets_backed_by(state, supervisor)
  for done, ticket_id in backed {
    invariant only_moves_trainees_to_fit_backers(before, state, now)
    invariant if is_no_room(before, supervisor, now) { identical(state, before) }
    invariant if answered_ticket is some(id) { state.tickets.row(id) == before.tickets.row(id) }
    invariant every id: Text {
      if id != answered_ticket and backer(state.tickets.row(id)) == supervisor {
        backed[done..].has(id)
      }
    }

    invariant every id: Text {
      backed[..done].has(id) or state.tickets.row(id) == before.tickets.row(id)
    }

    if ticket_id == answered_ticket { continue }

    trainee = trainee_on(state, ticket_id)
    relief = freest_supervisor(state, now, other_than: supervisor)
    if relief is none { return }
    prove if relief is some(id) { is_fit_backer(state, id, now) }

    // allow(slow-guard): its `require` is one lookup in an index.
    rearrange(edit state, trainee, relief, now)
    prove if relief is some(id) { is_fit_backer(state, id, now) }
  }

  prove every id: Text {
    id == answered_ticket or backer(state.tickets.row(id)) != supervisor
  }

  spec left = state.tickets.rows_with(it => it.supervisor, supervisor)
  prove if answered_ticket is none { left.size() == 0 } by {
    prove every id: Text { not left.has(id) }
  }
}

// Rearranges the conversations that this supervisor backs. If they're leaving, other supervisors
// take as many as they have room for.
pub fn rearrange_trainees(edit state: State, supervisor: Str, is_leaving: Bool, now: Moment) {
  claim if trainee_count(old state, supervisor) == 0 { identical(state, old state) }
  claim only_moves_trainees_to_fit_backers(old state, state, now)
  claim have_passed_in_order(old state, state, answered_ticket: none)

  if is_leaving { pass_trainees_on(edit state, supervisor, now) }
  for ticket_id in state.tickets.all_with_key(it => it.supervisor, supervisor).keys() {
    // allow(slow-guard): its `require` is one lookup in an index.
    rearrange(edit state, trainee_on(state, ticket_id), relief: none, now)
  }
}

// Frees someone from backing trainees, or fails with 409 if that would leave one alone.
pub fn relieve(edit state: State, person_id: Str, now: Moment) {
  claim if trainee_count(old state, person_id) == 0 { succeeds and identical(state, old state) }
  claim have_passed_in_order(old state, state, answered_ticket: none)

  pass_trainees_on(edit state, person_id, now)
  if state.trainees_backed_by(person_id) > 0 {
    fail error.conflict("no other supervisor has room for the trainees", code: "backing_trainees")
  }
}
