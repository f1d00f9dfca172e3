// Claiming the next ticket, ending its conversation, and rating it.
import error
import json { Json }
import server/http { Request, Response, SignedIn }
import server/verbs { Verbs }
import ./access
import ./availability { availability_of, freest_supervisor }
import ./handovers
import ./recovery { Heaviness }
import ./roster
import ./state { Conversation, Debriefing, State, Ticket, TicketStatus, Urgency, database }
import ./terms {
  backer, call_count, has_room, is_due_a_ticket, is_fit_backer, is_free, is_ready,
  only_moves_to_fit_backer, trainee_count,
}
import ./tickets

pub fn add_routes(edit router: http.Router<Text>) {
  router.write("POST /queue/claim", post_claim)
  router.write("POST /tickets/:id/finish", post_finish)
  router.write("POST /tickets/:id/requeue", post_requeue)
  router.write("POST /tickets/:id/rating", post_rating)
}

fn next_in_queue(state: State) -> (Text, Ticket)? {
  // No ticket that's in the queue is more urgent, and there's always one unless it's empty.
  claim every id: Text {
    if state.tickets.row(id) is some(other) and other.is_queued() {
      result is some((_, next)) and next.urgency.rank <= other.urgency.rank
    }
  }

  claim if result is some((id, next)) { state.tickets.row(id) == next and next.is_queued() }

  state.tickets.all_by(it => it.queue).limit(1).to_list().first()
}

// Every conversation starts and ends here, so a counselor who leaves one always has it to rate.
fn set_status(
  edit state: State,
  id: Str,
  take ticket: Ticket,
  take status: TicketStatus,
  now: Moment,
) {
  // For the proofs: a bystander is as free as they were.
  claim if (old state).tickets.row(id) == old ticket {
    every other: Text {
      if is_free(old state, other, now)
          and (old ticket).conversation()?.counselor != other
          and state.tickets.row(id)?.conversation()?.counselor != other
          and state.tickets.row(id)?.help_call()?.helper != other {
        is_free(state, other, now)
      }
    }
  }

  if ticket.status is :talking(Conversation { counselor, started_at, .. }) {
    state.recoveries.put(
      counselor,
      state.recovery_of(counselor).after_conversation(id, started_at, now),
    )
  }

  state.tickets.put(id, Ticket { ..ticket, status })
}

fn backer_for(state: State, counselor: Str, now: Moment) -> Text? {
  claim (result is none) == (state.person(counselor).role is not :trainee)
  claim if result is some(id) { has_room(state, id, now) and not state.is_talking(id) }

  if state.person(counselor).role is not :trainee { return none }

  some(freest_supervisor(state, now) else panic("a trainee is only available if a supervisor is"))
}

fn new_conversation(state: State, counselor: Str, ticket: Ticket, now: Moment) -> Conversation {
  Conversation {
    counselor,
    started_at: now,
    supervisor: backer_for(state, counselor, now),
    taken_over_from: ticket.conversation()?.counselor,
    help: ticket.help_call(),
  }
}

// The ticket that this person would be given, with its id, and the conversation that would start.
pub fn offer_for(state: State, counselor: Str, now: Moment) -> (Text, Ticket, Conversation) {
  claim if is_due_a_ticket(state, counselor, now) { succeeds }
  claim if succeeds {
    (ticket_id, ticket, conversation) = result
    state.tickets.row(ticket_id) == ticket
      and ticket.conversation()?.counselor != counselor
      and ticket.help_call()?.helper != counselor
      and is_ready(state, counselor, now)
      and conversation.counselor == counselor
      and conversation.started_at == now
      and conversation.help == ticket.help_call()
      and match conversation.supervisor {
        some(id) => id != counselor
          and id != ticket.conversation()?.counselor
          and id != ticket.help_call()?.helper
          and has_room(state, id, now)
        none => state.people.row(counselor)?.role != :trainee
      }
  }

  access.permit(state, counselor, :counsel)
  availability_of(state, counselor, now).require_available()

  (id, ticket) =
    next_in_queue(state) else fail error.conflict("no ticket is waiting", code: "nothing_waiting")
  if state.person(counselor).role is :supervisor and ticket.urgency is not :urgent {
    fail error.conflict("a supervisor takes only urgent tickets", code: "nothing_urgent")
  }

  (id, ticket, new_conversation(state, counselor, ticket, now))
}

// Starts a conversation on the ticket at the front of the queue, and returns its id.
pub fn claim_next(edit state: State, counselor: Str, now: Moment) -> Text {
  claim if is_due_a_ticket(old state, counselor, now) { succeeds }

  // The ticket was in the queue, no other there was more urgent, and now it's this counselor's.
  claim if succeeds {
    (old state).tickets.row(result) is some(given) and given.is_queued() and every id: Text {
      if (old state).tickets.row(id) is some(other) and other.is_queued() {
        given.urgency.rank <= other.urgency.rank
      }
    }
  }

  claim if succeeds {
    state.tickets.row(result)?.conversation()?.counselor == counselor
  }

  // The rest are for the proofs of the rules.
  claim if succeeds {
    state.tickets.row(result)?.conversation()?.started_at == now
      and (old state).tickets.row(result)?.conversation()?.counselor != counselor
      and state.tickets.row(result)?.help_call() == (old state).tickets.row(result)?.help_call()
      and call_count(state, counselor) == 0
  }

  claim if succeeds {
    match backer(state.tickets.row(result)) {
      some(supervisor) => is_fit_backer(state, supervisor, now)
      none => state.people.row(counselor)?.role != :trainee
    }
  }

  claim if succeeds {
    every id: Text {
      id == result or only_moves_to_fit_backer(old state, state, id, now)
    }
  }

  (id, ticket, conversation) = offer_for(state, counselor, now)
  set_status(edit state, id, ticket, :talking(conversation), now)
  prove call_count(state, counselor) == 0
  prove trainee_count(state, counselor) <= trainee_count(old state, counselor)

  // This comes second, since a supervisor may have just taken over from their own trainee.
  handovers.relieve(edit state, counselor, now)
  id
}

// As a claim does, but for this ticket, whatever is in the queue.
pub fn claim_out_of_turn(edit state: State, counselor: Str, id: Str, now: Moment) {
  ticket = error.found(state.tickets.get(id))
  availability_of(state, counselor, now).require_available()
  set_status(edit state, id, ticket, :talking(new_conversation(state, counselor, ticket, now)), now)
  handovers.relieve(edit state, counselor, now)
}

// Fails with 404 if there's no such ticket, or with 409 unless this person is its counselor.
pub fn own_ticket(state: State, person_id: Str, id: Str) -> Ticket {
  ticket = error.found(state.tickets.get(id))
  if ticket.conversation()?.counselor != person_id {
    fail error.conflict("you aren't in that conversation", code: "not_yours")
  }

  ticket
}

pub fn finish(edit state: State, person_id: Str, id: Str, now: Moment) {
  ticket = own_ticket(state, person_id, id)
  set_status(edit state, id, ticket, :closed(:finished, now), now)
}

// Puts a ticket back in its old place in the queue, when its counselor can't go on or has vanished.
pub fn requeue(edit state: State, person_id: Str, id: Str, now: Moment) {
  if state.tickets.get(id)?.conversation()?.counselor != person_id {
    access.permit(state, person_id, :requeue_any)
  }

  ticket = error.found(state.tickets.get(id))
  if ticket.conversation() is none {
    fail error.conflict("the ticket isn't in a conversation", code: "not_in_conversation")
  }

  // A caller whose counselor needed help mustn't be left to expire.
  urgency: Urgency = if ticket.help_call() is none { ticket.urgency } else { :urgent }
  set_status(edit state, id, Ticket { ..ticket, urgency }, :waiting(now), now)
}

pub data Rating is Json { heaviness: Heaviness, wants_debriefing: Bool = false }

pub fn rate(edit state: State, person_id: Str, id: Str, rating: Rating) {
  claim succeeds == ((old state).recovery_of(person_id).unrated_ticket == id)

  // The rules only see that some rating took effect. This says that it's the one that was given.
  claim if succeeds {
    (was, rated) = ((old state).recovery_of(person_id), state.recovery_of(person_id))
    rated.rest_needed == was.rest_needed + [10m, 20m, 40m, 70m, 100m][rating.heaviness - 1]
      and rated.least_break == [2m, 2m, 5m, 10m, 15m][rating.heaviness - 1]
  }

  claim if succeeds {
    rated = state.recovery_of(person_id)
    if rating.wants_debriefing
        or rating.heaviness == 5
        or rated.strain_at(rated.resting_since) >= 70 {
      state.debriefings.has(person_id)
    }
  }

  recovery = state.recovery_of(person_id)
  if recovery.unrated_ticket != id {
    fail error.conflict("that isn't a conversation that you have to rate", code: "nothing_to_rate")
  }

  after = recovery.after_rating(rating.heaviness)
  state.recoveries.put(person_id, after)
  if rating.wants_debriefing or after.calls_for_debriefing(rating.heaviness) {
    state.debriefings.insert(person_id, Debriefing { owed_since: after.resting_since })
  }
}

// ## Routes

fn post_claim(caller: SignedIn<Text>, request: Request) -> Response {
  database.write(request, caller, (state, tx) => {
    id = claim_next(edit state, tx.user_id, tx.now)
    http.json_of(200, tickets.view_by_id(state, id, tx.now))
  })
}

fn post_finish(caller: SignedIn<Text>, request: Request, id: Str) -> Response {
  database.write(request, caller, (state, tx) => {
    access.permit(state, tx.user_id, :counsel)
    finish(edit state, tx.user_id, id, tx.now)
    http.json_of(200, tickets.view_by_id(state, id, tx.now))
  })
}

fn post_requeue(caller: SignedIn<Text>, request: Request, id: Str) -> Response {
  database.write(request, caller, (state, tx) => {
    requeue(edit state, tx.user_id, id, tx.now)
    http.json_of(200, tickets.view_by_id(state, id, tx.now))
  })
}

fn post_rating(caller: SignedIn<Text>, request: Request, id: Str, rating: Rating) -> Response {
  database.write(request, caller, (state, tx) => {
    access.permit(state, tx.user_id, :counsel)
    rate(edit state, tx.user_id, id, rating)
    http.json_of(200, roster.status_of(state, tx.user_id, tx.now))
  })
}
