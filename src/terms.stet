// The terms that the other modules' claims are written in: first those about one state of the
// helpline, and then those about a change to it. None of this runs. They're a second statement of
// what the code does, so they don't ask the code who is free, or what stage a shift is at.
import ./recovery { Recovery }
import ./state { Conversation, HelpCall, State, Ticket }

// ## Who has a part in a ticket

pub spec fn backer(ticket: Ticket?) -> Text? { ticket?.conversation()?.supervisor }

pub spec fn keeper(ticket: Ticket?) -> Text? {
  conversation = try ticket?.conversation()
  if conversation.is_kept { conversation.counselor } else { none }
}

pub spec fn has_part_in(ticket: Ticket?, person_id: Str) -> Bool {
  ticket?.conversation()?.counselor == person_id or backer(ticket) == person_id
}

pub spec fn conversation_count(state: State, id: Str) -> Int {
  state.tickets.rows_with(it => it.counselor, id).size()
}

pub spec fn trainee_count(state: State, id: Str) -> Int {
  state.tickets.rows_with(it => it.supervisor, id).size()
}

pub spec fn call_count(state: State, id: Str) -> Int {
  state.tickets.rows_with(it => it.helper, id).size()
}

pub spec fn has_no_call(state: State, person_id: Str) -> Bool {
  every id: Text { state.tickets.row(id)?.help_call()?.helper != person_id }
}

// ## Shifts

// Their shift hasn't reached its end, however busy they are.
pub spec fn is_on_shift(state: State, id: Str, now: Moment) -> Bool {
  state.shifts.row(id) is some(shift) and not shift.is_cut_short and now < shift.ends
}

spec fn has_13_minutes_at_most(state: State, id: Str, now: Moment) -> Bool {
  state.shifts.row(id) is some(shift) and (shift.is_cut_short or shift.ends - now <= 13m)
}

// They still have a shift, though it has reached its end.
spec fn has_no_time_left(state: State, id: Str, now: Moment) -> Bool {
  state.shifts.row(id) is some(shift) and (shift.is_cut_short or shift.ends <= now)
}

// ## Who can be given work

// They're on duty and rested, and aren't in a conversation or helping with one.
pub spec fn is_free(state: State, id: Str, now: Moment) -> Bool {
  recovery = state.recoveries.row(id) else Recovery {}
  state.shifts.row(id) is some(shift)
    and not shift.is_cut_short
    and now < shift.ends - 15m
    and state.debriefings.rows_with(it => it.taken_by, id).size() == 0
    and state.debriefings.row(id)?.taken_by is none
    and conversation_count(state, id) == 0
    and call_count(state, id) == 0
    and recovery.unrated_ticket is none
    and now - recovery.resting_since >= recovery.least_break
    and now - recovery.resting_since >= recovery.rest_needed - 100m
}

// Nothing about themselves keeps them from a new conversation.
pub spec fn is_ready(state: State, id: Str, now: Moment) -> Bool {
  is_free(state, id, now) and state.debriefings.row(id) is none
}

// They're a supervisor who is free, and isn't over their limit of trainees.
pub spec fn is_fit_backer(state: State, id: Str, now: Moment) -> Bool {
  state.people.row(id) is some(person)
    and person.role is :supervisor
    and trainee_count(state, id) <= person.trainee_limit
    and is_free(state, id, now)
}

pub spec fn has_room(state: State, id: Str, now: Moment) -> Bool {
  is_fit_backer(state, id, now)
    and state.people.row(id) is some(person)
    and trainee_count(state, id) < person.trainee_limit
}

pub spec fn is_no_room(state: State, other_than: Str, now: Moment) -> Bool {
  every id: Text { id == other_than or not has_room(state, id, now) }
}

pub spec fn places_with(state: State, id: Str, now: Moment) -> Int {
  limit = state.people.row(id)?.trainee_limit else 0
  if has_room(state, id, now) { limit - trainee_count(state, id) } else { 0 }
}

// Every volunteer who's ready can take one ticket, and so can as many trainees as there are places.
pub spec fn taker_count(state: State, now: Moment) -> Int {
  volunteers = state.on_shift_in(:volunteer).count(id => is_ready(state, id, now))
  trainees = state.on_shift_in(:trainee).count(id => is_ready(state, id, now))
  volunteers + min(trainees, state.people_in(:supervisor).sum(id => places_with(state, id, now)))
}

// ## The queue

spec fn is_queued(state: State, id: Str) -> Bool {
  state.tickets.row(id)?.status
    is some(:waiting(_) | :talking(Conversation { needs_handover: true, .. }))
}

pub spec fn is_queued_urgent(state: State, id: Str) -> Bool {
  is_queued(state, id) and state.tickets.row(id)?.urgency == :urgent
}

// The store counts no higher than 1 << 50.
pub spec fn urgent_count(state: State) -> Int {
  min(state.tickets.rows_with(it => it.queue, 0).size(), 1 << 50)
}

pub spec fn has_at_most_urgent(state: State, limit: Int) -> Bool {
  urgent_count(state) <= limit and urgent_count(state) < 1 << 50
}

// It's more urgent than the other ticket, or as urgent and arrived first.
pub spec fn is_ahead(state: State, id: Text, other_id: Text) -> Bool {
  state.tickets.row(id) is some(ticket)
    and state.tickets.row(other_id) is some(other)
    and (ticket.urgency.rank < other.urgency.rank
      or (ticket.urgency == other.urgency and id < other_id))
}

// There's a ticket in the queue for this person, and for a trainee, a supervisor too. This leaves
// out a supervisor who would first have to pass their trainees on.
pub spec fn is_due_a_ticket(state: State, id: Str, now: Moment) -> Bool {
  is_ready(state, id, now) and trainee_count(state, id) == 0 and match state.people.row(id)?.role {
    some(:volunteer) => any ticket: Text { is_queued(state, ticket) }
    some(:trainee) => (any ticket: Text { is_queued(state, ticket) })
      and any other: Text { has_room(state, other, now) }
    some(:supervisor) => any ticket: Text { is_queued_urgent(state, ticket) }
    else => false
  }
}

// ## Alerts

// It has a call for help, and no helper who is on shift.
pub spec fn is_unanswered(state: State, id: Str, now: Moment) -> Bool {
  state.tickets.row(id)?.status is some(:talking(Conversation { help: some(call), .. }))
    and not (call.helper is some(helper) and is_on_shift(state, helper, now))
}

// A conversation waits for a handover from the start of its counselor's last 15 minutes, or its
// supervisor's.
pub spec fn has_waited_two_minutes(state: State, id: Str, now: Moment) -> Bool {
  match state.tickets.row(id)?.status {
    some(:waiting(since)) => now - since >= 2m
    some(:talking(conversation)) => has_13_minutes_at_most(state, conversation.counselor, now)
      or (conversation.supervisor is some(other) and has_13_minutes_at_most(state, other, now))
    some(:closed(_, _)) | none => false
  }
}

// It's a conversation, and its counselor's or its supervisor's time is up.
pub spec fn has_outlasted_a_shift(state: State, id: Str, now: Moment) -> Bool {
  state.tickets.row(id) is some(ticket)
    and ticket.status is :talking(conversation)
    and (has_no_time_left(state, conversation.counselor, now)
      or (conversation.supervisor is some(other) and has_no_time_left(state, other, now)))
}

// An urgent ticket that's in the queue is listed with the others there instead.
pub spec fn is_overrunning(state: State, id: Str, now: Moment) -> Bool {
  has_outlasted_a_shift(state, id, now) and not is_queued_urgent(state, id)
}

// ## What a change may do to one ticket

// One conversation goes on in both, with the same counselor, start and urgency.
spec fn is_same_conversation(before: Ticket?, after: Ticket?) -> Bool {
  before is some(was)
    and after is some(ticket)
    and ticket.urgency == was.urgency
    and was.status is :talking(earlier)
    and ticket.status is :talking(later)
    and later.counselor == earlier.counselor
    and later.started_at == earlier.started_at
}

// Its supervisor and its need of a handover may have changed, but not its keeping or its call.
pub spec fn is_same_but_for_arrangements(before: Ticket?, after: Ticket?) -> Bool {
  before == after
    or (is_same_conversation(before, after)
      and keeper(after) == keeper(before)
      and after?.help_call() == before?.help_call())
}

// Its call for help may have lost its helper, but it has the same keeping and supervisor.
pub spec fn is_same_but_for_release(before: Ticket?, after: Ticket?) -> Bool {
  before == after
    or (is_same_conversation(before, after)
      and keeper(after) == keeper(before)
      and backer(after) == backer(before)
      and before?.help_call() is some(call)
      and after?.help_call() == HelpCall { ..call, helper: none })
}

// It may have another supervisor, and may have lost its keeping or its helper. Any call stays open.
spec fn goes_on_with_no_new_keeper_or_helper(before: Ticket?, after: Ticket?) -> Bool {
  (was, call) = (before?.help_call(), after?.help_call())
  before == after
    or (is_same_conversation(before, after)
      and (keeper(after) is none or keeper(after) == keeper(before))
      and call?.called_at == was?.called_at
      and (call?.helper is none or call?.helper == was?.helper))
}

spec fn has_same_or_fit_backer(before: State, after: State, id: Text, now: Moment) -> Bool {
  supervisor = backer(after.tickets.row(id))
  supervisor == backer(before.tickets.row(id))
    or (supervisor is some(relief) and is_fit_backer(after, relief, now))
}

// Only this ticket's arrangements have changed, and any new supervisor is fit to back it.
pub spec fn only_moves_to_fit_backer(before: State, after: State, id: Text, now: Moment) -> Bool {
  is_same_but_for_arrangements(before.tickets.row(id), after.tickets.row(id))
    and has_same_or_fit_backer(before, after, id, now)
}

// ## What a change may do to everyone's work

// Only the arrangements of conversations have changed, and whoever gained a trainee is fit to.
pub spec fn only_moves_trainees_to_fit_backers(before: State, after: State, now: Moment) -> Bool {
  identical(after, State { ..before, tickets: after.tickets })
    and (every id: Text {
      conversation_count(after, id) <= conversation_count(before, id)
    })
    and (every id: Text { call_count(after, id) <= call_count(before, id) })
    and (every id: Text { only_moves_to_fit_backer(before, after, id, now) })
    and every id: Text {
      trainee_count(after, id) <= trainee_count(before, id) or is_fit_backer(after, id, now)
    }
}

// Each trainee who has left a supervisor is ahead of all who stay, but for one on
// `answered_ticket`.
pub spec fn have_passed_in_order(before: State, after: State, answered_ticket: Str?) -> Bool {
  every id: Text {
    every left_id: Text {
      if before.tickets.row(id)?.conversation() is some(was)
          and after.tickets.row(id)?.conversation() is some(conversation)
          and conversation.counselor == was.counselor
          and was.supervisor is not none
          and conversation.supervisor != was.supervisor
          and backer(after.tickets.row(left_id)) == was.supervisor
          and left_id != answered_ticket {
        is_ahead(after, id, left_id)
      }
    }
  }
}

pub spec fn has_same_keepers(before: State, after: State) -> Bool {
  every id: Text {
    keeper(after.tickets.row(id)) == keeper(before.tickets.row(id))
  }
}

pub spec fn debriefings_are_only_released(before: State, after: State) -> Bool {
  every id: Text {
    (was, debriefing) = (before.debriefings.row(id), after.debriefings.row(id))
    debriefing == was or (debriefing is some(released) and released.taken_by is none)
  }
}

// What a change to a shift may do to other people's work: nobody gains a conversation or a part in
// a debriefing, and whoever gained a trainee is fit to.
pub spec fn only_fit_backers_gain_work(before: State, after: State, now: Moment) -> Bool {
  identical(after.people, before.people)
    and identical(after.recoveries, before.recoveries)
    and (every id: Text {
      goes_on_with_no_new_keeper_or_helper(before.tickets.row(id), after.tickets.row(id))
        and has_same_or_fit_backer(before, after, id, now)
    })
    and debriefings_are_only_released(before, after)
}

// Only this person's shift has changed. They have no call, and keep a shift while they have work.
pub spec fn ends_shift_without_dropping_work(before: State, after: State, id: Str) -> Bool {
  after.shifts.differs_only_at(before.shifts, id)
    and call_count(after, id) == 0
    and (after.shifts.row(id) is not none
      or (conversation_count(after, id) == 0 and trainee_count(after, id) == 0))
}
