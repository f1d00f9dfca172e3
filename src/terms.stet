// Terms for claims about conversations and those who back them. None of this runs.
import ./state { State, Ticket }

// They're on duty and rested, and aren't in a conversation.
pub spec fn is_free(state: State, id: Str, now: Moment) -> Bool {
  state.shifts.row(id) is some(shift)
    and now < shift.ends - 15m
    and state.debriefings.rows_with(it => it.taken_by, id).size() == 0
    and conversation_count(state, id) == 0
    and if state.recoveries.row(id) is some(recovery) {
      recovery.unrated_ticket is none
        and now - recovery.resting_since >= recovery.least_break
        and recovery.rest_needed - max(now - recovery.resting_since, 0s) <= 100m
    }
}

pub spec fn is_fit_backer(state: State, id: Str, now: Moment) -> Bool {
  state.people.row(id) is some(person)
    and person.role is :supervisor
    and trainee_count(state, id) <= person.trainee_limit
    and is_free(state, id, now)
}

pub spec fn conversation_count(state: State, id: Str) -> Int {
  state.tickets.rows_with(it => it.counselor, id).size()
}

pub spec fn trainee_count(state: State, id: Str) -> Int {
  state.tickets.rows_with(it => it.supervisor, id).size()
}

pub spec fn backer(ticket: Ticket?) -> Text? { ticket?.conversation()?.supervisor }

// They're equal, or are conversations with the same urgency, counselor and start.
pub spec fn is_same_but_for_arrangements(before: Ticket?, after: Ticket?) -> Bool {
  before == after
    or (before is some(was)
      and after is some(ticket)
      and ticket.urgency == was.urgency
      and was.status is :talking(earlier)
      and ticket.status is :talking(later)
      and later.counselor == earlier.counselor
      and later.started_at == earlier.started_at)
}

pub spec fn is_soundly_rearranged(
  before: State,
  after: State,
  ticket_id: Text,
  now: Moment,
) -> Bool {
  (was, ticket) = (before.tickets.row(ticket_id), after.tickets.row(ticket_id))
  is_same_but_for_arrangements(was, ticket)
    and (backer(ticket) == backer(was)
      or (backer(ticket) is some(id) and is_fit_backer(after, id, now)))
}
