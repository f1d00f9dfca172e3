// Who can take a conversation now. Claims, alerts and the coordinator's figures all ask here, so
// they agree.
import error
import ./state { State }

pub table Availability | reason: Literal {
  available            | "you're available"
  off_shift            | "you aren't on shift"
  in_conversation      | "you're in a conversation"
  rating_due           | "your last conversation has to be rated first"
  on_break             | "you're on a break"
  debriefing_owed      | "you're owed a debriefing first"
  giving_debriefing    | "you have a debriefing to give"
}

// Fails with 409 and the reason, unless they're available.
pub fn Availability.require_available(self) {
  if self is not :available { fail error.conflict("{@reason}", code: "{self}") }
}

pub fn availability_of(state: State, person_id: Str, now: Moment) -> Availability {
  if state.debriefings.has(person_id) { return :debriefing_owed }

  availability_to_help(state, person_id, now)
}

// Whether someone is free to help a colleague. Being owed a debriefing doesn't stop that, or two
// supervisors who were both owed one could never give them.
pub fn availability_to_help(state: State, person_id: Str, now: Moment) -> Availability {
  if state.is_talking(person_id) { return :in_conversation }

  shift = state.shifts.get(person_id) else return :off_shift
  if now >= shift.ends { return :off_shift }

  recovery = state.recovery_of(person_id)
  if recovery.unrated_ticket is not none { return :rating_due }
  if recovery.is_on_break(now) { return :on_break }
  if state.debriefings.count_by(it => it.taken_by, person_id) > 0 { return :giving_debriefing }

  :available
}
