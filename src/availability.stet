// Who can take a conversation now. Claims, alerts and the coordinator's figures all ask here, so
// they agree.
import ./state { State }

pub table Availability | reason: Literal {
  available            | "you're available"
  off_shift            | "you aren't on shift"
  in_conversation      | "you're in a conversation"
  rating_due           | "your last conversation has to be rated first"
  on_break             | "you're on a break"
}

pub fn availability_of(state: State, person_id: Str, now: Moment) -> Availability {
  if state.is_talking(person_id) { return :in_conversation }

  shift = state.shifts.get(person_id) else return :off_shift
  if now >= shift.ends { return :off_shift }

  recovery = state.recovery_of(person_id)
  if recovery.unrated_ticket is not none { return :rating_due }
  if recovery.is_on_break(now) { return :on_break }

  :available
}
