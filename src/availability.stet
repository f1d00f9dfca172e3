// Who can take a conversation now. Claims, alerts and the coordinator's figures all ask here, so
// they agree.
import ./state { State }

pub table Availability | reason: Literal {
  available            | "you're available"
  off_shift            | "you aren't on shift"
  in_conversation      | "you're in a conversation"
}

pub fn availability_of(state: State, person_id: Str, now: Moment) -> Availability {
  if state.is_talking(person_id) { return :in_conversation }

  shift = state.shifts.get(person_id) else return :off_shift
  if now >= shift.ends { :off_shift } else { :available }
}
