// Who can take a conversation now. The queue, alerts and the coordinator's figures all ask here, so
// they agree.
import error
import ./state { Role, State }
import ./terms { has_room, is_ready, places_with, taker_count }

pub table Availability | reason: Literal {
  available            | "you're available"
  off_shift            | "you aren't on shift"
  shift_ending         | "your shift is about to end"
  in_conversation      | "you're in a conversation"
  rating_due           | "your last conversation has to be rated first"
  on_break             | "you're on a break"
  debriefing_owed      | "you're owed a debriefing first"
  giving_debriefing    | "you have a debriefing to give"
  being_debriefed      | "you're being debriefed"
  helping              | "you're answering a call for help"
  no_supervisor        | "no supervisor is free to back you"
}

// Fails with 409 and the reason, unless they're available.
pub fn Availability.require_available(self) {
  if self is not :available { fail error.conflict("{@reason}", code: "{self}") }
}

pub fn availability_of(state: State, person_id: Str, now: Moment) -> Availability {
  claim (result is :available)
    == (is_ready(state, person_id, now)
      and (state.people.row(person_id)?.role != :trainee
        or any id: Text { has_room(state, id, now) }))

  status = own_availability(state, person_id, now)
  needs_backing = status is :available and state.person(person_id).role is :trainee
  if needs_backing and freest_supervisor(state, now) is none { :no_supervisor } else { status }
}

// The same, but for a trainee's need of a supervisor.
fn own_availability(state: State, person_id: Str, now: Moment) -> Availability {
  claim (result is :available) == is_ready(state, person_id, now)

  status = availability_to_help(state, person_id, now)
  if status is not :helping and state.debriefings.has(person_id) { return :debriefing_owed }

  if status is :available and state.shift_stage(person_id, now).is_handing_over() {
    :shift_ending
  } else {
    status
  }
}

// Whether someone is free to help a colleague. Being owed a debriefing doesn't stop that, or two
// supervisors who were both owed one could never give them.
pub fn availability_to_help(state: State, person_id: Str, now: Moment) -> Availability {
  if state.is_talking(person_id) { return :in_conversation }
  if not state.shift_stage(person_id, now).is_on_shift() { return :off_shift }
  if state.is_helping(person_id, now) { return :helping }

  recovery = state.recovery_of(person_id)
  if recovery.unrated_ticket is not none { return :rating_due }
  if recovery.is_on_break(now) { return :on_break }
  if state.debriefings.count_by(it => it.taken_by, person_id) > 0 { return :giving_debriefing }
  if state.debriefings.get(person_id)?.taken_by is not none { return :being_debriefed }

  :available
}

// How many more trainees this person can back now.
fn spare_places(state: State, person_id: Str, now: Moment) -> Int {
  claim result == places_with(state, person_id, now)

  person = state.person(person_id)
  if person.role is not :supervisor or state.shift_stage(person_id, now).is_handing_over() {
    return 0
  }

  if availability_to_help(state, person_id, now) is not :available { return 0 }

  max(person.trainee_limit - state.trainees_backed_by(person_id), 0)
}

// The supervisor who has the most room for another trainee, if any has room.
pub fn freest_supervisor(state: State, now: Moment, other_than: Str? = none) -> Text? {
  claim if result is some(id) { id != other_than and spare_places(state, id, now) > 0 }
  claim if result is none {
    every id in state.people_in(:supervisor) {
      id == other_than or spare_places(state, id, now) <= 0
    }
  }

  claim every id: Text {
    if result is none and id != other_than { not has_room(state, id, now) }
  }

  // Nobody has more room, and of those with as much, it's the first by id.
  claim every other: Text {
    if result is some(id) and other != other_than {
      (places, others_places) = (places_with(state, id, now), places_with(state, other, now))
      places > others_places or (places == others_places and id <= other)
    }
  }

  with_room =
    state.people_in(:supervisor).filter(id => id != other_than and spare_places(state, id, now) > 0)
  with_room.max_by(id => spare_places(state, id, now))
}

// How many tickets the volunteers and trainees could claim now, between them. Supervisors aren't
// counted, since they're the reserve for what's left.
pub fn capacity(state: State, now: Moment) -> Int {
  claim result == taker_count(state, now) and result >= 0

  places = state.people_in(:supervisor).sum(id => spare_places(state, id, now))
  free_count(state, :volunteer, now) + min(free_count(state, :trainee, now), places)
}

fn free_count(state: State, role: Role, now: Moment) -> Int {
  claim result == state.on_shift_in(role).count(id => is_ready(state, id, now))

  state.on_shift_in(role).count(id => own_availability(state, id, now) is :available)
}
