// Who may do what.
import error
import ./state { Person, Role, State }

pub type Action =
  | manage_people
  | triage
  | withdraw_urgent
  | see_queue
  | work_shifts
  | see_roster
  | counsel
  | keep
  | requeue_any
  | debrief
  | help
  | see_alerts

table may(role: Role, action: Action) -> Bool {
  :coordinator                           | :manage_people               => true
  :intake or :supervisor                 | :triage                      => true
  :supervisor                            | :withdraw_urgent or :debrief => true
  :supervisor                            | :help                        => true
  :coordinator or :intake or :supervisor | :see_queue                   => true
  :supervisor or :volunteer or :trainee  | :work_shifts or :counsel     => true
  :supervisor or :volunteer              | :keep                        => true
  :coordinator or :supervisor            | :see_roster or :see_alerts or :requeue_any => true
  _                                      | _                            => false
}

// Fails with 403 unless this person's role allows the action. Call it inside the read or the change
// that it protects, since a role can change at any time.
pub fn permit(state: State, person_id: Str, action: Action) {
  if not may(state.person(person_id).role, action) {
    fail error.forbidden("your role doesn't allow that", code: "not_allowed")
  }
}

// Coordinators can't manage themselves, so the last of them can't be locked out.
pub fn permit_managing(state: State, person_id: Str, managed_id: Str) {
  permit(state, person_id, :manage_people)
  if person_id == managed_id {
    fail error.forbidden("another coordinator has to do that", code: "own_account")
  }
}

pub fn may_invite(person: Person) -> Bool {
  not person.is_disabled and may(person.role, :manage_people)
}
