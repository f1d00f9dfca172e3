// Terms for claims about conversations and those who back them. None of this runs.
import ./state { State }

pub spec fn is_fit_backer(state: State, id: Str) -> Bool {
  state.people.row(id) is some(person)
    and person.role is :supervisor
    and trainee_count(state, id) <= person.trainee_limit
    and state.shifts.has(id)
    and conversation_count(state, id) == 0
}

pub spec fn conversation_count(state: State, id: Str) -> Int {
  state.tickets.rows_with(it => it.counselor, id).size()
}

pub spec fn trainee_count(state: State, id: Str) -> Int {
  state.tickets.rows_with(it => it.supervisor, id).size()
}
