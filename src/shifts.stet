// Starting and ending shifts.
import json { Json }
import server/http { Request, Response, SignedIn }
import server/jobs
import server/verbs { Verbs }
import ./access
import ./roster
import ./state { database, Shift, State }

pub fn add_routes(edit router: http.Router<Text>) {
  router.write("PUT /me/shift", put_shift)
  router.write("DELETE /me/shift", delete_shift)
  router.background(() => {
    jobs.when_due(
      database,
      state => state.shifts.times(it => it.review),
      (state, tx, id) => review(edit state, id, tx.now),
    )
  })
}

// Starts a shift, or moves the end of the one that's under way.
pub fn plan(edit state: State, person_id: Str, ends: Moment) {
  state.shifts.put(person_id, Shift { ends, next_review: ends })
}

pub fn leave(edit state: State, person_id: Str) { state.shifts.remove(person_id) }

// Ends a shift whose time is up.
pub fn review(edit state: State, person_id: Str, now: Moment) {
  shift = state.shifts.get(person_id) else panic("only a shift that's under way is reviewed")
  if now >= shift.ends { leave(edit state, person_id) }
}

// ## Routes

type ShiftMinutes = Int where 1 <= it <= 24 * 60
data ShiftPlan is Json { ends_in_minutes: ShiftMinutes }

fn put_shift(caller: SignedIn<Text>, request: Request, given: ShiftPlan) -> Response {
  database.write(request, caller, (state, tx) => {
    access.permit(state, tx.user_id, :work_shifts)
    plan(edit state, tx.user_id, tx.now + 1m * given.ends_in_minutes)
    http.json_of(200, roster.status_of(state, tx.user_id, tx.now))
  })
}

fn delete_shift(caller: SignedIn<Text>, request: Request) -> Response {
  database.write(request, caller, (state, tx) => {
    access.permit(state, tx.user_id, :work_shifts)
    leave(edit state, tx.user_id)
    http.empty(204)
  })
}
