// The supervisors' debriefing jobs. A job's id is that of the person who's owed it.
import error
import json { Json }
import server/http { Request, Response, SignedIn }
import server/verbs { Verbs }
import ./access
import ./availability { availability_to_help }
import ./handovers
import ./paging { Listing, Paging }
import ./state { database, Debriefing, State }
import ./terms { have_passed_in_order, is_fit_backer, is_no_room, trainee_count }

pub fn add_routes(edit router: http.Router<Text>) {
  router.read("GET /debriefings", list)
  router.write("POST /debriefings/:id/take", post_take)
  router.write("POST /debriefings/:id/release", post_release)
  router.write("POST /debriefings/:id/finish", post_finish)
}

pub fn take_job(edit state: State, supervisor: Str, id: Str, now: Moment) {
  claim if succeeds {
    have_passed_in_order(old state, state, answered_ticket: none)
  }

  claim if succeeds {
    (trainee_count(state, supervisor) == 0 and trainee_count(state, id) == 0)
      or is_no_room(state, other_than: supervisor, now)
  }

  debriefing = error.found(state.debriefings.get(id))
  if id == supervisor {
    fail error.conflict("another supervisor has to debrief you", code: "own_debriefing")
  }

  if debriefing.taken_by is not none {
    fail error.conflict("a supervisor has already taken it", code: "already_taken")
  }

  availability_to_help(state, supervisor, now).require_available()
  if state.is_helping(id, now) {
    fail error.conflict("they're answering a call for help", code: "helping")
  }

  state.debriefings.put(id, Debriefing { ..debriefing, taken_by: supervisor })

  // Both are busy by now, so neither is given the other's trainees. If room is short, it goes to
  // those of the person who's being debriefed.
  handovers.pass_trainees_on(edit state, id, now)
  handovers.pass_trainees_on(edit state, supervisor, now)
  prove not is_fit_backer(state, id, now)
}

// Any supervisor may do this, in case the one who took the job has vanished.
pub fn release(edit state: State, id: Str) {
  debriefing = error.found(state.debriefings.get(id))
  state.debriefings.put(id, Debriefing { ..debriefing, taken_by: none })
}

pub fn release_taken_by(edit state: State, supervisor: Str) {
  // For the proof of privacy.
  claim if (old state).debriefings.rows_with(it => it.taken_by, supervisor).size() == 0 {
    succeeds and identical(state, old state)
  }

  if state.debriefings.find(it => it.taken_by, supervisor) is some((id, _)) {
    release(edit state, id)
  }
}

pub fn finish(edit state: State, supervisor: Str, id: Str) {
  if error.found(state.debriefings.get(id)).taken_by != supervisor {
    fail error.conflict("you haven't taken that debriefing", code: "not_yours")
  }

  if id == supervisor { panic("nobody can take their own debriefing") }
  state.debriefings.remove(id)
}

// ## Routes

pub data DebriefingView is Json { id: Text, name: Text, owed_since: Moment, taken_by: Text? }

fn view(state: State, id: Str, debriefing: Debriefing) -> DebriefingView {
  DebriefingView {
    id,
    name: state.person(id).name,
    owed_since: debriefing.owed_since,
    taken_by: state.name_of(debriefing.taken_by),
  }
}

pub fn read_list(state: State, viewer: Str, paging: Paging) -> Listing<DebriefingView> {
  access.permit(state, viewer, :see_roster)
  oldest_first = state.debriefings.all_by(it => it.owed_since)
  Listing.of(oldest_first.page(paging.from, paging.limit, (id, row) => view(state, id, row)))
}

fn list(caller: SignedIn<Text>, request: Request, paging: Paging) -> Listing<DebriefingView> {
  database.read(request, state => read_list(state, caller.id, paging))
}

fn post_take(caller: SignedIn<Text>, request: Request, id: Str) -> Response {
  database.write(request, caller, (state, tx) => {
    access.permit(state, tx.user_id, :debrief)
    take_job(edit state, tx.user_id, id, tx.now)
    http.empty(204)
  })
}

fn post_release(caller: SignedIn<Text>, request: Request, id: Str) -> Response {
  database.write(request, caller, (state, tx) => {
    access.permit(state, tx.user_id, :debrief)
    release(edit state, id)
    http.empty(204)
  })
}

fn post_finish(caller: SignedIn<Text>, request: Request, id: Str) -> Response {
  database.write(request, caller, (state, tx) => {
    access.permit(state, tx.user_id, :debrief)
    finish(edit state, tx.user_id, id)
    http.empty(204)
  })
}
