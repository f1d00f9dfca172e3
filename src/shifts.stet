// Starting and ending shifts, whose stages are `ShiftStage` in state.stet. Most of the claims here
// are for the proofs of the rules in invariants.stet.
import error
import json { Json }
import server/http { Request, Response, SignedIn }
import server/jobs
import server/verbs { Verbs }
import ./access
import ./debriefings
import ./roster
import ./state { Shift, State, database }
import ./handovers
import ./help
import ./keeping
import ./terms {
  backer, debriefings_are_only_released, ends_shift_without_dropping_work, has_outlasted_a_shift,
  has_part_in, has_same_keepers, have_passed_in_order, is_fit_backer, is_free, is_on_shift, keeper,
  only_fit_backers_gain_work,
}

// How often a shift that's ending is looked at again.
const review_interval = 1m

pub fn add_routes(edit router: http.Router<Text>) {
  router.write("PUT /me/shift", put_shift)
  router.write("DELETE /me/shift", delete_shift)
  router.background(() => {
    jobs.when_due(
      database,
      state => state.shifts.times(it => it.review),
      (state, tx, id) => review(edit state, id, tx.now),
    )
  })
}

// Starts a shift, or moves the end of the one that they have.
pub fn plan(edit state: State, person_id: Str, ends: Moment, now: Moment) {
  // Their last shift may have reached its end since it was reviewed.
  if not state.shift_stage(person_id, now).is_on_shift() {
    help.release_answered_by(edit state, person_id)
  }

  state.shifts.put(person_id, Shift { ends, next_review: now })
  review(edit state, person_id, now)
}

// Nothing calls this. As a claim on `plan`, it would get in the way of the proof of privacy.
pub fn planning_changes_no_keeping(edit state: State, person_id: Str, ends: Moment, now: Moment) {
  claim if succeeds { has_same_keepers(old state, state) }

  plan(edit state, person_id, ends, now)
}

// Ends this person's shift now and for good, if they have one. Unlike `leave` it's never refused,
// since any work that they have is left to be handed over, even a conversation that they'd kept.
pub fn cut_short(edit state: State, person_id: Str, now: Moment) {
  claim if succeeds { only_fit_backers_gain_work(old state, state, now) }
  claim if succeeds {
    have_passed_in_order(old state, state, answered_ticket: none)
  }

  claim if succeeds {
    identical(state, old state) or ends_shift_without_dropping_work(old state, state, person_id)
  }

  if not state.shifts.has(person_id) { return }

  debriefings.release_taken_by(edit state, person_id)
  keeping.end(edit state, person_id, now)
  state.shifts.put(person_id, Shift { ends: now, next_review: now, is_cut_short: true })
  review(edit state, person_id, now)
}

// Nothing calls this. As a claim on `cut_short`, it would get in the way of the rules' proofs.
pub fn cutting_short_lasts(edit state: State, person_id: Str, now: Moment) {
  claim every time: Moment { not is_free(state, person_id, time) }
  claim every time: Moment { not is_on_shift(state, person_id, time) }
  claim every time: Moment {
    every id: Text {
      if succeeds
          and (old state).shifts.has(person_id)
          and has_part_in(state.tickets.row(id), person_id) {
        has_outlasted_a_shift(state, id, time)
      }
    }
  }

  claim every id: Text {
    if succeeds and (old state).shifts.has(person_id) { keeper(state.tickets.row(id)) != person_id }
  }

  cut_short(edit state, person_id, now)
}

pub fn leave(edit state: State, person_id: Str, now: Moment) {
  claim if succeeds { only_fit_backers_gain_work(old state, state, now) }
  claim if succeeds {
    have_passed_in_order(old state, state, answered_ticket: none)
  }

  if state.is_talking(person_id) {
    fail error.conflict("a conversation is still open", code: "in_conversation")
  }

  help.release_answered_by(edit state, person_id)
  handovers.relieve(edit state, person_id, now)
  end(edit state, person_id)
}

fn end(edit state: State, person_id: Str) {
  claim identical(state, State {
    ..old state,
    shifts: state.shifts,
    debriefings: state.debriefings,
  })

  claim debriefings_are_only_released(old state, state)
  claim every id: Text {
    every now: Moment {
      if id != person_id and is_fit_backer(old state, id, now) { is_fit_backer(state, id, now) }
    }
  }

  debriefings.release_taken_by(edit state, person_id)
  state.shifts.remove(person_id)
}

// Hands over the work of a shift that's ending, or takes that back if it has been extended. Ends a
// shift whose time is up, unless that would cut a conversation off or leave a trainee alone.
pub fn review(edit state: State, person_id: Str, now: Moment) {
  claim if succeeds { only_fit_backers_gain_work(old state, state, now) }
  claim if succeeds {
    have_passed_in_order(old state, state, answered_ticket: none)
  }

  claim if succeeds { has_same_keepers(old state, state) }
  claim if succeeds and state.shifts.row(person_id) is some(shift) {
    shift.is_cut_short == (old state).shifts.row(person_id)?.is_cut_short
  }

  claim every id: Text {
    if succeeds and state.shifts.row(person_id) is none {
      not has_part_in(state.tickets.row(id), person_id)
    }
  }

  claim if succeeds and not (old state).shift_stage(person_id, now).is_on_shift() {
    ends_shift_without_dropping_work(old state, state, person_id)
  }

  shift = state.shifts.get(person_id) else panic("only someone who has a shift is reviewed")
  stage = shift.stage(now)
  if stage is :over { help.release_answered_by(edit state, person_id) }

  if state.is_talking(person_id) {
    // allow(slow-guard): its `require` is one lookup in an index.
    handovers.rearrange(edit state, person_id, relief: none, now)
  } else {
    handovers.rearrange_trainees(edit state, person_id, stage.is_handing_over(), now)
  }

  prove only_fit_backers_gain_work(old state, state, now)
  is_needed = state.is_talking(person_id) or state.trainees_backed_by(person_id) > 0
  if stage is :over and not is_needed { return end(edit state, person_id) }

  next_review = if stage.is_handing_over() {
    now + review_interval
  } else {
    shift.handover_starts()
  }

  state.shifts.put(person_id, Shift { ..shift, next_review })
}

// ## Routes

type ShiftMinutes = Int where 1 <= it <= 24 * 60
data ShiftPlan is Json { ends_in_minutes: ShiftMinutes }

fn put_shift(caller: SignedIn<Text>, request: Request, given: ShiftPlan) -> Response {
  database.write(request, caller, (state, tx) => {
    access.permit(state, tx.user_id, :work_shifts)
    plan(edit state, tx.user_id, tx.now + 1m * given.ends_in_minutes, tx.now)
    http.json_of(200, roster.status_of(state, tx.user_id, tx.now))
  })
}

fn delete_shift(caller: SignedIn<Text>, request: Request) -> Response {
  database.write(request, caller, (state, tx) => {
    access.permit(state, tx.user_id, :work_shifts)
    leave(edit state, tx.user_id, tx.now)
    http.empty(204)
  })
}
