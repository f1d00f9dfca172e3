// Proves that no reply gives away a person's strain, rating or debriefing to someone who may not
// see it. Nothing calls this code. A new route needs a function here.
import error
import ./alerts
import ./conversations { Rating }
import ./debriefings
import ./demand
import ./help
import ./keeping
import ./paging { Paging }
import ./people
import ./roster
import ./shifts
import ./state { Shift, State, Urgency, indexes_miss_nobody }
import ./terms { backer, has_no_call, has_room, places_with, trainee_count }
import ./tickets

// Two states of the helpline, which `viewer` shouldn't be able to tell apart by `owner`'s secrets.
pub data Worlds { one: State, other: State, viewer: Text, owner: Text }

// Only the owner's recovery and debriefing differ, and the viewer is an outsider. This doesn't ask
// access.stet, or a mistake there would change the rule along with the code.
//
// Like anyone who isn't a supervisor, the viewer backs and helps nobody, and has no debriefing to
// give. A trainee has to be told whether a supervisor is free, so for them the owner isn't one, and
// the same supervisors are busy with debriefings in both states.
spec fn Worlds.hide_a_secret(self) -> Bool {
  role = @one.people.row(@viewer)?.role
  @viewer != @owner
    and role is some(:intake | :volunteer | :trainee)
    and identical(@one.people, @other.people)
    and identical(@one.tickets, @other.tickets)
    and identical(@one.shifts, @other.shifts)
    and (every id: Text {
      id == @owner or @one.recoveries.row(id) == @other.recoveries.row(id)
    })
    and (every id: Text {
      id == @owner or @one.debriefings.row(id) == @other.debriefings.row(id)
    })
    and trainee_count(@one, @viewer) == 0
    and has_no_call(@one, @viewer)
    and jobs_of(@one, @viewer) == 0
    and jobs_of(@other, @viewer) == 0
    and if role == :trainee {
      @one.people.row(@owner)?.role != :supervisor
        and every id: Text { jobs_of(@one, id) == jobs_of(@other, id) }
    }
}

spec fn jobs_of(state: State, id: Str) -> Int {
  state.debriefings.rows_with(it => it.taken_by, id).size()
}

type Outcome<T> = replied(T) | refused(error.Error)

fn outcome<T>(reply: fn() -> T fails error.Error) -> Outcome<T> {
  :replied(reply() catch refusal { return :refused(refusal) })
}

// Whether both worlds give the same reply, or the same refusal.
inline fn Worlds.agree_on<T>(self, reply: fn(State) -> T fails error.Error) -> ProofOnly<Bool> {
  (one, other) = (outcome(() => reply(@one)), outcome(() => reply(@other)))
  proof_only(identical(one, other))
}

// Whether both refuse the change in the same way, or both make it and still hide the secret.
inline fn Worlds.agree_after<T>(
  self,
  change: fn(edit State) -> T fails error.Error,
) -> ProofOnly<Bool> {
  var after = copy self

  // allow(lost-edit): the copy is only compared.
  one = outcome(() => change(edit after.one))
  other = outcome(() => change(edit after.other))
  proof_only(identical(one, other) and (one is :refused(_) or after.hide_a_secret()))
}

proof fn trainees_see_the_same_places(worlds: Worlds, now: Moment) {
  claim if worlds.hide_a_secret() and worlds.one.people.row(worlds.viewer)?.role == :trainee {
    every id: Text {
      has_room(worlds.one, id, now) == has_room(worlds.other, id, now)
        and places_with(worlds.one, id, now) == places_with(worlds.other, id, now)
    }
  }
}

// ## Reads

pub fn get_me(worlds: Worlds, now: Moment) -> ProofOnly<Bool> fails nothing {
  claim if worlds.hide_a_secret() { result }

  proof trainees_see_the_same_places(worlds, now)
  worlds.agree_on(state => roster.status_of(state, worlds.viewer, now))
}

pub fn get_ticket(worlds: Worlds, id: Str, now: Moment) -> ProofOnly<Bool> fails nothing {
  claim if worlds.hide_a_secret() { result }

  worlds.agree_on(state => tickets.read_ticket(state, worlds.viewer, id, now))
}

pub fn get_queue(worlds: Worlds, now: Moment, paging: Paging) -> ProofOnly<Bool> fails nothing {
  claim if worlds.hide_a_secret() { result }

  worlds.agree_on(state => tickets.read_queue(state, worlds.viewer, now, paging))
}

pub fn get_roster(worlds: Worlds, now: Moment, paging: Paging) -> ProofOnly<Bool> fails nothing {
  claim if worlds.hide_a_secret() { result }

  worlds.agree_on(state => roster.read_list(state, worlds.viewer, now, paging))
}

pub fn get_alerts(worlds: Worlds, now: Moment, paging: Paging) -> ProofOnly<Bool> fails nothing {
  claim if worlds.hide_a_secret() { result }

  worlds.agree_on(state => alerts.read_list(state, worlds.viewer, now, paging))
}

pub fn get_debriefings(worlds: Worlds, paging: Paging) -> ProofOnly<Bool> fails nothing {
  claim if worlds.hide_a_secret() { result }

  worlds.agree_on(state => debriefings.read_list(state, worlds.viewer, paging))
}

pub fn get_people(worlds: Worlds, paging: Paging) -> ProofOnly<Bool> fails nothing {
  claim if worlds.hide_a_secret() { result }

  worlds.agree_on(state => people.read_list(state, worlds.viewer, paging))
}

pub fn get_demand(worlds: Worlds, now: Moment) -> ProofOnly<Bool> fails nothing {
  claim if worlds.hide_a_secret() { result }

  worlds.agree_on(state => demand.read_figures(state, worlds.viewer, now))
}

// ## Writes
// These are the changes that an outsider's role allows. Each route then replies with a ticket, or
// with the caller's own status, as in `get_me`.

pub fn ticket_in_reply(worlds: Worlds, id: Str, now: Moment) -> ProofOnly<Bool> fails nothing {
  claim if worlds.hide_a_secret() { result }

  worlds.agree_on(state => tickets.view_by_id(state, id, now))
}

pub fn write_add(worlds: Worlds, id: Str, urgency: Urgency, now: Moment) -> ProofOnly<Bool>
    fails nothing {
  claim if worlds.hide_a_secret() { result }

  worlds.agree_after(state => tickets.add(edit state, id, urgency, now))
}

pub fn write_raise(worlds: Worlds, id: Str, urgency: Urgency) -> ProofOnly<Bool> fails nothing {
  claim if worlds.hide_a_secret() { result }

  worlds.agree_after(state => tickets.raise(edit state, worlds.viewer, id, urgency))
}

pub fn write_withdraw(worlds: Worlds, id: Str, now: Moment) -> ProofOnly<Bool> fails nothing {
  claim if worlds.hide_a_secret() { result }

  worlds.agree_after(state => tickets.withdraw(edit state, worlds.viewer, id, now))
}

// This covers a claim's refusal, its ticket and its supervisor. Saving it is only tested.
pub fn write_claim(worlds: Worlds, now: Moment) -> ProofOnly<Bool> fails nothing {
  claim if worlds.hide_a_secret() { result }

  proof trainees_see_the_same_places(worlds, now)
  worlds.agree_on(state => conversations.offer_for(state, worlds.viewer, now))
}

pub fn write_finish(worlds: Worlds, id: Str, now: Moment) -> ProofOnly<Bool> fails nothing {
  claim if worlds.hide_a_secret() { result }

  worlds.agree_after(state => conversations.finish(edit state, worlds.viewer, id, now))
}

pub fn write_requeue(worlds: Worlds, id: Str, now: Moment) -> ProofOnly<Bool> fails nothing {
  claim if worlds.hide_a_secret() { result }

  worlds.agree_after(state => conversations.requeue(edit state, worlds.viewer, id, now))
}

pub fn write_rate(worlds: Worlds, id: Str, rating: Rating) -> ProofOnly<Bool> fails nothing {
  claim if worlds.hide_a_secret() { result }

  worlds.agree_after(state => conversations.rate(edit state, worlds.viewer, id, rating))
}

pub fn write_call(worlds: Worlds, id: Str, now: Moment) -> ProofOnly<Bool> fails nothing {
  claim if worlds.hide_a_secret() { result }

  worlds.agree_after(state => help.call(edit state, worlds.viewer, id, now))
}

pub fn write_end_call(worlds: Worlds, id: Str, now: Moment) -> ProofOnly<Bool> fails nothing {
  claim if worlds.hide_a_secret() { result }

  _ = worlds.one.trainees_backed_by(worlds.viewer)  // The lemma only speaks of a count that's made.
  proof indexes_miss_nobody(worlds.one, id, worlds.viewer)
  prove if worlds.hide_a_secret() { backer(worlds.one.tickets.row(id)) != worlds.viewer }
  worlds.agree_after(state => help.end(edit state, worlds.viewer, id, now))
}

pub fn write_keep(worlds: Worlds, id: Str) -> ProofOnly<Bool> fails nothing {
  claim if worlds.hide_a_secret() { result }

  worlds.agree_after(state => keeping.begin(edit state, worlds.viewer, id))
}

pub fn write_take_back(worlds: Worlds, id: Str, now: Moment) -> ProofOnly<Bool> fails nothing {
  claim if worlds.hide_a_secret() { result }

  worlds.agree_after(state => keeping.take_back(edit state, worlds.viewer, id, now))
}

pub fn write_plan(worlds: Worlds, ends: Moment, now: Moment) -> ProofOnly<Bool> fails nothing {
  claim if worlds.hide_a_secret() { result }

  worlds.agree_after(state => shifts.plan(edit state, worlds.viewer, ends, now))
}

pub fn write_leave(worlds: Worlds, now: Moment) -> ProofOnly<Bool> fails nothing {
  claim if worlds.hide_a_secret() { result }

  worlds.agree_after(state => shifts.leave(edit state, worlds.viewer, now))
}

pub fn write_log_out(worlds: Worlds, now: Moment) -> ProofOnly<Bool> fails nothing {
  claim if worlds.hide_a_secret() { result }

  // The proof is in two parts: up to the shift's review, and then that review.
  var midway = copy worlds
  ended = Shift { ends: now, next_review: now, is_cut_short: true }

  // allow(lost-edit): the copy is only for the proof.
  keeping.end(edit midway.one, worlds.viewer, now)
  keeping.end(edit midway.other, worlds.viewer, now)
  midway.one.shifts.put(worlds.viewer, ended)
  midway.other.shifts.put(worlds.viewer, ended)
  prove if worlds.hide_a_secret() { midway.hide_a_secret() }
  _ = write_review(midway, now)

  worlds.agree_after(state => shifts.cut_short(edit state, worlds.viewer, now))
}

// No route does just this, but logging out ends with it.
fn write_review(worlds: Worlds, now: Moment) -> ProofOnly<Bool> fails nothing {
  claim if worlds.hide_a_secret() { result }

  worlds.agree_after(state => shifts.review(edit state, worlds.viewer, now))
}
