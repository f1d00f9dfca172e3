// Plays random days at the helpline, a minute at a time, beside a plain model of what README.md
// says. The model leaves the choice of supervisor to the code, and checks that it's allowed.
import random
import ./alerts
import ./conversations { Rating }
import ./debriefings
import ./paging { Paging }
import ./recovery { Heaviness }
import ./shifts
import ./state { Person, Role, State, Urgency }
import ./tickets
import ./roster

// All times in the model are in minutes.
type Worker {
  id: Text,
  role: Role,
  limit: Int = 0,
  shift_ends: Int = 0,
  ticket: Text? = none,
  unrated: Text? = none,
  rest_owed: Int = 0,  // as of the end of their last conversation
  rested: Int = 0,
  least_break: Int = 0,
  is_owed_debriefing: Bool = false,
}

fn Worker.rest_left(self) -> Int { max(@rest_owed - @rested, 0) }

fn Worker.is_free(self) -> Bool {
  @ticket is none and @unrated is none and @rested >= @least_break and @rest_left() <= 100
}

fn Worker.end_conversation(edit self) {
  @rest_owed = @rest_left()
  (@rested, @least_break) = (0, 0)
  @unrated = @ticket.take()
}

type Call { id: Text, urgency: Urgency, waiting_since: Int? }

type Day {
  state: State = State {},
  minute: Int = 0,
  workers: List<Worker> = [],
  calls: List<Call> = [],
}

fn Day.new() -> Day {
  var day = Day {}
  roles: List<Role> = [
    :volunteer,
    :volunteer,
    :trainee,
    :trainee,
    :trainee,
    :supervisor,
    :supervisor,
  ]
  for i, role in roles {
    (id, limit) = ("{role}-{i}", 1 + i % 2)
    day.workers.push(Worker { id, role, limit })
    day.state.people.put(id, Person { name: id, role, trainee_limit: limit })
  }

  day
}

fn Day.now(self) -> Moment { Moment.epoch() + 1m * @minute }

// Makes a change as the store does, which keeps nothing of one that's refused.
fn Day.attempt<E>(edit self, change: fn(edit State) fails E) -> Bool {
  var after = copy @state
  change(edit after) catch _ { return false }
  @state = after
  true
}

// ## What the model expects

fn Day.backer_of(self, worker: Worker) -> Worker? {
  id = try @state.tickets.get(try worker.ticket)?.conversation()?.supervisor
  @workers.first_where(it => it.id == id)
}

fn Day.backed_by(self, supervisor: Worker) -> Int {
  @workers.count(it => @backer_of(it)?.id == supervisor.id)
}

fn Day.is_ending(self, worker: Worker) -> Bool { worker.shift_ends - @minute <= 15 }

// How many more trainees the supervisors could back, apart from this person.
fn Day.room_without(self, absent: Worker) -> Int {
  @workers.sum(it => {
    can_back = it.role is :supervisor and it.is_free() and not @is_ending(it)
    if can_back and it.id != absent.id { it.limit - @backed_by(it) } else { 0 }
  })
}

fn Day.can_spare(self, worker: Worker) -> Bool { @backed_by(worker) <= @room_without(worker) }

fn Day.is_queued(self, call: Call) -> Bool {
  holder = @workers.first_where(it => it.ticket == call.id) else return true
  @is_ending(holder) or (@backer_of(holder) is some(backer) and @is_ending(backer))
}

fn Day.queue(self) -> List<Call> {
  [Urgency.urgent, :elevated, :routine].flat_map(urgency => {
    @calls.filter(call => call.urgency == urgency and @is_queued(call))
  })
}

fn Day.ticket_for(self, worker: Worker) -> Text? {
  if not worker.is_free() or worker.is_owed_debriefing or @is_ending(worker) { return none }

  queue = @queue()
  next = try queue.first()

  // A supervisor who takes over from a trainee frees that trainee's place.
  var taken_over = copy self
  for edit other in taken_over.workers {
    if other.ticket == next.id { other.ticket = none }
  }

  is_allowed = match worker.role {
    :trainee => @room_without(worker) > 0
    :supervisor => next.urgency is :urgent and taken_over.can_spare(worker)
    else => true
  }

  if is_allowed { next.id } else { none }
}

// ## Steps

fn Day.add_call(edit self, id: Str, urgency: Urgency) {
  tickets.add(edit @state, id, urgency, @now())
  @calls.push(Call { id, urgency, waiting_since: @minute })
}

fn Day.claim_as(edit self, who: Int) {
  (id, expected, now) = (copy @workers[who].id, @ticket_for(@workers[who]), @now())
  was_given = @attempt(state => {
    given = conversations.claim_next(edit state, id, now)
    expect given == expected
  })

  expect was_given == (expected is not none)
  if not was_given { return }

  for edit worker in @workers {
    if worker.ticket == expected { worker.end_conversation() }
  }

  for edit call in @calls {
    if call.id == expected { call.waiting_since = none }
  }

  @workers[who].ticket = expected
}

fn Day.end_as(edit self, who: Int, is_finished: Bool) {
  (id, ticket) = (copy @workers[who].id, copy @workers[who].ticket else return)
  @workers[who].end_conversation()
  if is_finished {
    conversations.finish(edit @state, id, ticket, @now())
    @calls.retain(call => call.id != ticket)
  } else {
    conversations.requeue(edit @state, id, ticket, @now())
    for edit call in @calls {
      if call.id == ticket { call.waiting_since = @minute }
    }
  }
}

fn Day.rate_as(edit self, who: Int, heaviness: Heaviness) {
  edit worker = @workers[who]
  ticket = worker.unrated.take() else return
  conversations.rate(edit @state, worker.id, ticket, Rating { heaviness })
  worker.rest_owed += 2 * [5, 10, 20, 35, 50][heaviness - 1]
  worker.least_break = [2, 2, 5, 10, 15][heaviness - 1]
  worker.is_owed_debriefing = heaviness == 5 or (worker.rest_owed + 1) / 2 >= 70
}

fn Day.debrief(edit self, supervisor: Worker, who: Int) {
  (worker, now) = (copy @workers[who], @now())
  is_done = @attempt(state => {
    debriefings.take_job(edit state, supervisor.id, worker.id, now)
    debriefings.finish(edit state, supervisor.id, worker.id)
  })

  can_give = supervisor.id != worker.id and supervisor.is_free() and @minute < supervisor.shift_ends
  expect is_done == (worker.is_owed_debriefing and can_give)
  if is_done { @workers[who].is_owed_debriefing = false }
}

fn Day.plan_as(edit self, who: Int, minutes: Int) {
  shifts.plan(edit @state, @workers[who].id, @now() + 1m * minutes, @now())
  @workers[who].shift_ends = @minute + minutes
}

fn Day.leave_as(edit self, who: Int) {
  (worker, now) = (copy @workers[who], @now())
  may_leave = worker.ticket is none and @can_spare(worker)
  expect @attempt(state => shifts.leave(edit state, worker.id, now)) == may_leave
  if may_leave { @workers[who].shift_ends = 0 }
}

fn Day.pass_a_minute(edit self) {
  @minute += 1
  for edit worker in @workers {
    if worker.ticket is none { worker.rested += 1 }
  }

  minute = @minute
  @calls.retain(call => match (call.urgency, call.waiting_since) {
    (:routine, some(since)) => minute - since < 60
    (:elevated, some(since)) => minute - since < 120
    else => true
  })

  // These are the server's two jobs.
  now = @now()
  for id in @state.tickets.all_by(it => it.deadline.index).through(now).keys() {
    tickets.pass_deadline(edit @state, id, now)
  }

  for id in @state.shifts.all_by(it => it.review.index).through(now).keys() {
    shifts.review(edit @state, id, now)
  }
}

// ## Comparing

fn Day.check(self) {
  expect @state.tickets.all_by(it => it.queue).keys() == @queue().map(call => call.id)
  for worker in @workers {
    expect roster.status_of(@state, worker.id, @now()).strain == (worker.rest_left() + 1) / 2
    expect @backed_by(worker) <= worker.limit
    expect (@backer_of(worker) is not none)
      == (worker.role is :trainee and worker.ticket is not none)
  }

  @check_alerts()
}

// Has every volunteer and trainee try to claim, to see which urgent tickets nobody can take.
fn Day.check_alerts(self) {
  var rush = copy self
  for who, worker in @workers {
    if worker.role is not :supervisor { rush.claim_as(who) }
  }

  shown = alerts.page(@state, @now(), Paging { limit: 200 }).items.map(view => view.id)
  expect alerts.count(@state, @now()) == shown.size

  queue = @queue()
  for call in queue {
    is_left = rush.queue().any(it => it.id == call.id)
    is_overdue = call.waiting_since is some(since) and @minute - since >= 2
    if call.urgency is :urgent and (is_left or is_overdue) {
      expect shown.has(call.id)
    } else if call.urgency is not :urgent or queue.all(it => it.waiting_since is not none) {
      // A handover can free a place with a supervisor, which the alerts don't count on.
      expect not shown.has(call.id)
    }
  }
}

test "a random day agrees with the model" (seed: u16) {
  var day = Day.new(), rng = random.new(seed)
  for who in 0..day.workers.size { day.plan_as(who, 20 + rng.below(200)) }

  for step in 0..1200 {
    who = rng.below(day.workers.size)
    match rng.below(24) {
      0..=1 => day.add_call(step.zero_pad(4), Urgency.all[rng.below(3)])
      2..=7 => day.claim_as(who)
      8..=10 => day.end_as(who, is_finished: rng.below(5) > 0)
      11..=15 => day.rate_as(who, 1 + rng.below(5))
      16..=18 => day.debrief(copy day.workers[5 + rng.below(2)], who)
      19..=20 => day.plan_as(who, 1 + rng.below(90))
      21 => day.leave_as(who)
      else => for _ in 0..=rng.below(8) { day.pass_a_minute() }
    }

    day.check()
  }
}
