// Plays random days at the helpline, a minute at a time, beside a plain model of what README.md
// says. The model leaves the choice of supervisor to the code, and checks that it's allowed.
import random
import ./access
import ./alerts
import ./conversations { Rating }
import ./debriefings
import ./demand
import ./help
import ./keeping
import ./paging { Paging }
import ./people
import ./shifts
import ./state { Person, Role, State, TraineeLimit, Urgency }
import ./tickets
import ./roster

// All times in the model are in minutes.
type Worker {
  id: Text,
  role: Role,
  limit: Int = 0,
  is_disabled: Bool = false,
  is_on_roster: Bool = false,  // A shift may outlast its planned end.
  shift_ends: Int = 0,
  has_logged_out: Bool = false,
  ticket: Text? = none,
  is_keeping: Bool = false,
  unrated: Text? = none,
  rest_owed: Int = 0,  // as of the end of their last conversation
  rested: Int = 0,
  least_break: Int = 0,
  is_owed_debriefing: Bool = false,
  debriefs: Text? = none,  // whose debriefing they've taken
  helps: Text? = none,     // the ticket whose call for help they've answered
}

fn Worker.rest_left(self) -> Int { max(@rest_owed - @rested, 0) }

fn Worker.is_free(self) -> Bool {
  is_rested = @unrated is none and @rested >= @least_break and @rest_left() <= 100
  is_rested and @ticket is none and @debriefs is none and @helps is none
}

fn Worker.end_shift(edit self) {
  (@is_on_roster, @shift_ends, @debriefs, @helps) = (false, 0, none, none)
}

fn Worker.end_conversation(edit self) {
  @rest_owed = @rest_left()
  (@rested, @least_break) = (0, 0)
  @unrated = @ticket.take()
  @is_keeping = false
}

type Call { id: Text, urgency: Urgency, waiting_since: Int?, help_called_at: Int? = none }

type Day {
  state: State = State {},
  minute: Int = 0,
  workers: List<Worker> = [],
  calls: List<Call> = [],  // those that are open
  ids: List<Text> = [],    // of every call so far
}

fn Day.new() -> Day {
  var day = Day {}
  roles: List<Role> = [
    :volunteer,
    :volunteer,
    :trainee,
    :trainee,
    :trainee,
    :supervisor,
    :supervisor,
  ]
  for i, role in roles {
    (id, limit) = ("{role}-{i}", 1 + i % 2)
    day.workers.push(Worker { id, role, limit })
    day.state.people.put(id, Person { name: id, role, trainee_limit: limit })
  }

  day.state.people.put("intake", Person { name: "ivy", role: :intake })
  day
}

fn Day.now(self) -> Moment { Moment.epoch() + 1m * @minute }

// Makes a change as the store does, which keeps nothing of one that's refused.
fn Day.attempt<E>(edit self, change: fn(edit State) fails E) -> Bool {
  var after = copy @state
  change(edit after) catch _ { return false }
  @state = after
  true
}

// ## What the model expects

fn Day.backer_of(self, worker: Worker) -> Worker? {
  id = try @state.tickets.get(try worker.ticket)?.conversation()?.supervisor
  @workers.first_where(it => it.id == id)
}

fn Day.backed_by(self, supervisor: Worker) -> Int {
  @workers.count(it => @backer_of(it)?.id == supervisor.id)
}

fn Day.can_help(self, worker: Worker) -> Bool {
  worker.is_free() and not @workers.any(it => it.debriefs == worker.id)
}

fn Day.is_ending(self, worker: Worker) -> Bool { worker.shift_ends - @minute <= 15 }

// How many more trainees the supervisors could back, apart from this person.
fn Day.room_without(self, absent: Worker) -> Int {
  @workers.sum(it => {
    can_back = it.role is :supervisor and @can_help(it) and not @is_ending(it)
    if can_back and it.id != absent.id { it.limit - @backed_by(it) } else { 0 }
  })
}

fn Day.can_spare(self, worker: Worker) -> Bool { @backed_by(worker) <= @room_without(worker) }

fn Day.is_kept(self, call: Call) -> Bool {
  @workers.any(it => it.ticket == call.id and it.is_keeping)
}

fn Day.is_queued(self, call: Call) -> Bool {
  holder = @workers.first_where(it => it.ticket == call.id) else return true
  if holder.is_keeping { return false }

  @is_ending(holder) or (@backer_of(holder) is some(backer) and @is_ending(backer))
}

fn Day.minutes_queued(self, call: Call) -> Int {
  if call.waiting_since is some(since) { return @minute - since }

  holder = @workers.first_where(it => it.ticket == call.id) else panic("it's in a conversation")
  first_end = min(holder.shift_ends, @backer_of(holder)?.shift_ends else holder.shift_ends)
  @minute - (first_end - 15)
}

fn Day.outlasts_a_shift(self, call: Call) -> Bool {
  holder = @workers.first_where(it => it.ticket == call.id) else return false
  holder.shift_ends <= @minute
    or (@backer_of(holder) is some(backer) and backer.shift_ends <= @minute)
}

fn Day.calls_in_order(self) -> List<Call> {
  [Urgency.urgent, :elevated, :routine].flat_map(urgency => {
    @calls.filter(call => call.urgency == urgency)
  })
}

fn Day.queue(self) -> List<Call> { @calls_in_order().filter(call => @is_queued(call)) }

fn Day.needs_help(self, id: Str) -> Bool {
  @calls.any(call => call.id == id and call.help_called_at is not none)
}

fn Day.helper_of(self, id: Str) -> Worker? { @workers.first_where(it => it.helps == id) }

fn Day.unanswered(self) -> List<Text> {
  calling = @calls.filter(call => @needs_help(call.id) and @helper_of(call.id) is none)
  calling.sorted_by(call => call.help_called_at else 0).map(call => call.id)
}

fn Day.ticket_for(self, worker: Worker) -> Text? {
  if not worker.is_free() or worker.is_owed_debriefing or @is_ending(worker) { return none }

  queue = @queue()
  next = try queue.first()

  // A supervisor who takes over from a trainee frees that trainee's place.
  var taken_over = copy self
  for edit other in taken_over.workers {
    if other.ticket == next.id { other.ticket = none }
  }

  is_allowed = match worker.role {
    :trainee => @room_without(worker) > 0
    :supervisor => next.urgency is :urgent and taken_over.can_spare(worker)
    else => true
  }

  if is_allowed { next.id } else { none }
}

// ## Steps

fn Day.add_call(edit self, urgency: Urgency) {
  id = @ids.size.zero_pad(4)
  tickets.add(edit @state, id, urgency, @now())
  @calls.push(Call { id, urgency, waiting_since: @minute })
  @ids.push(id)
}

// Returns the id of a call that may be waiting, in a conversation or closed.
fn Day.recent_call(self, age: Int) -> Text { @ids.get(@ids.size - 1 - age) else "unknown" }

// It's raised by intake, unless a worker is given.
fn Day.raise(edit self, id: Str, urgency: Urgency, who: Int? = none) {
  user_id = who.map(i => copy @workers[i].id) else "intake"
  may_raise = who is not some(by) or @workers[by].role is :supervisor or @workers[by].ticket == id
  at = @calls.find_where(call => call.id == id)
  is_allowed = may_raise and at is some(i) and match @calls[i].urgency {
    :routine => true
    :elevated => urgency is not :routine
    :urgent => urgency is :urgent
  }

  expect @attempt(state => tickets.raise(edit state, user_id, id, urgency)) == is_allowed
  if is_allowed and at is some(i) { @calls[i].urgency = urgency }
}

fn Day.withdraw(edit self, id: Str, supervisor: Int?) {
  (user_id, now) = (supervisor.map(who => copy @workers[who].id) else "intake", @now())
  is_allowed = @calls.any(call => {
    call.id == id
      and call.waiting_since is not none
      and (call.urgency is not :urgent or supervisor is not none)
  })

  expect @attempt(state => tickets.withdraw(edit state, user_id, id, now)) == is_allowed
  if is_allowed { @calls.retain(call => call.id != id) }
}

fn Day.claim_as(edit self, who: Int) {
  (id, expected, now) = (copy @workers[who].id, @ticket_for(@workers[who]), @now())
  was_given = @attempt(state => {
    given = conversations.claim_next(edit state, id, now)
    expect given == expected
  })

  expect was_given == (expected is not none)
  if not was_given { return }

  for edit worker in @workers {
    if worker.ticket == expected { worker.end_conversation() }
  }

  for edit call in @calls {
    if call.id == expected { call.waiting_since = none }
  }

  @workers[who].ticket = expected
}

fn Day.end_as(edit self, who: Int, is_finished: Bool) {
  (id, ticket) = (copy @workers[who].id, copy @workers[who].ticket else return)
  needed_help = @needs_help(ticket)
  @workers[who].end_conversation()
  @forget_help(ticket)
  if is_finished {
    conversations.finish(edit @state, id, ticket, @now())
    @calls.retain(call => call.id != ticket)
  } else {
    conversations.requeue(edit @state, id, ticket, @now())
    for edit call in @calls {
      if call.id == ticket { call.waiting_since = @minute }
      if call.id == ticket and needed_help { call.urgency = :urgent }
    }
  }
}

fn Day.keep_as(edit self, who: Int, id: Str, is_kept: Bool) {
  (worker, now) = (copy @workers[who], @now())
  is_allowed = worker.role is not :trainee and worker.ticket == id
  expect is_allowed == @attempt(state => {
    access.permit(state, worker.id, :keep)
    if is_kept {
      keeping.begin(edit state, worker.id, id)
    } else {
      keeping.take_back(edit state, worker.id, id, now)
    }
  })

  if is_allowed { @workers[who].is_keeping = is_kept }
}

fn Day.rate_as(edit self, who: Int, rating: Rating) {
  edit worker = @workers[who]
  ticket = worker.unrated.take() else return
  conversations.rate(edit @state, worker.id, ticket, rating)
  worker.rest_owed += 2 * [5, 10, 20, 35, 50][rating.heaviness - 1]
  worker.least_break = [2, 2, 5, 10, 15][rating.heaviness - 1]
  worker.is_owed_debriefing =
    rating.wants_debriefing or rating.heaviness == 5 or (worker.rest_owed + 1) / 2 >= 70
}

fn Day.take_debriefing(edit self, supervisor: Int, who: Int) {
  (giver, worker, now) = (copy @workers[supervisor], copy @workers[who], @now())
  is_open = worker.is_owed_debriefing and not @workers.any(it => it.debriefs == worker.id)
  is_allowed = is_open
    and supervisor != who
    and @can_help(giver)
    and @minute < giver.shift_ends
    and worker.helps is none
  expect @attempt(state => debriefings.take_job(edit state, giver.id, worker.id, now)) == is_allowed
  if not is_allowed { return }

  @workers[supervisor].debriefs = worker.id
  for busy in [giver, worker] { expect @backed_by(busy) == 0 or @room_without(busy) == 0 }
}

fn Day.finish_debriefing(edit self, supervisor: Int, who: Int) {
  (giver, id) = (copy @workers[supervisor], copy @workers[who].id)
  is_allowed = giver.debriefs == id
  expect @attempt(state => debriefings.finish(edit state, giver.id, id)) == is_allowed
  if not is_allowed { return }

  @workers[supervisor].debriefs = none
  @workers[who].is_owed_debriefing = false
}

fn Day.release_debriefing(edit self, who: Int) {
  worker = copy @workers[who]
  expect @attempt(state => debriefings.release(edit state, worker.id)) == worker.is_owed_debriefing
  for edit other in @workers {
    if other.debriefs == worker.id { other.debriefs = none }
  }
}

fn Day.forget_helper(edit self, id: Str) {
  for edit worker in @workers {
    if worker.helps == id { worker.helps = none }
  }
}

fn Day.forget_help(edit self, id: Str) {
  @forget_helper(id)
  for edit call in @calls {
    if call.id == id { call.help_called_at = none }
  }
}

fn Day.call_for_help(edit self, who: Int, id: Str) {
  (worker, now) = (copy @workers[who], @now())
  is_allowed = worker.ticket == id
  expect @attempt(state => help.call(edit state, worker.id, id, now)) == is_allowed
  for edit call in @calls {
    if is_allowed and call.id == id { call.help_called_at = call.help_called_at else @minute }
  }
}

fn Day.end_help(edit self, who: Int, id: Str) {
  (worker, now) = (copy @workers[who], @now())
  is_allowed = @needs_help(id) and (worker.ticket == id or worker.helps == id)
  expect @attempt(state => help.end(edit state, worker.id, id, now)) == is_allowed
  if is_allowed { @forget_help(id) }
}

fn Day.answer_help(edit self, supervisor: Int, id: Str) {
  (helper, now, before) = (copy @workers[supervisor], @now(), copy self)
  is_allowed = @unanswered().has(id) and @can_help(helper) and @minute < helper.shift_ends
  expect @attempt(state => help.answer(edit state, helper.id, id, now)) == is_allowed
  if not is_allowed { return }

  @workers[supervisor].helps = id
  for worker in @workers {
    backer = before.backer_of(worker)?.id
    if worker.ticket == id or backer != helper.id {
      expect @backer_of(worker)?.id == backer
    } else {
      expect @backer_of(worker)?.id != helper.id or @room_without(helper) == 0
    }
  }
}

fn Day.release_help(edit self, id: Str) {
  is_allowed = @needs_help(id)
  expect @attempt(state => help.release(edit state, id)) == is_allowed
  @forget_helper(id)
}

fn Day.take_over(edit self, supervisor: Int, id: Str) {
  (helper, now) = (copy @workers[supervisor], @now())
  var after = copy self
  after.forget_help(id)
  for edit worker in after.workers {
    if worker.ticket == id { worker.end_conversation() }
  }

  is_allowed = helper.helps == id
    and not helper.is_owed_debriefing
    and not @is_ending(helper)
    and after.can_spare(helper)
  expect @attempt(state => help.take_over(edit state, helper.id, id, now)) == is_allowed
  if not is_allowed { return }

  (@workers, @calls) = (after.workers, after.calls)
  @workers[supervisor].ticket = id
}

fn Day.plan_as(edit self, who: Int, minutes: Int) {
  if @workers[who].is_disabled { return }  // They can't sign in.

  shifts.plan(edit @state, @workers[who].id, @now() + 1m * minutes, @now())
  @workers[who].shift_ends = @minute + minutes
  (@workers[who].is_on_roster, @workers[who].has_logged_out) = (true, false)
}

fn Day.leave_as(edit self, who: Int) {
  (worker, now) = (copy @workers[who], @now())
  may_leave = worker.ticket is none and @can_spare(worker)
  expect @attempt(state => shifts.leave(edit state, worker.id, now)) == may_leave
  if may_leave { @workers[who].end_shift() }
}

// They log out, or are invited again.
fn Day.lose(edit self, who: Int) {
  shifts.cut_short(edit @state, @workers[who].id, @now())
  @workers[who].has_logged_out = true
  if not @workers[who].is_on_roster { return }

  (@workers[who].shift_ends, @workers[who].debriefs, @workers[who].helps) = (@minute, none, none)
  @workers[who].is_keeping = false
  worker = copy @workers[who]
  if @backed_by(worker) > 0 {
    expect @room_without(worker) == 0
  } else if worker.ticket is none {
    @workers[who].end_shift()
  }
}

fn Day.set_disabled(edit self, who: Int, is_disabled: Bool) {
  (worker, now) = (copy @workers[who], @now())
  is_allowed = not is_disabled or (worker.ticket is none and @can_spare(worker))
  expect @attempt(state => people.set_disabled(edit state, worker.id, is_disabled, now))
    == is_allowed
  if not is_allowed { return }

  @workers[who].is_disabled = is_disabled
  if is_disabled { @workers[who].end_shift() }
}

fn Day.set_limit(edit self, who: Int, limit: TraineeLimit) {
  worker = copy @workers[who]
  is_allowed = @backed_by(worker) <= limit
  expect @attempt(state => people.set_trainee_limit(edit state, worker.id, limit)) == is_allowed
  if is_allowed { @workers[who].limit = limit }
}

fn Day.set_role(edit self, who: Int, role: Role) {
  worker = copy @workers[who]
  is_allowed = role == worker.role or not worker.is_on_roster
  expect @attempt(state => people.set_role(edit state, worker.id, role)) == is_allowed
  if is_allowed { @workers[who].role = role }
}

fn Day.pass_a_minute(edit self) {
  @minute += 1
  for edit worker in @workers {
    if worker.ticket is none { worker.rested += 1 }
    if @minute >= worker.shift_ends { worker.helps = none }
  }

  minute = @minute
  @calls.retain(call => match (call.urgency, call.waiting_since) {
    (:routine, some(since)) => minute - since < 60
    (:elevated, some(since)) => minute - since < 120
    else => true
  })

  // These are the server's two jobs.
  now = @now()
  for id in @state.tickets.all_by(it => it.deadline.index).through(now).keys() {
    tickets.pass_deadline(edit @state, id, now)
  }

  for id in @state.shifts.all_by(it => it.review.index).through(now).keys() {
    shifts.review(edit @state, id, now)
  }

  // A shift that ends now may release a debriefing. The room that makes can wait for the next
  // minute's review, so this comes first.
  for worker in @workers {
    if @backed_by(worker) > 0 and @is_ending(worker) { expect @room_without(worker) == 0 }
  }

  for who in 0..@workers.size {
    worker = copy @workers[who]
    if minute >= worker.shift_ends and worker.ticket is none and @backed_by(worker) == 0 {
      @workers[who].end_shift()
    }
  }
}

// ## Comparing

fn Day.check(self) {
  expect @state.tickets.all_by(it => it.queue).keys() == @queue().map(call => call.id)
  for worker in @workers {
    status = roster.status_of(@state, worker.id, @now())
    expect status.strain == (worker.rest_left() + 1) / 2
    expect status.helping_with?.id == worker.helps and status.ticket?.id == worker.ticket
    expect (status.availability is :helping) == (worker.helps is not none)
    expect @state.shifts.has(worker.id) == worker.is_on_roster
    expect @state.debriefings.has(worker.id) == worker.is_owed_debriefing
    expect @state.debriefings.get(worker.id)?.taken_by
      == @workers.first_where(it => it.debriefs == worker.id)?.id
    expect @backed_by(worker) <= worker.limit
    expect (@backer_of(worker) is not none)
      == (worker.role is :trainee and worker.ticket is not none)
  }

  for call in @calls {
    shown = tickets.view_by_id(@state, call.id, @now())
    expect shown.urgency == call.urgency and shown.help?.helper == @helper_of(call.id)?.id
    expect shown.help?.called_at == call.help_called_at.map(minute => Moment.epoch() + 1m * minute)
    expect shown.is_kept == if @is_kept(call) { true } else { none }
  }

  @check_alerts()
  @check_supervisor_count()
  @check_with_clock_set_back()
}

fn Day.check_supervisor_count(self) {
  on_shift = @workers.filter(it => it.is_on_roster and @minute < it.shift_ends)
  expect demand.measure(@state, @now()).supervisors_on_shift
    == on_shift.count(it => it.role is :supervisor and not it.has_logged_out)
}

// Whoever has logged out is still off shift, and their conversations are still alerts.
fn Day.check_with_clock_set_back(self) {
  var earlier = copy self
  earlier.minute -= 60
  earlier.check_supervisor_count()
  for gone in @workers.filter(it => it.has_logged_out) {
    when_idle = if gone.is_owed_debriefing { "debriefing_owed" } else { "off_shift" }
    expect roster.status_of(@state, gone.id, earlier.now()).availability.name
      == if gone.ticket is none { when_idle } else { "in_conversation" }
    for worker in @workers {
      ticket = worker.ticket else continue
      if worker.id == gone.id or @backer_of(worker)?.id == gone.id {
        expect earlier.all_alerts().has(ticket)
      }
    }
  }
}

// Of the trainees that a supervisor had, those who passed on come before those who stayed.
fn Day.check_passing_since(self, before: Day) {
  for who, supervisor in before.workers {
    if supervisor.role is not :supervisor { continue }

    var has_one_stayed = false
    for call in @calls_in_order() {
      trainee = before.workers.first_where(it => it.ticket == call.id) else continue
      goes_on = @workers.any(it => it.id == trainee.id and it.ticket == call.id)
      is_answered = @workers[who].helps == call.id and supervisor.helps is none
      if before.backer_of(trainee)?.id != supervisor.id or not goes_on or is_answered { continue }

      stays = @backer_of(trainee)?.id == supervisor.id
      expect stays or not has_one_stayed
      has_one_stayed = stays
    }
  }
}

// Reads them in small pages, so that there are often several.
fn Day.all_alerts(self) -> List<Text> {
  var ids = List<Text>(), from = ""
  loop {
    page = alerts.page(@state, @now(), Paging { from, limit: 2 })
    ids.append(page.items.map(view => view.id))
    from = page.next else return ids
  }
}

// Has every volunteer and trainee try to claim, to see which urgent tickets nobody can take.
fn Day.check_alerts(self) {
  var rush = copy self
  for who, worker in @workers {
    if worker.role is not :supervisor { rush.claim_as(who) }
  }

  shown = @all_alerts()
  expect alerts.count(@state, @now()) == shown.size

  (queue, unanswered) = (@queue(), @unanswered())

  // A kept conversation that outlasts its shift comes after the urgent tickets in the queue.
  late = @calls.filter(call => @outlasts_a_shift(call))
  possible = queue.filter(call => call.urgency is :urgent)
    + late.filter(call => call.urgency is :urgent and @is_kept(call))
    + [Urgency.elevated, :routine].flat_map(urgency => late.filter(call => call.urgency == urgency))
  others = possible.filter(call => not unanswered.has(call.id))
  expect shown == unanswered + others.map(call => call.id).filter(id => shown.has(id))
  for call in others {
    is_left = rush.queue().any(it => it.id == call.id)
    if @outlasts_a_shift(call)
        or (call.urgency is :urgent and (is_left or @minutes_queued(call) >= 2)) {
      expect shown.has(call.id)
    } else if call.urgency is not :urgent or queue.all(it => it.waiting_since is not none) {
      // A handover can free a place with a supervisor, which the alerts don't count on.
      expect not shown.has(call.id)
    }
  }
}

// ## Random days

fn Day.positions(self, is_wanted: fn(Worker) -> Bool) -> List<Int> {
  List.filled_by(@workers.size, who => who).filter(who => is_wanted(@workers[who]))
}

// Mostly it's the one that they're talking on.
fn Day.likely_ticket(self, who: Int, edit rng: random.Rng) -> Text {
  other = @recent_call(rng.below(8))
  if rng.below(4) > 0 { @workers[who].ticket else other } else { other }
}

fn Day.act_as_supervisor(edit self, edit rng: random.Rng) {
  supervisors = @positions(it => it.role is :supervisor and not it.is_disabled)
  supervisor = rng.choice(supervisors) else return

  // Mostly it's about the debriefing that they've taken, or else one that's owed.
  taken = @workers[supervisor].debriefs
  likely = @positions(it => it.is_owed_debriefing and (taken is none or taken == it.id))
  anyone = rng.below(@workers.size)
  who = if rng.below(8) > 0 { rng.choice(likely) else anyone } else { anyone }
  match rng.below(10) {
    0..=3 => @take_debriefing(supervisor, who)
    4..=7 => @finish_debriefing(supervisor, who)
    8 => @release_debriefing(who)
    else => @withdraw(@recent_call(rng.below(8)), supervisor)
  }
}

fn Day.act_as_helper(edit self, edit rng: random.Rng) {
  supervisors = @positions(it => it.role is :supervisor and not it.is_disabled)
  supervisor = rng.choice(supervisors) else return

  // Mostly it's about the call that they've answered, or else one that's open.
  open = @calls.map(call => call.id).filter(id => @needs_help(id))
  likely = @workers[supervisor].helps else rng.choice(open) else "unknown"
  id = if rng.below(5) > 0 { likely } else { @likely_ticket(rng.below(@workers.size), edit rng) }
  match rng.below(10) {
    0..=5 => @answer_help(supervisor, id)
    6..=7 => @take_over(supervisor, id)
    8 => @release_help(id)
    else => @end_help(supervisor, id)
  }
}

fn Day.act_as_coordinator(edit self, edit rng: random.Rng) {
  who = rng.below(@workers.size)
  roles: List<Role> = [:volunteer, :trainee, :trainee, :supervisor, :supervisor]
  match rng.below(3) {
    0 => @set_limit(who, rng.below(4))
    1 => @set_role(who, roles[rng.below(roles.size)])
    else => @set_disabled(who, rng.below(8) == 0)
  }
}

test "a random day agrees with the model" (seed: u16) {
  var day = Day.new(), rng = random.new(seed)
  for who in 0..day.workers.size { day.plan_as(who, 20 + rng.below(200)) }

  for _ in 0..2350 {
    (who, before) = (rng.below(day.workers.size), copy day)
    match rng.below(47) {
      0..=2 => day.add_call(Urgency.all[rng.below(3)])
      3 => day.raise(day.recent_call(rng.below(8)), Urgency.all[rng.below(3)])
      4 => day.withdraw(day.recent_call(rng.below(8)), supervisor: none)
      5..=10 => day.claim_as(who)
      11..=13 => day.end_as(who, is_finished: rng.below(5) > 0)
      14..=18 => {
        day.rate_as(who, Rating {
          heaviness: 1 + rng.below(5),
          wants_debriefing: rng.below(10) == 0,
        })
      }
      19..=23 => day.act_as_supervisor(edit rng)
      24..=25 => day.act_as_coordinator(edit rng)
      26..=28 => day.plan_as(who, 1 + rng.below(90))
      29 => day.leave_as(who)
      30 => day.lose(who)
      31 => day.raise(day.likely_ticket(who, edit rng), Urgency.all[rng.below(3)], who)
      32..=35 => day.call_for_help(who, day.likely_ticket(who, edit rng))
      36 => day.end_help(who, day.likely_ticket(who, edit rng))
      37..=41 => day.act_as_helper(edit rng)
      42..=44 => day.keep_as(who, day.likely_ticket(who, edit rng), is_kept: rng.below(4) > 0)
      else => for _ in 0..=rng.below(8) { day.pass_a_minute() }
    }

    day.check()
    day.check_passing_since(before)
  }
}

// On the days above, few people are at work at once, so a helper seldom has trainees.
test "a busy day with many calls for help agrees with the model" (seed: u16) {
  var day = Day.new(), rng = random.new(seed)
  for who in 0..day.workers.size {
    day.plan_as(who, 240)
    day.set_limit(who, 1 + rng.below(3))
  }

  for _ in 0..1300 {
    (who, before) = (rng.below(day.workers.size), copy day)
    match rng.below(26) {
      0 => day.add_call(Urgency.all[rng.below(3)])
      1..=5 => if day.workers[who].role is not :supervisor { day.claim_as(who) }
      6..=7 => if day.workers[who].role is :supervisor or rng.below(4) == 0 {
        day.end_as(who, is_finished: rng.below(3) > 0)
      }
      8..=11 => day.rate_as(who, Rating { heaviness: 1, wants_debriefing: rng.below(20) == 0 })
      12..=14 => day.call_for_help(who, day.likely_ticket(who, edit rng))
      15..=18 => day.act_as_helper(edit rng)
      19 => day.act_as_supervisor(edit rng)
      20 => day.plan_as(who, 1 + rng.below(120))
      21..=22 => day.keep_as(who, day.likely_ticket(who, edit rng), is_kept: rng.below(4) > 0)
      else => day.pass_a_minute()
    }

    day.check()
    day.check_passing_since(before)
  }
}

type Occasion = logs_out | shortens_shift | runs_out_of_time | debriefs | helps_other | helps_own

// Nor is there often room for only some of a supervisor's trainees.
test "trainees who pass on while room is short agree with the model" (urgencies: [Urgency; 3]) {
  (volunteer, first_trainee, busy, relief) = (0, 2, 5, 6)
  var day = Day.new()
  for who in 0..relief {
    day.plan_as(who, if who == busy { 16 } else { 240 })
  }

  day.set_limit(busy, 3)
  for who in 0..busy {
    day.add_call(:routine)
    day.claim_as(who)
    day.call_for_help(who, day.recent_call(0))
    if who >= first_trainee {
      day.raise(day.recent_call(0), urgencies[who - first_trainee])
    }
  }

  room = each(1, 2)
  day.plan_as(relief, 240)
  day.set_limit(relief, room)
  before = copy day
  match each(Occasion.all) {
    :logs_out => day.lose(busy)
    :shortens_shift => day.plan_as(busy, 15)
    :runs_out_of_time => day.pass_a_minute()
    :debriefs => {
      day.end_as(volunteer, is_finished: true)
      day.rate_as(volunteer, Rating { heaviness: 5 })
      day.take_debriefing(busy, volunteer)
    }
    :helps_other => day.answer_help(busy, before.ids[volunteer])
    :helps_own => day.answer_help(busy, before.ids[first_trainee])
  }

  expect day.backed_by(day.workers[relief]) == room
  day.check()
  day.check_passing_since(before)
}
