// These tests break each rule in invariants.stet on purpose. The routes never do, so nothing else
// would notice if a rule were weakened or removed.

const noon = Moment.epoch() + 12h

fn shift_until(ends: Moment) -> Shift { Shift { ends, next_review: noon } }

// Each person's id is the name of their role, and each ticket's is the name of its urgency.
// Everyone is on shift.
fn sample_state() -> State {
  var state = State {}
  for role in Role.all {
    state.people.put(role.name, Person { name: role.name, role })
    state.shifts.put(role.name, shift_until(noon + 1h))
  }

  for urgency in Urgency.all {
    state.tickets.put(urgency.name, Ticket { urgency, added_at: noon, status: :waiting(noon) })
  }

  state
}

// Returns the name of the first rule that refuses this edit, or "" if none does.
fn broken_rule(before: State, user_id: Str, make_edit: fn(edit State)) -> Text {
  var after = copy before, tx = saved_state.fake_tx(user_id, noon)
  make_edit(edit after)
  saved_state.run_rules(before, after, edit tx)
  if tx.broken_rule is some(broken) { "{broken.text()}" } else { "" }
}

fn State.set_status(edit self, id: Str, status: TicketStatus) {
  expect @tickets.update(id, ticket => ticket.status = status)
}

test "a person is never removed" {
  expect broken_rule(sample_state(), "coordinator", state => state.people.remove("intake"))
    == "a person is never removed"
}

// The coordinator, in their fourth tenure, edits someone whom they invited in their third.
fn rule_broken_by_editing_person(make_edit: fn(edit Person)) -> Text {
  var before = sample_state()
  before.people.put("coordinator", Person { name: "cora", role: :coordinator, tenure: 3 })
  cleo = Person {
    name: "cleo",
    role: :coordinator,
    invited_by: "coordinator",
    senders_tenure: 2,
    tenure: 1,
  }

  before.people.put("cleo", cleo)
  broken_rule(before, "coordinator", state => _ = state.people.update("cleo", make_edit))
}

test "a withdrawn invitation never works again" {
  rule = "a withdrawn invitation never works again"
  expect rule_broken_by_editing_person(it => (it.is_disabled, it.tenure) = (true, 2)) == ""
  expect rule_broken_by_editing_person(it => (it.senders_tenure, it.tenure) = (3, 2)) == ""
  expect rule_broken_by_editing_person(it => match each(0..6) {
    0 => it.is_disabled = true
    1 => it.role = :intake
    2 => it.tenure = 0
    3 => it.senders_tenure = 3
    4 => (it.senders_tenure, it.tenure) = (4, 2)
    else => (it.invited_by, it.senders_tenure, it.tenure) = ("intake", 3, 2)
  }) == rule
}

test "an urgent ticket never expires" {
  (before, rule) = (sample_state(), "an urgent ticket never expires")
  expect broken_rule(before, "", state => state.set_status("routine", :closed(:expired, noon)))
    == ""
  expect broken_rule(before, "", state => state.set_status("urgent", :closed(:expired, noon)))
    == rule
  expect broken_rule(before, "", state => state.tickets.remove("urgent")) == rule
  expect broken_rule(before, "supervisor", state => {
    _ = state.tickets.update("urgent", ticket => ticket.urgency = :routine)
  }) == rule

  withdrawn = TicketStatus.closed(:withdrawn, noon)
  expect broken_rule(before, "intake", state => state.set_status("urgent", withdrawn)) == rule
  expect broken_rule(before, "supervisor", state => state.set_status("urgent", withdrawn)) == ""
}

// Starts a conversation on the routine ticket, or on another.
fn State.start_talking(
  edit self,
  counselor: Str,
  id: Str = "routine",
  take supervisor: Text? = none,
) {
  @set_status(id, :talking(Conversation { counselor, started_at: noon, supervisor }))
}

test "an urgent ticket can't be finished without a conversation" {
  (before, finished) = (sample_state(), TicketStatus.closed(:finished, noon))
  expect broken_rule(before, "volunteer", state => state.set_status("urgent", finished))
    == "an urgent ticket never expires"
}

test "nobody has two conversations at once" {
  var before = sample_state()
  expect broken_rule(before, "volunteer", state => state.start_talking("volunteer")) == ""
  before.start_talking("volunteer")
  expect broken_rule(before, "volunteer", state => state.start_talking("volunteer", "urgent"))
    == "nobody has two conversations at once"
}

fn each_unrested() -> Recovery {
  each(
    Recovery { unrated_ticket: "earlier" },
    Recovery { resting_since: noon - 1m, least_break: 2m },
    Recovery { resting_since: noon, rest_needed: 101m },
  )
}

test "a conversation starts only after a rating and a break" {
  var before = sample_state()
  before.recoveries.put("volunteer", each_unrested())
  expect broken_rule(before, "volunteer", state => state.start_talking("volunteer"))
    == "a conversation starts only after a rating and a break"
}

type Absence =
  | no_shift
  | shift_over
  | logged_out
  | last_15_minutes
  | giving_debriefing
  | being_debriefed

fn State.make_absent(edit self, id: Str, absence: Absence) {
  match absence {
    :no_shift => @shifts.remove(id)
    :shift_over => @shifts.put(id, shift_until(noon))
    :logged_out => @shifts.put(id, Shift { ..shift_until(noon + 1h), is_cut_short: true })
    :last_15_minutes => @shifts.put(id, shift_until(noon + 15m))
    :giving_debriefing => @debriefings.put("intake", Debriefing { owed_since: noon, taken_by: id })
    :being_debriefed => @debriefings.put(id, Debriefing { owed_since: noon, taken_by: "another" })
  }
}

test "a conversation starts only for someone on duty" {
  var before = sample_state()
  before.shifts.put("supervisor", shift_until(noon + 15m + 1ms))
  expect broken_rule(before, "supervisor", state => state.start_talking("supervisor")) == ""
  before.make_absent("supervisor", each(Absence.all))
  expect broken_rule(before, "supervisor", state => state.start_talking("supervisor"))
    == "a conversation starts only for someone on duty"
}

test "someone who has logged out stays off shift until they set one" {
  var before = sample_state()
  before.make_absent("volunteer", each(Absence.no_shift, :logged_out))
  shift = shift_until(noon + 1h)
  expect broken_rule(before, "volunteer", state => state.shifts.put("volunteer", shift)) == ""
  expect broken_rule(before, each("", "coordinator"), state => state.shifts.put("volunteer", shift))
    == "someone who has logged out stays off shift until they set one"
}

test "a logout that an older build saved holds when the clock is set back" {
  logged_out = ShiftV1 { ends: noon, next_review: noon + 1m }
  expect Shift.upgrade(logged_out).stage(noon - 1h) is :over

  under_way = ShiftV1 { ends: noon, next_review: noon + each(-15m, 1m - 1ms) }
  expect Shift.upgrade(under_way) == Shift { ends: noon, next_review: under_way.next_review }
}

test "a rating or a break is never skipped" {
  var before = sample_state()
  rule = "a rating or a break is never skipped"
  before.start_talking("volunteer")
  expect broken_rule(before, "volunteer", state => state.set_status("routine", :waiting(noon)))
    == rule

  before.recoveries.put("trainee", Recovery { resting_since: noon, least_break: 2m })
  expect broken_rule(before, "trainee", state => state.recoveries.remove("trainee")) == rule
  expect broken_rule(before, "trainee", state => state.recoveries.put("trainee", Recovery {}))
    == rule
}

// The volunteer has been talking for an hour, and had 30 minutes of rest left at its start.
fn state_with_strain() -> State {
  var state = sample_state()
  state.recoveries.put("volunteer", Recovery { resting_since: noon - 70m, rest_needed: 40m })
  conversation = Conversation { counselor: "volunteer", started_at: noon - 1h }
  state.set_status("routine", :talking(conversation))
  state
}

const after_talking = Recovery { resting_since: noon, rest_needed: 30m, unrated_ticket: "routine" }

fn rule_broken_by_ending(recovery: Recovery) -> Text {
  broken_rule(state_with_strain(), "volunteer", state => {
    state.set_status("routine", :closed(:finished, noon))
    state.recoveries.put("volunteer", recovery)
  })
}

test "time in a conversation takes no strain away" {
  rule = "time in a conversation takes no strain away"
  expect rule_broken_by_ending(after_talking) == ""
  expect rule_broken_by_ending(Recovery { ..after_talking, rest_needed: 0s }) == rule
  expect rule_broken_by_ending(Recovery { ..after_talking, rest_needed: 30m - 1ms }) == rule
  expect rule_broken_by_ending(Recovery { ..after_talking, resting_since: noon - 1h }) == rule

  // Nor can the rest begin early, or the conversation begin late.
  before = state_with_strain()
  expect broken_rule(before, "volunteer", state => state.recoveries.put("volunteer", after_talking))
    == rule
  expect broken_rule(before, "volunteer", state => state.start_talking("volunteer")) == rule
  expect broken_rule(sample_state(), "volunteer", state => {
    conversation = Conversation { counselor: "volunteer", started_at: noon + 1h }
    state.set_status("routine", :talking(conversation))
  }) == rule
}

const rating_rule = "a rating is saved with its strain, its break and its debriefing"

// Saves a rating for a volunteer whose conversation left them needing `rest_before`.
fn rule_broken_by_rating(
  rest_before: Duration,
  rest_needed: Duration,
  least_break: Duration,
  is_owed: Bool = false,
  resting_since: Moment = noon,
) -> Text {
  var before = sample_state()
  before.recoveries.put("volunteer", Recovery { ..after_talking, rest_needed: rest_before })
  broken_rule(before, "volunteer", state => {
    state.recoveries.put("volunteer", Recovery { resting_since, rest_needed, least_break })
    if is_owed {
      state.debriefings.put("volunteer", Debriefing { owed_since: noon })
    }
  })
}

test "a rating adds strain and sets a break" {
  expect rule_broken_by_rating(30m, 70m, 5m) == ""
  expect rule_broken_by_rating(30m, each(0s, 30m, 69m), 5m) == rating_rule
  expect rule_broken_by_rating(30m, 70m, each(0s, 2m)) == rating_rule
  expect rule_broken_by_rating(30m, 70m, 5m, resting_since: noon - 1h) == rating_rule
}

test "a rating of 5, or one that leaves a strain of 70, is saved with a debriefing" {
  expect rule_broken_by_rating(0s, 100m, 15m) == rating_rule
  expect rule_broken_by_rating(0s, 100m, 15m, is_owed: true) == ""
  expect rule_broken_by_rating(68m, 138m, 10m) == ""
  expect rule_broken_by_rating(68m + 1ms, 138m + 1ms, 10m) == rating_rule
  expect rule_broken_by_rating(68m + 1ms, 138m + 1ms, 10m, is_owed: true) == ""
}

test "a debriefing comes before any new conversation" {
  var before = sample_state()
  rule = "a debriefing comes before any new conversation"
  for id in ["volunteer", "supervisor"] {
    before.debriefings.put(id, Debriefing { owed_since: noon })
  }

  expect broken_rule(before, "volunteer", state => state.start_talking("volunteer")) == rule
  expect broken_rule(before, "supervisor", state => state.debriefings.remove("volunteer")) == rule

  // Having taken the job isn't enough for a coordinator, or for the person who's owed it.
  (id, taker) = each(("volunteer", "coordinator"), ("supervisor", "supervisor"))
  before.assign(id, taker)
  expect broken_rule(before, taker, state => state.debriefings.remove(id)) == rule
}

fn State.assign(edit self, id: Str, taker: Str) {
  @debriefings.put(id, Debriefing { owed_since: noon, taken_by: taker })
}

test "only the supervisor who took a debriefing can clear it" {
  var before = sample_state()
  before.people.put("other", Person { name: "sue", role: :supervisor })
  before.assign("volunteer", "supervisor")
  expect broken_rule(before, "supervisor", state => state.debriefings.remove("volunteer")) == ""
  expect broken_rule(before, "other", state => state.debriefings.remove("volunteer"))
    == "a debriefing comes before any new conversation"
}

const taking_rule = "a debriefing is only taken by a supervisor who is free to give it"

test "a supervisor takes only another's debriefing, for themselves, that nobody else has" {
  var before = sample_state()
  expect broken_rule(before, "supervisor", state => state.assign("volunteer", "supervisor")) == ""
  (user_id, id, taker) = each(
    ("coordinator", "volunteer", "supervisor"),
    ("coordinator", "volunteer", "coordinator"),
    ("supervisor", "supervisor", "supervisor"),
    ("supervisor", "trainee", "supervisor"),
  )
  before.assign("trainee", "other")
  expect broken_rule(before, user_id, state => state.assign(id, taker)) == taking_rule
}

test "a supervisor takes a debriefing only while free, but may in their last 15 minutes" {
  var before = sample_state(), expected = taking_rule
  match each(0..3) {
    0 => before.start_talking("supervisor")
    1 => before.recoveries.put("supervisor", each_unrested())
    else => {
      absence = each(Absence.all)
      before.make_absent("supervisor", absence)
      if absence is :last_15_minutes { expected = "" }
    }
  }

  expect broken_rule(before, "supervisor", state => state.assign("volunteer", "supervisor"))
    == expected
}

// The supervisor is on shift, has a limit of one, and backs the trainee.
fn state_with_backing() -> State {
  var state = sample_state()
  state.people.put("supervisor", Person { name: "sam", role: :supervisor, trainee_limit: 1 })
  state.people.put("second", Person { name: "tom", role: :trainee })
  state.shifts.put("second", shift_until(noon + 1h))
  state.start_talking("trainee", "elevated", "supervisor")
  state
}

test "a trainee in a conversation has a supervisor" {
  (before, rule) = (state_with_backing(), "a trainee in a conversation has a supervisor")
  expect broken_rule(before, "second", state => state.start_talking("second")) == rule
  expect broken_rule(before, "second", state => state.start_talking("second", supervisor: "intake"))
    == rule
}

test "a trainee is only given a supervisor who is rested and on duty" {
  var before = state_with_backing()
  before.people.put("other", Person { name: "sue", role: :supervisor })
  before.shifts.put("other", shift_until(noon + 1h))

  // A new conversation, or one that's passed on.
  (trainee, id) = each(("second", "routine"), ("trainee", "elevated"))
  expect broken_rule(before, trainee, state => state.start_talking(trainee, id, "other")) == ""
  if each(true, false) {
    before.recoveries.put("other", each_unrested())
  } else {
    absence =
      each(Absence.shift_over, :logged_out, :last_15_minutes, :giving_debriefing, :being_debriefed)
    before.make_absent("other", absence)
  }

  expect broken_rule(before, trainee, state => state.start_talking(trainee, id, "other"))
    == "a trainee is only given a supervisor who is rested and on duty"
}

test "taking a debriefing passes trainees to any supervisor who has room" {
  var before = state_with_backing()
  for id in ["other", "idle"] {
    before.people.put(id, Person { name: id, role: :supervisor })
    before.shifts.put(id, shift_until(noon + 1h))
  }

  // The trainee's supervisor gives it, or gets it.
  (id, taker) = each(("other", "supervisor"), ("supervisor", "other"))
  expect broken_rule(before, taker, state => state.assign(id, taker))
    == "taking a debriefing passes trainees to any supervisor who has room"
  expect broken_rule(before, taker, state => {
    state.assign(id, taker)
    state.start_talking("trainee", "elevated", "idle")
  }) == ""

  match each(0..4) {
    0 => before.make_absent("idle", each(Absence.all))
    1 => before.recoveries.put("idle", each_unrested())
    2 => before.start_talking("idle")
    else => _ = before.people.update("idle", person => person.trainee_limit = 0)
  }

  expect broken_rule(before, taker, state => state.assign(id, taker)) == ""
}

test "a supervisor's trainees pass on by urgency, and then by arrival" {
  var before = state_with_backing()
  rule = "a supervisor's trainees pass on by urgency, and then by arrival"
  before.people.put("other", Person { name: "sue", role: :supervisor })
  before.shifts.put("other", shift_until(noon + 1h))

  // Each of these is ahead of the elevated ticket.
  (id, urgency) = each(("later", Urgency.urgent), ("earlier", Urgency.elevated))
  before.tickets.put(id, Ticket { urgency, added_at: noon, status: :waiting(noon) })
  before.start_talking("second", id, "supervisor")
  expect broken_rule(before, "", state => state.start_talking("second", id, "other")) == ""
  expect broken_rule(before, "", state => state.start_talking("trainee", "elevated", "other"))
    == rule

  // A trainee is passed over as their call is answered, but not afterward.
  expect broken_rule(before, "supervisor", state => {
    state.answer("supervisor", id)
    state.start_talking("trainee", "elevated", "other")
  }) == ""

  before.answer("supervisor", id)
  expect broken_rule(before, "", state => state.start_talking("trainee", "elevated", "other"))
    == rule
}

test "nobody is taken away from a conversation or a trainee" {
  (before, rule) = (state_with_backing(), "nobody is taken away from a conversation or a trainee")
  expect broken_rule(before, "supervisor", state => state.start_talking("supervisor")) == rule
  expect broken_rule(before, "supervisor", state => state.shifts.remove("supervisor")) == rule
  expect broken_rule(before, "coordinator", state => {
    _ = state.people.update("supervisor", person => person.role = :intake)
  }) == rule
}

test "no supervisor backs more trainees than their limit" {
  (before, rule) = (state_with_backing(), "no supervisor backs more trainees than their limit")
  expect broken_rule(
    before,
    "second",
    state => state.start_talking("second", supervisor: "supervisor"),
  ) == rule
  expect broken_rule(before, "coordinator", state => {
    _ = state.people.update("supervisor", person => person.trainee_limit = 0)
  }) == rule
}

fn State.set_call(edit self, id: Str, help: HelpCall?) {
  conversation = @tickets.get(id)?.conversation() else panic("it's in a conversation")
  @set_status(id, :talking(Conversation { ..conversation, help }))
}

// The volunteer has called for help on the routine ticket.
fn state_with_call() -> State {
  var state = state_with_strain()
  state.set_call("routine", HelpCall { called_at: noon - 1m })
  state
}

const dropping_rule =
  "a call for help is never dropped, and a ticket that's requeued during one is urgent"

test "a call for help keeps its time, and a bystander can't end it" {
  before = state_with_call()
  expect broken_rule(before, "volunteer", state => state.set_call("routine", none)) == ""
  expect broken_rule(before, "supervisor", state => state.set_call("routine", none))
    == dropping_rule
  expect broken_rule(before, "volunteer", state => {
    state.set_call("routine", HelpCall { called_at: noon })
  }) == dropping_rule
}

fn rule_broken_by_leaving_call(user_id: Str, urgency: Urgency, status: TicketStatus) -> Text {
  broken_rule(state_with_call(), user_id, state => {
    state.tickets.put("routine", Ticket { urgency, added_at: noon, status })
    state.recoveries.put("volunteer", after_talking)
  })
}

test "a ticket leaves a call for help only as finished or as urgent" {
  expect rule_broken_by_leaving_call("volunteer", :urgent, :waiting(noon)) == ""
  expect rule_broken_by_leaving_call("volunteer", :routine, :closed(:finished, noon)) == ""
  (user_id, urgency, status) = each(
    ("volunteer", Urgency.elevated, TicketStatus.waiting(noon)),
    ("volunteer", :routine, :closed(:expired, noon)),
    ("supervisor", :routine, :closed(:finished, noon)),
  )
  expect rule_broken_by_leaving_call(user_id, urgency, status) == dropping_rule
}

fn State.answer(edit self, helper: Str, id: Str = "routine") {
  @set_call(id, HelpCall { called_at: noon - 1m, helper })
}

const answering_rule = "a call for help is only answered by a supervisor who is free"

test "a supervisor answers a call only for themselves, and only one" {
  var before = state_with_call()
  expect broken_rule(before, "supervisor", state => state.answer("supervisor")) == ""
  helper = each("supervisor", "coordinator")
  expect broken_rule(before, "coordinator", state => state.answer(helper)) == answering_rule

  before.start_talking("intake", "urgent")
  expect broken_rule(before, "supervisor", state => {
    for id in ["routine", "urgent"] { state.answer("supervisor", id) }
  }) == answering_rule
}

test "a supervisor answers a call only while free, but may in their last 15 minutes" {
  var before = state_with_call(), expected = answering_rule
  match each(0..3) {
    0 => before.start_talking("supervisor", "urgent")
    1 => before.recoveries.put("supervisor", each_unrested())
    else => {
      absence = each(Absence.all)
      before.make_absent("supervisor", absence)
      if absence is :last_15_minutes { expected = "" }
    }
  }

  expect broken_rule(before, "supervisor", state => state.answer("supervisor")) == expected
}

test "a helper is given no other work" {
  var before = state_with_call()
  rule = "a helper is given no other work"
  before.people.put("other", Person { name: "sue", role: :supervisor })
  before.shifts.put("other", shift_until(noon + 1h))
  before.answer("supervisor")
  expect broken_rule(before, "supervisor", state => state.start_talking("supervisor", "urgent"))
    == rule
  expect broken_rule(
    before,
    "trainee",
    state => state.start_talking("trainee", "urgent", "supervisor"),
  ) == rule
  expect broken_rule(before, "other", state => state.assign("supervisor", "other")) == rule
  expect broken_rule(before, "supervisor", state => state.assign("other", "supervisor"))
    == taking_rule
}

test "a helper loses their call when their shift ends" {
  var before = state_with_call()
  rule = "a helper loses their call when their shift ends"
  before.answer("supervisor")
  longer = shift_until(noon + 2h)
  expect broken_rule(before, "supervisor", state => state.shifts.put("supervisor", longer)) == ""
  absence = each(Absence.no_shift, :shift_over, :logged_out)
  expect broken_rule(before, "supervisor", state => state.make_absent("supervisor", absence))
    == rule

  before.make_absent("supervisor", absence)
  expect broken_rule(before, "supervisor", state => state.shifts.put("supervisor", longer)) == rule
}

fn State.keep(edit self) {
  conversation = @tickets.get("routine")?.conversation() else panic("it's in a conversation")
  @set_status("routine", :talking(Conversation { ..conversation, is_kept: true }))
}

// The supervisor takes the volunteer's conversation, with its call for help, as a claim would.
fn State.hand_over(edit self) {
  help = @tickets.get("routine")?.help_call()
  @start_talking("supervisor")
  @set_call("routine", help)
  @recoveries.put("volunteer", after_talking)
}

test "no claim from the queue takes a kept conversation, though its helper may" {
  var before = if each(true, false) { state_with_call() } else { state_with_strain() }
  expect broken_rule(before, "supervisor", state => state.hand_over()) == ""
  before.keep()
  expect broken_rule(before, "supervisor", state => state.hand_over())
    == "no claim from the queue takes a kept conversation"

  before.answer("supervisor")
  expect broken_rule(before, "supervisor", state => {
    state.set_call("routine", none)
    state.hand_over()
  }) == ""
}

test "a conversation is kept only by its present counselor's choice" {
  var before = state_with_call()
  rule = "a conversation is kept only by its present counselor's choice"
  expect broken_rule(before, "volunteer", state => state.keep()) == ""
  expect broken_rule(before, each("supervisor", ""), state => state.keep()) == rule
  expect broken_rule(sample_state(), "volunteer", state => {
    state.start_talking("volunteer")
    state.keep()
  }) == rule

  before.keep()
  before.answer("supervisor")
  expect broken_rule(before, "supervisor", state => {
    state.set_call("routine", none)
    state.hand_over()
    state.keep()
  }) == rule
}
