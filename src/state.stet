// The stored data. invariants.stet has the rules that every change to it has to pass.
part invariants

import server/saved_state { Tx }
import server/store
import ./recovery { Recovery }

pub type Role = coordinator | intake | supervisor | volunteer | trainee

pub type TraineeLimit = Int where 0 <= it <= 100

pub const usual_trainee_limit: TraineeLimit = 2

// server/members has each person's account, under the same id. `trainee_limit` only matters for a
// supervisor. invitations.stet explains the tenures.
pub data Person {
  name: Text,
  role: Role,
  trainee_limit: TraineeLimit = usual_trainee_limit,
  is_disabled: Bool = false,
  invited_by: Text? = none,
  senders_tenure: Int = 0,
  tenure: Int = 0,
}

pub data PersonIndexes { role: store.Index<Text> }

pub PersonIndexes is store.Indexes<Text, Person> {
  fn add_keys(edit self, _id: Text, person: Person) { @role.add(person.role.name) }
}

// The queue is in order of `rank`, lowest first.
pub table Urgency | rank: Int | expires_after: Duration? {
  urgent          | 0         | none
  elevated        | 1         | 2h
  routine         | 2         | 1h
}

claim Urgency.urgent.rank < Urgency.elevated.rank < Urgency.routine.rank

// Like a ticket, it has no field for free text. A helper whose shift has reached its end stays here
// until that shift is next reviewed, so ask `State.helper_on` who's helping now.
pub data HelpCall { called_at: Moment, helper: Text? = none }

// A counselor is whoever takes a conversation. A supervisor backs it if that's a trainee.
pub data Conversation {
  counselor: Text,
  started_at: Moment,
  supervisor: Text? = none,
  needs_handover: Bool = false,  // It's in the queue too, and goes on until someone claims it.
  taken_over_from: Text? = none,
  help: HelpCall? = none,
  is_kept: Bool = false,  // Its counselor has chosen to see it through.
} where not (is_kept and needs_handover)

pub type Outcome = finished | withdrawn | expired

pub type TicketStatus =
  | waiting(since: Moment)
  | talking(Conversation)
  | closed(outcome: Outcome, at: Moment)

// A ticket has no field for free text, so it can't hold a caller's name or words.
pub data Ticket { urgency: Urgency, added_at: Moment, status: TicketStatus }

const closed_tickets_kept_for = 24h * 30

pub fn Ticket.is_queued(self) -> Bool {
  match @status {
    :waiting(_) => true
    :talking(conversation) => conversation.needs_handover
    :closed(_, _) => false
  }
}

pub fn Ticket.conversation(self) -> Conversation? {
  if @status is :talking(conversation) { conversation } else { none }
}

pub fn Ticket.help_call(self) -> HelpCall? {
  if @status is :talking(conversation) { conversation.help } else { none }
}

pub fn Ticket.is_kept(self) -> Bool { @status is :talking(conversation) and conversation.is_kept }

// When a waiting ticket expires, or a closed one is deleted.
pub fn Ticket.deadline(self) -> Moment? {
  match @status {
    :waiting(since) => since + (try @urgency.expires_after)
    :talking(_) => none
    :closed(_, at) => at + closed_tickets_kept_for
  }
}

pub data TicketIndexes {
  queue: store.Index<Int>,  // by rank, and then by id, which is the order of arrival
  counselor: store.Index<Text>,
  supervisor: store.Index<Text>,
  called_at: store.Index<Moment>,
  helper: store.Index<Text>,
  expired_at: store.Index<Moment>,
  deadline: store.Due,
}

pub TicketIndexes is store.Indexes<Text, Ticket> {
  fn add_keys(edit self, _id: Text, ticket: Ticket) {
    if ticket.is_queued() { @queue.add(ticket.urgency.rank) }
    if ticket.status is :talking(conversation) {
      @counselor.add_unique(conversation.counselor)
      if conversation.supervisor is some(supervisor) { @supervisor.add(supervisor) }
    }

    if ticket.help_call() is some(call) { @called_at.add(call.called_at) }
    if ticket.help_call()?.helper is some(helper) { @helper.add_unique(helper) }
    if ticket.status is :closed(:expired, at) { @expired_at.add(at) }
    @deadline.add(ticket.deadline())
  }
}

// A shift is kept past its end for as long as a conversation needs it.
pub data Shift {
  ends: Moment,
  next_review: Moment,
  is_cut_short: Bool = false,  // Then it's over, even if the clock is set back to before `ends`.
}

// Older data doesn't say why a shift ended, so any that was reviewed after its end stays ended.
pub Shift is store.Row {
  version = 2
  fn upgrade(take old: ShiftV1) -> Shift {
    is_cut_short = old.next_review - old.ends >= 1m
    Shift { ends: old.ends, next_review: old.next_review, is_cut_short }
  }
}

data ShiftV1 { ends: Moment, next_review: Moment }
pub ShiftV1 is store.Row

// The stages of a person's shift, in order. Cutting it short skips to the last.
pub type ShiftStage =
  | no_shift
  | under_way
  | ending(time_left: Duration)  // It's within `handover_period` of its end.
  | over                         // It's removed once no conversation needs it.

pub const handover_period = 15m

pub fn Shift.handover_starts(self) -> Moment { @ends - handover_period }

pub fn Shift.stage(self, now: Moment) -> ShiftStage {
  if @is_cut_short or now >= @ends { return :over }

  if now >= @handover_starts() { :ending(@ends - now) } else { :under_way }
}

// The person is still there, so they can give a debriefing or answer a call for help.
pub fn ShiftStage.is_on_shift(self) -> Bool { self is :under_way | :ending(_) }

// The person gets no new conversation or trainee, and those that they have are handed over.
pub fn ShiftStage.is_handing_over(self) -> Bool { self is :ending(_) | :over }

pub data ShiftIndexes { review: store.Due }

pub ShiftIndexes is store.Indexes<Text, Shift> {
  fn add_keys(edit self, _id: Text, shift: Shift) { @review.add(shift.next_review) }
}

// A job for supervisors, which is kept under the id of the person who's owed it until it's done.
pub data Debriefing { owed_since: Moment, taken_by: Text? = none }

pub data DebriefingIndexes { owed_since: store.Index<Moment>, taken_by: store.Index<Text> }

pub DebriefingIndexes is store.Indexes<Text, Debriefing> {
  fn add_keys(edit self, _id: Text, debriefing: Debriefing) {
    @owed_since.add(debriefing.owed_since)
    if debriefing.taken_by is some(supervisor) { @taken_by.add_unique(supervisor) }
  }
}

pub type State {
  pub people: store.Table<Text, Person, store.InMemory, PersonIndexes> = store.Table(),

  // With a history, the store counts its edits, which the alert stream watches.
  pub tickets: store.Table<Text, Ticket, store.InMemory, TicketIndexes> =
    store.Table.new(max_history: 1),

  // By person's id.
  pub shifts: store.Table<Text, Shift, store.InMemory, ShiftIndexes> = store.Table(),
  pub recoveries: store.Table<Text, Recovery> = store.Table(),
  pub debriefings: store.Table<Text, Debriefing, store.InMemory, DebriefingIndexes> = store.Table(),
}

pub State is store.Tables

pub const database = saved_state.Database<State>.new()

// The rules count by the same indexes as the routes, so neither would see a row that's left out.
pub proof fn indexes_miss_nobody(state: State, id: Text, supervisor: Text) {
  claim if state.tickets.row(id)?.conversation()?.supervisor == supervisor {
    state.trainees_backed_by(supervisor) > 0
  }

  claim if state.tickets.row(id)?.help_call()?.helper == supervisor {
    state.tickets.count_by(it => it.helper, supervisor) > 0
  }

  claim if state.debriefings.row(id)?.taken_by == supervisor {
    state.debriefings.count_by(it => it.taken_by, supervisor) > 0
  }
}

// Looks up an id that came from a session or from another row.
pub fn State.person(self, id: Str) -> Person {
  @people.get(id) else panic("every member has a row in people")
}

pub fn State.people_in(self, role: Role) -> List<Text> {
  claim every id: Text { result.has(id) == (@people.row(id)?.role == role) }
  claim every i in 0..result.size {
    every j in 0..i { result[j] < result[i] }
  }

  @people.all_with_key(it => it.role, role.name).keys()
}

// Nobody is ever removed, so this is far quicker than `people_in` for volunteers and trainees.
pub fn State.on_shift_in(self, role: Role) -> List<Text> {
  claim every id: Text {
    result.has(id) == (@shifts.row(id) is not none and @people.row(id)?.role == role)
  }

  claim every i in 0..result.size {
    every j in 0..i { result[j] < result[i] }
  }

  @shifts.all().keys().filter(id => @people.get(id)?.role == role)
}

pub fn State.name_of(self, id: Text?) -> Text? { @person(try id).name }

pub fn State.is_talking(self, person_id: Str) -> Bool {
  claim every id: Text {
    result or @tickets.row(id)?.conversation()?.counselor != person_id
  }

  @tickets.count_by(it => it.counselor, person_id) > 0
}

// Returns the ticket that this person is talking on, with its id.
pub fn State.ticket_held_by(self, person_id: Str) -> (Text, Ticket)? {
  @tickets.find(it => it.counselor, person_id)
}

// For a conversation that goes on. Only conversations.stet starts or ends one.
pub fn State.change_conversation(edit self, id: Str, change: fn(Conversation) -> Conversation) {
  ticket = @tickets.get(id) else panic("its ticket has just been read")
  :talking(conversation) = ticket.status else panic("the ticket is in a conversation")
  @tickets.put(id, Ticket { ..ticket, status: :talking(change(conversation)) })
}

// Someone who has never had a conversation has no row, and is fully rested.
pub fn State.recovery_of(self, person_id: Str) -> Recovery {
  @recoveries.get(person_id) else Recovery {}
}

pub fn State.trainees_backed_by(self, person_id: Str) -> Int {
  @tickets.count_by(it => it.supervisor, person_id)
}

pub fn State.shift_stage(self, person_id: Str, now: Moment) -> ShiftStage {
  @shifts.get(person_id)?.stage(now) else :no_shift
}

pub fn State.helper_on(self, call: HelpCall, now: Moment) -> Text? {
  helper = try call.helper
  if @shift_stage(helper, now).is_on_shift() { helper } else { none }
}

pub fn State.is_helping(self, person_id: Str, now: Moment) -> Bool {
  @tickets.count_by(it => it.helper, person_id) > 0 and @shift_stage(person_id, now).is_on_shift()
}

// Returns the ticket that this person is helping with, with its id.
pub fn State.ticket_helped_by(self, person_id: Str, now: Moment) -> (Text, Ticket)? {
  if @shift_stage(person_id, now).is_on_shift() {
    @tickets.find(it => it.helper, person_id)
  } else {
    none
  }
}
