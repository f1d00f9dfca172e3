// Tickets that are waiting: adding, raising, withdrawing and expiring them.
import error
import json { Json }
import server/http { Request, Response, SignedIn }
import server/jobs
import server/verbs { Verbs }
import ./access
import ./paging { Listing, Paging }
import ./state { Conversation, State, Ticket, TicketStatus, Urgency, database }

pub fn add_routes(edit router: http.Router<Text>) {
  router.write("POST /tickets", create)
  router.read("GET /tickets/:id", show)
  router.read("GET /queue", list_queue)
  router.write("PUT /tickets/:id/urgency", put_urgency)
  router.write("POST /tickets/:id/withdraw", post_withdraw)
  router.background(() => {
    jobs.when_due(
      database,
      state => state.tickets.times(it => it.deadline),
      (state, tx, id) => pass_deadline(edit state, id, tx.now),
    )
  })
}

pub fn add(edit state: State, id: Str, urgency: Urgency, now: Moment) {
  state.tickets.insert(id, Ticket { urgency, added_at: now, status: :waiting(now) })
}

// An urgency can't be lowered, since that would let an urgent ticket expire.
pub fn raise(edit state: State, person_id: Str, id: Str, urgency: Urgency) {
  if state.tickets.get(id)?.conversation()?.counselor != person_id {
    access.permit(state, person_id, :triage)
  }

  var ticket = error.found(state.tickets.get(id))
  if ticket.status is :closed(_, _) { fail error.conflict("the ticket is closed", code: "closed") }
  if urgency.rank > ticket.urgency.rank {
    fail error.conflict("an urgency can only be raised", code: "less_urgent")
  }

  ticket.urgency = urgency
  state.tickets.put(id, ticket)
}

// For a caller who has left the line.
pub fn withdraw(edit state: State, person_id: Str, id: Str, now: Moment) {
  var ticket = error.found(state.tickets.get(id))
  if ticket.urgency is :urgent { access.permit(state, person_id, :withdraw_urgent) }
  if ticket.status is not :waiting(_) {
    fail error.conflict("the ticket isn't waiting", code: "not_waiting")
  }

  ticket.status = :closed(:withdrawn, now)
  state.tickets.put(id, ticket)
}

// Expires a ticket that has waited too long, or deletes one that was closed long ago.
pub fn pass_deadline(edit state: State, id: Str, now: Moment) {
  var ticket = state.tickets.get(id) else panic("a ticket that's due is there")
  if ticket.deadline() is none { panic("a ticket that's due has a deadline") }
  if ticket.status is :closed(_, _) { return state.tickets.remove(id) }

  ticket.status = :closed(:expired, now)
  state.tickets.put(id, ticket)
}

// ## Routes

pub type StatusName = waiting | in_conversation | needs_handover | finished | withdrawn | expired

table status_name(status: TicketStatus) -> StatusName {
  :waiting(_)                                         => :waiting
  :talking(Conversation { needs_handover: true, .. }) => :needs_handover
  :talking(_)                                         => :in_conversation
  :closed(:finished, _)                               => :finished
  :closed(:withdrawn, _)                              => :withdrawn
  :closed(:expired, _)                                => :expired
}

pub data HelpView is Json { called_at: Moment, helper: Text? }

pub data TicketView is Json {
  id: Text,
  urgency: Urgency,
  status: StatusName,
  added_at: Moment,
  counselor: Text?,  // a name, so that intake can connect the call
  supervisor: Text?,
  taken_over_from: Text?,
  help: HelpView?,
  is_kept: Bool?,  // true, or else left out
}

pub fn view(state: State, id: Str, ticket: Ticket, now: Moment) -> TicketView {
  claim result.id == id and result.urgency == ticket.urgency

  conversation = ticket.conversation()
  TicketView {
    id,
    urgency: ticket.urgency,
    status: status_name(ticket.status),
    added_at: ticket.added_at,
    counselor: state.name_of(conversation?.counselor),
    supervisor: state.name_of(conversation?.supervisor),
    taken_over_from: state.name_of(conversation?.taken_over_from),
    help: ticket.help_call().map(call => {
      HelpView { called_at: call.called_at, helper: state.name_of(state.helper_on(call, now)) }
    }),
    is_kept: if ticket.is_kept() { true } else { none },
  }
}

pub fn view_by_id(state: State, id: Str, now: Moment) -> TicketView {
  view(state, id, error.found(state.tickets.get(id)), now)
}

// A body with any other field is refused.
data GivenUrgency is Json { urgency: Urgency }

fn create(caller: SignedIn<Text>, request: Request, given: GivenUrgency) -> Response {
  database.write(request, caller, (state, tx) => {
    access.permit(state, tx.user_id, :triage)
    id = tx.new_id()
    add(edit state, id, given.urgency, tx.now)
    http.json_of(201, view_by_id(state, id, tx.now))
  })
}

pub fn read_ticket(state: State, viewer: Str, id: Str, now: Moment) -> TicketView {
  access.permit(state, viewer, :see_queue)
  view_by_id(state, id, now)
}

fn show(caller: SignedIn<Text>, request: Request, id: Str) -> TicketView {
  now = Clock.now()
  database.read(request, state => read_ticket(state, caller.id, id, now))
}

pub fn read_queue(state: State, viewer: Str, now: Moment, paging: Paging) -> Listing<TicketView> {
  access.permit(state, viewer, :see_queue)
  queue = state.tickets.all_by(it => it.queue)
  Listing.of(queue.page(paging.from, paging.limit, (id, ticket) => view(state, id, ticket, now)))
}

fn list_queue(caller: SignedIn<Text>, request: Request, paging: Paging) -> Listing<TicketView> {
  now = Clock.now()
  database.read(request, state => read_queue(state, caller.id, now, paging))
}

fn put_urgency(caller: SignedIn<Text>, request: Request, id: Str, given: GivenUrgency) -> Response {
  database.write(request, caller, (state, tx) => {
    raise(edit state, tx.user_id, id, given.urgency)
    http.json_of(200, view_by_id(state, id, tx.now))
  })
}

fn post_withdraw(caller: SignedIn<Text>, request: Request, id: Str) -> Response {
  database.write(request, caller, (state, tx) => {
    access.permit(state, tx.user_id, :triage)
    withdraw(edit state, tx.user_id, id, tx.now)
    http.json_of(200, view_by_id(state, id, tx.now))
  })
}
