// Unanswered calls for help, then urgent tickets that nobody can take, and then other conversations
// that outlast a shift. An alert isn't stored, but is worked out whenever it's read, so it can't be
// late or be missed by some route that makes a volunteer busy.
import server/http { Request, SignedIn }
import server/updates
import server/verbs { Verbs }
import ./access
import ./availability { can_anyone_claim, capacity }
import ./paging { Listing, Paging }
import ./state { State, Ticket, Urgency, database, handover_period }
import ./terms {
  has_at_most_urgent, has_outlasted_a_shift, has_waited_two_minutes, is_overrunning,
  is_queued_urgent, is_unanswered, taker_count, urgent_count,
}
import ./tickets { TicketView }

// Someone who counts as available may have walked away, so a ticket is also shown after this long.
const longest_unseen_wait = 2m

// A stream repeats its event this often, for as long as there's an alert.
const reminder_interval = 30s

pub fn add_routes(edit router: http.Router<Text>) {
  router.read("GET /alerts", list)
  router.stream("GET /alerts/events", watch)
}

// ## Calls for help

fn is_calling(state: State, ticket: Ticket, now: Moment) -> Bool {
  ticket.help_call() is some(call) and state.helper_on(call, now) is none
}

// The tickets whose calls are unanswered, by the time of the call and then by arrival.
fn calling_ids(state: State, now: Moment) -> List<Text> {
  claim every id: Text { result.has(id) == is_unanswered(state, id, now) }

  state.tickets
    .all_by(it => it.called_at)
    .keys()
    .filter(id => state.tickets.get(id) is some(ticket) and is_calling(state, ticket, now))
}

fn calls(state: State, now: Moment) -> List<TicketView> {
  claim result.map(item => item.id) == calling_ids(state, now)

  calling_ids(state, now).map(id => {
    tickets.view(state, id, state.tickets.get(id) else panic("it has a call"), now)
  })
}

// ## Urgent tickets

fn is_overdue(state: State, id: Str, now: Moment) -> Bool {
  match state.tickets.get(id)?.status {
    some(:waiting(since)) => now - since >= longest_unseen_wait
    some(:talking(conversation)) => is_handover_late(state, conversation.counselor, now)
      or (conversation.supervisor is some(other) and is_handover_late(state, other, now))
    some(:closed(_, _)) | none => false
  }
}

fn is_handover_late(state: State, person_id: Str, now: Moment) -> Bool {
  state.shifts.get(person_id) is some(shift)
    and (shift.is_cut_short or shift.ends - now <= handover_period - longest_unseen_wait)
}

// Up to `limit` urgent tickets in the queue's order, from its front or from behind `last_seen`.
fn urgent_ids(state: State, last_seen: Str?, limit: Int) -> List<Text> {
  claim every id in result { is_queued_urgent(state, id) }
  claim every i in 0..result.size {
    every j in 0..i { result[j] < result[i] }
  }

  claim if last_seen is none and 0 <= limit <= 1 << 50 {
    result.size == min(limit, urgent_count(state))
  }

  claim every id: Text {
    if last_seen is none and is_queued_urgent(state, id) and not result.has(id) {
      result.size >= limit and every earlier in result { earlier < id }
    }
  }

  claim every id: Text {
    if last_seen is none and has_at_most_urgent(state, limit) and is_queued_urgent(state, id) {
      result.has(id)
    }
  }

  urgent = state.tickets.all_with_key(it => it.queue, Urgency.urgent.rank)
  if last_seen is some(id) {
    urgent.after(id).limit(limit).keys()
  } else {
    urgent.limit(limit).keys()
  }
}

// The urgent tickets that somebody is free to take. Every other one in the queue is an alert.
fn covered_tickets(state: State, now: Moment) -> Set<Text> {
  claim if can_anyone_claim(state, now) returns false { result.is_empty() }
  claim result.size <= taker_count(state, now)
  claim every id in result {
    is_queued_urgent(state, id) and not has_waited_two_minutes(state, id, now)
  }

  claim every id: Text {
    if has_at_most_urgent(state, taker_count(state, now)) and is_queued_urgent(state, id) {
      result.has(id) or has_waited_two_minutes(state, id, now)
    }
  }

  front = urgent_ids(state, last_seen: none, capacity(state, now))
  Set.of(front.filter(id => not is_overdue(state, id, now)))
}

// The urgent tickets in the queue that are covered, or are already listed for their calls.
fn left_out_tickets(state: State, now: Moment) -> Set<Text> {
  claim every id: Text {
    result.has(id)
      == (covered_tickets(state, now).has(id)
        or (is_queued_urgent(state, id) and is_unanswered(state, id, now)))
  }

  claim result.size <= covered_tickets(state, now).size + calling_ids(state, now).size

  calling = calling_ids(state, now).filter(id => {
    state.tickets.get(id) is some(ticket) and ticket.urgency is :urgent and ticket.is_queued()
  })

  covered_tickets(state, now).union(Set.of(calling))
}

// This doesn't use the store's own pages, since a proof can't tell which rows are on those.
fn urgent_page(state: State, now: Moment, paging: Paging) -> Listing<TicketView> {
  claim every item in result.items {
    is_queued_urgent(state, item.id) and not is_unanswered(state, item.id, now)
  }

  claim result.items.size <= paging.limit
  claim result.next is none or result.items.size == paging.limit
  claim every i in 0..result.items.size {
    every j in 0..i { result.items[j].id < result.items[i].id }
  }

  // With the calls, the first page has as many as nobody can take, or is full and leads to another.
  claim if paging.from == "" {
    calling_ids(state, now).size + result.items.size
        >= urgent_count(state) - taker_count(state, now)
      or (result.items.size == paging.limit and result.next is not none)
  }

  claim every id: Text {
    if paging.from == ""
        and is_queued_urgent(state, id)
        and has_waited_two_minutes(state, id, now)
        and not is_unanswered(state, id, now) {
      result.items.any(item => item.id == id) or (result.next is some(last) and last < id)
    }
  }

  // No false alarms: while there are people enough, only a ticket that's left waiting is shown.
  claim if has_at_most_urgent(state, taker_count(state, now)) {
    every item in result.items { has_waited_two_minutes(state, item.id, now) }
  }

  left_out = left_out_tickets(state, now)
  urgent = urgent_ids(state, urgent_place(state, paging.from), left_out.size + paging.limit + 1)
  ids = urgent.filter(id => not left_out.has(id))
  proof few_are_left_out(urgent, left_out)
  shown = ids.first_items(paging.limit)
  items =
    shown.map(id => tickets.view(state, id, state.tickets.get(id) else panic("it's queued"), now))
  Listing { items, next: if ids.size > shown.size { shown.last() } else { none } }
}

proof fn few_are_left_out(ids: [Text], covered: Set<Text>) {
  require every i in 0..ids.size {
    every j in 0..i { ids[j] < ids[i] }
  }

  claim ids.filter(id => not covered.has(id)).size >= ids.size - covered.size

  pigeonhole(ids.filter(id => covered.has(id)), id => id, covered.keys())
}

// ## Other conversations

fn is_shift_over(state: State, person_id: Str, now: Moment) -> Bool {
  state.shifts.get(person_id) is some(shift) and shift.is_over(now)
}

fn outlasts_a_shift(state: State, ticket: Ticket, now: Moment) -> Bool {
  ticket.status is :talking(conversation)
    and (is_shift_over(state, conversation.counselor, now)
      or (conversation.supervisor is some(other) and is_shift_over(state, other, now)))
}

// The alerts that are neither calls nor urgent tickets in the queue, by urgency and then by
// arrival. This goes through the conversations, which are far fewer than the queue may be.
fn overruns(state: State, now: Moment) -> List<TicketView> {
  claim every item in result {
    is_overrunning(state, item.id, now) and not is_unanswered(state, item.id, now)
  }

  claim every id: Text {
    if is_overrunning(state, id, now) and not is_unanswered(state, id, now) {
      result.any(item => item.id == id)
    }
  }

  claim result.all_distinct(item => item.id)

  var late = state.tickets.all_by(it => it.counselor).to_map()
  late.retain((_, ticket) => {
    not (ticket.urgency is :urgent and ticket.is_queued())
      and outlasts_a_shift(state, ticket, now)
      and not is_calling(state, ticket, now)
  })

  items = late.map((id, ticket) => tickets.view(state, id, ticket, now))
  prove every id: Text {
    if is_overrunning(state, id, now) and not is_unanswered(state, id, now) { late.has(id) }
  }

  prove every id: Text {
    if is_overrunning(state, id, now) and not is_unanswered(state, id, now) {
      items.any(item => item.id == id)
    }
  }

  prove items.all_distinct(item => item.id)
  spec unsorted = items
  ordered = items.sorted_by(item => (item.urgency.rank, item.id[..]))
  proof permutation_distinct(unsorted, ordered, item => item.id)
  ordered
}

// ## Cursors

// A cursor has the time of a call, or the urgency of an overrun, since the call may end or the
// ticket be raised before the next page is read.
fn cursor_after(item: TicketView) -> Text {
  if item.help is some(call) and call.helper is none {
    return "{call.called_at.sort_key()}.{item.id}"
  }

  is_in_queue = item.status is :waiting | :needs_handover
  if item.urgency is :urgent and is_in_queue { item.id } else { "{item.urgency}.{item.id}" }
}

// Returns the time and the id in a call's cursor, or none for any other.
fn call_place(state: State, cursor: Str) -> (Moment, Str)? {
  (time, rest) = cursor.cut('.')
  (called_at, id) = (try Moment.from_sort_key(time), try rest)
  if state.tickets.has(id) { (called_at, id) } else { none }
}

// Returns the id in an urgent alert's cursor, or none for any other.
fn urgent_place(state: State, cursor: Str) -> Str? {
  if cursor != "" and state.tickets.has(cursor) { cursor } else { none }
}

// Returns the rank and the id in an overrun's cursor, or none for any other.
fn overrun_place(state: State, cursor: Str) -> (Int, Str)? {
  (name, rest) = cursor.cut('.')
  (urgency, id) = (try Urgency.from_name(name), try rest)
  ticket = try state.tickets.get(id)
  if urgency is not :urgent or ticket.urgency is :urgent { (urgency.rank, id) } else { none }
}

// ## All together

pub fn count(state: State, now: Moment) -> Int {
  claim urgent_count(state) - taker_count(state, now)
    <= result - overruns(state, now).size
    <= urgent_count(state) + calling_ids(state, now).size
  claim result >= calling_ids(state, now).size + overruns(state, now).size
  claim every id: Text {
    if is_queued_urgent(state, id) and has_waited_two_minutes(state, id, now) {
      result > overruns(state, now).size
    }
  }

  claim every id: Text {
    if has_outlasted_a_shift(state, id, now) or is_unanswered(state, id, now) { result > 0 }
  }

  left_out = left_out_tickets(state, now)
  urgent = state.tickets.count_by(it => it.queue, Urgency.urgent.rank)
  proof no_more_than_are_urgent(state, left_out)
  calling_ids(state, now).size + urgent - left_out.size + overruns(state, now).size
}

proof fn no_more_than_are_urgent(state: State, ids: Set<Text>) {
  require every id in ids { is_queued_urgent(state, id) }
  require every id: Text {
    if is_queued_urgent(state, id) { state.tickets.rows_with(it => it.queue, 0).has(id) }
  }

  claim ids.size <= urgent_count(state)
  claim every id: Text {
    if is_queued_urgent(state, id) and not ids.has(id) { ids.size < urgent_count(state) }
  }

  pigeonhole(ids.keys(), id => id, state.tickets.rows_with(it => it.queue, 0).keys())
}

// The alerts that come after the calls.
fn page_past_calls(state: State, now: Moment, paging: Paging) -> Listing<TicketView> {
  // The first page has all of the urgent one, and then as many of the others as fit.
  claim if paging.from == "" {
    urgent = urgent_page(state, now, paging)
    result.items
        == urgent.items + overruns(state, now).first_items(paging.limit - urgent.items.size)
      and (urgent.next is none or result.next == urgent.next)
  }

  claim every id: Text {
    if paging.from == "" and is_overrunning(state, id, now) and not is_unanswered(state, id, now) {
      result.items.any(item => item.id == id)
        or (result.items.size == paging.limit and result.next is not none)
    }
  }

  claim every item in result.items {
    is_queued_urgent(state, item.id) or is_overrunning(state, item.id, now)
  }

  items = if overrun_place(state, paging.from) is some(last_seen) {
    overruns(state, now).filter(item => (item.urgency.rank, item.id[..]) > last_seen)
  } else {
    urgent = urgent_page(state, now, paging)
    if urgent.next is not none { return urgent }
    urgent.items + overruns(state, now)
  }

  shown = items.first_items(paging.limit)
  next = if items.size > shown.size { shown.last().map(item => cursor_after(item)) } else { none }
  Listing { items: shown, next }
}

// As with other lists, a cursor that makes no sense gets the first page, and so hides nothing.
fn calls_from(state: State, now: Moment, cursor: Str) -> List<TicketView> {
  if urgent_place(state, cursor) is not none or overrun_place(state, cursor) is not none {
    return []
  }

  last_seen = call_place(state, cursor) else return calls(state, now)
  calls(state, now)
    .filter(item => item.help is some(call) and (call.called_at, item.id[..]) > last_seen)
}

pub fn page(state: State, now: Moment, paging: Paging) -> Listing<TicketView> {
  // The first page has the calls, and then as many of the others as fit.
  claim if paging.from == "" {
    others = page_past_calls(state, now, paging)
    all = calls(state, now) + others.items
    result.items == all.first_items(paging.limit)
      and if all.size > paging.limit { result.next is not none } else { result.next == others.next }
  }

  claim every id: Text {
    if paging.from == ""
        and (is_unanswered(state, id, now) or has_outlasted_a_shift(state, id, now)) {
      result.items.any(item => item.id == id)
        or (result.items.size == paging.limit and result.next is not none)
    }
  }

  claim if paging.from == "" {
    result.items.size >= urgent_count(state) - taker_count(state, now)
      or (result.items.size == paging.limit and result.next is not none)
  }

  claim every item in result.items {
    is_unanswered(state, item.id, now)
      or is_queued_urgent(state, item.id)
      or is_overrunning(state, item.id, now)
  }

  others = page_past_calls(state, now, paging)
  items = calls_from(state, now, paging.from) + others.items
  if items.size <= paging.limit { return Listing { items, next: others.next } }

  shown = items.first_items(paging.limit)
  Listing { items: shown, next: shown.last().map(item => cursor_after(item)) }
}

// Changes whenever any alert does, and sometimes when none has. The queue may be too long to read,
// so a count of edits stands for the tickets. The rest is what shifts and the clock decide.
fn fingerprint(state: State, now: Moment) -> (Int, List<Text>, Set<Text>, List<TicketView>) {
  (
    state.tickets.watch_position(),
    calling_ids(state, now),
    covered_tickets(state, now),
    overruns(state, now),
  )
}

// ## Routes

pub fn read_list(state: State, viewer: Str, now: Moment, paging: Paging) -> Listing<TicketView> {
  access.permit(state, viewer, :see_alerts)
  page(state, now, paging)
}

fn list(caller: SignedIn<Text>, request: Request, paging: Paging) -> Listing<TicketView> {
  now = Clock.now()
  database.read(request, state => read_list(state, caller.id, now, paging))
}

// Tells a supervisor's screen when to read the alerts again.
fn watch(caller: SignedIn<Text>, edit out: http.Stream, request: Request) {
  updates.notify_on_change(request, caller.id, edit out, () => {
    (state, now) = (database.state(), Clock.now())
    first = read_list(state, caller.id, now, Paging {})
    rest = if first.next is none { none } else { some(fingerprint(state, now)) }
    reminder = if first.items.is_empty() { none } else { some(now.round_down(reminder_interval)) }
    (first.items, rest, reminder)
  })
}
