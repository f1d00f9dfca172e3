// Unanswered calls for help, then urgent tickets that nobody can take, and then other conversations
// that outlast a shift. An alert isn't stored, but is worked out whenever it's read, so it can't be
// late or be missed by some route that makes a volunteer busy.
import server/http { Request, SignedIn }
import server/updates
import server/verbs { Verbs }
import ./access
import ./availability { capacity }
import ./paging { Listing, Paging, max_page_size }
import ./state { State, Ticket, Urgency, database, handover_period }
import ./terms {
  has_at_most_urgent, has_outlasted_a_shift, has_waited_two_minutes, is_overrunning,
  is_queued_urgent, is_unanswered, taker_count, urgent_count,
}
import ./tickets { TicketView }

// Someone who counts as available may have walked away, so a ticket is also shown after this long.
const longest_unseen_wait = 2m

// A stream repeats its event this often, for as long as there's an alert.
const reminder_interval = 30s

pub fn add_routes(edit router: http.Router<Text>) {
  router.read("GET /alerts", list)
  router.stream("GET /alerts/events", watch)
}

// ## The list's order, and its cursors

// A ticket is listed once, as the first of these kinds that it fits.
type Kind =
  | call(called_at: Moment)  // an unanswered call for help
  | urgent                   // an urgent ticket in the queue
  | overrun(Urgency)         // a conversation that has outlasted a shift

data Alert { kind: Kind, id: Text }

// The list is in this order. Ids are in order of arrival.
fn Alert.place(self) -> (Int, Int, Str) {
  match @kind {
    :call(called_at) => (0, called_at.micros(), @id)
    :urgent => (1, 0, @id)
    :overrun(urgency) => (2, urgency.rank, @id)
  }
}

// A cursor is the last alert of a page. It spells out that alert's place, since the call may end or
// the ticket be raised before the next page is read.
fn Alert.cursor(self) -> Text {
  match @kind {
    :call(called_at) => "{called_at.sort_key()}.{@id}"
    :urgent => @id
    :overrun(urgency) => "{urgency}.{@id}"
  }
}

// Returns none for a cursor that makes no sense. As with other lists, that gets the first page, and
// so hides nothing.
fn Alert.from_cursor(state: State, cursor: Str) -> Alert? {
  claim if cursor == "" { result is none }

  if cursor == "" { return none }
  if state.tickets.has(cursor) { return Alert { kind: :urgent, id: cursor } }

  (prefix, rest) = cursor.cut('.')
  id = try rest
  ticket = try state.tickets.get(id)
  if Moment.from_sort_key(prefix) is some(called_at) { return Alert { kind: :call(called_at), id } }

  // An urgent ticket never becomes less so.
  urgency = try Urgency.from_name(prefix)
  if urgency is :urgent and ticket.urgency is not :urgent { return none }

  Alert { kind: :overrun(urgency), id }
}

// ## Calls for help

fn is_calling(state: State, ticket: Ticket, now: Moment) -> Bool {
  ticket.help_call() is some(call) and state.helper_on(call, now) is none
}

// The tickets whose calls are unanswered, by the time of the call and then by arrival.
fn calling_ids(state: State, now: Moment) -> List<Text> {
  claim every id: Text { result.has(id) == is_unanswered(state, id, now) }

  state.tickets
    .all_by(it => it.called_at)
    .keys()
    .filter(id => state.tickets.get(id) is some(ticket) and is_calling(state, ticket, now))
}

fn calls(state: State, now: Moment) -> List<Alert> {
  claim result.map(alert => alert.id) == calling_ids(state, now)

  calling_ids(state, now).map(id => {
    call = state.tickets.get(id)?.help_call() else panic("it has a call")
    Alert { kind: :call(call.called_at), id }
  })
}

// ## Urgent tickets

fn is_overdue(state: State, id: Str, now: Moment) -> Bool {
  match state.tickets.get(id)?.status {
    some(:waiting(since)) => now - since >= longest_unseen_wait
    some(:talking(conversation)) => is_handover_late(state, conversation.counselor, now)
      or (conversation.supervisor is some(other) and is_handover_late(state, other, now))
    some(:closed(_, _)) | none => false
  }
}

fn is_handover_late(state: State, person_id: Str, now: Moment) -> Bool {
  match state.shift_stage(person_id, now) {
    :no_shift | :under_way => false
    :ending(time_left) => time_left <= handover_period - longest_unseen_wait
    :over => true
  }
}

// Up to `limit` urgent tickets in the queue's order, from its front or from behind `last_seen`.
fn urgent_ids(state: State, last_seen: Str?, limit: Int) -> List<Text> {
  claim every id in result { is_queued_urgent(state, id) }
  claim every i in 0..result.size {
    every j in 0..i { result[j] < result[i] }
  }

  claim if last_seen is none and 0 <= limit <= 1 << 50 {
    result.size == min(limit, urgent_count(state))
  }

  claim every id: Text {
    if last_seen is none and is_queued_urgent(state, id) and not result.has(id) {
      result.size >= limit and every earlier in result { earlier < id }
    }
  }

  claim every id: Text {
    if last_seen is none and has_at_most_urgent(state, limit) and is_queued_urgent(state, id) {
      result.has(id)
    }
  }

  urgent = state.tickets.all_with_key(it => it.queue, Urgency.urgent.rank)
  if last_seen is some(id) {
    urgent.after(id).limit(limit).keys()
  } else {
    urgent.limit(limit).keys()
  }
}

// The urgent tickets that somebody is free to take. Every other one in the queue is an alert.
fn covered_tickets(state: State, now: Moment) -> Set<Text> {
  claim result.size <= taker_count(state, now)
  claim every id in result {
    is_queued_urgent(state, id) and not has_waited_two_minutes(state, id, now)
  }

  claim every id: Text {
    if has_at_most_urgent(state, taker_count(state, now)) and is_queued_urgent(state, id) {
      result.has(id) or has_waited_two_minutes(state, id, now)
    }
  }

  front = urgent_ids(state, last_seen: none, capacity(state, now))
  Set.of(front.filter(id => not is_overdue(state, id, now)))
}

// The urgent tickets in the queue that are covered, or are already listed for their calls.
fn left_out_tickets(state: State, now: Moment) -> Set<Text> {
  claim every id: Text {
    result.has(id)
      == (covered_tickets(state, now).has(id)
        or (is_queued_urgent(state, id) and is_unanswered(state, id, now)))
  }

  claim result.size <= covered_tickets(state, now).size + calling_ids(state, now).size

  calling = calling_ids(state, now).filter(id => {
    state.tickets.get(id) is some(ticket) and ticket.urgency is :urgent and ticket.is_queued()
  })

  covered_tickets(state, now).union(Set.of(calling))
}

// At most a page of alerts, and one more to show whether another page follows.
type ReadLimit = Int where 1 <= it <= max_page_size + 1

// Up to `limit` urgent tickets that are alerts, from the queue's front or from behind `last_seen`.
// This doesn't use the store's own pages, since a proof can't tell which rows are on those.
fn urgent_alerts(state: State, now: Moment, last_seen: Str?, limit: ReadLimit) -> List<Alert> {
  claim every alert in result {
    alert.kind is :urgent
      and is_queued_urgent(state, alert.id)
      and not is_unanswered(state, alert.id, now)
  }

  claim result.size <= limit
  claim every i in 0..result.size {
    every j in 0..i { result[j].id < result[i].id }
  }

  // With the calls, there are as many as nobody can take, unless the limit is reached.
  claim if last_seen is none {
    calling_ids(state, now).size + result.size >= urgent_count(state) - taker_count(state, now)
      or result.size == limit
  }

  claim every id: Text {
    if last_seen is none
        and is_queued_urgent(state, id)
        and has_waited_two_minutes(state, id, now)
        and not is_unanswered(state, id, now) {
      result.any(alert => alert.id == id)
        or (result.size == limit and every alert in result { alert.id < id })
    }
  }

  // No false alarms: while there are people enough, only a ticket that's left waiting is shown.
  claim if has_at_most_urgent(state, taker_count(state, now)) {
    every alert in result { has_waited_two_minutes(state, alert.id, now) }
  }

  left_out = left_out_tickets(state, now)
  urgent = urgent_ids(state, last_seen, left_out.size + limit)
  ids = urgent.filter(id => not left_out.has(id))
  proof few_are_left_out(urgent, left_out)
  ids.first_items(limit).map(id => Alert { kind: :urgent, id })
}

proof fn few_are_left_out(ids: [Text], covered: Set<Text>) {
  require every i in 0..ids.size {
    every j in 0..i { ids[j] < ids[i] }
  }

  claim ids.filter(id => not covered.has(id)).size >= ids.size - covered.size

  pigeonhole(ids.filter(id => covered.has(id)), id => id, covered.keys())
}

// ## Other conversations

fn outlasts_a_shift(state: State, ticket: Ticket, now: Moment) -> Bool {
  ticket.status is :talking(conversation)
    and (state.shift_stage(conversation.counselor, now) is :over
      or (conversation.supervisor is some(other) and state.shift_stage(other, now) is :over))
}

// The alerts that are neither calls nor urgent tickets in the queue, by urgency and then by
// arrival. This goes through the conversations, which are far fewer than the queue may be.
fn overruns(state: State, now: Moment) -> List<Alert> {
  claim every alert in result {
    is_overrunning(state, alert.id, now) and not is_unanswered(state, alert.id, now)
  }

  claim every id: Text {
    if is_overrunning(state, id, now) and not is_unanswered(state, id, now) {
      result.any(alert => alert.id == id)
    }
  }

  claim result.all_distinct(alert => alert.id)

  var late = state.tickets.all_by(it => it.counselor).to_map()
  late.retain((_, ticket) => {
    not (ticket.urgency is :urgent and ticket.is_queued())
      and outlasts_a_shift(state, ticket, now)
      and not is_calling(state, ticket, now)
  })

  alerts = late.map((id, ticket) => Alert { kind: :overrun(ticket.urgency), id })
  prove every id: Text {
    if is_overrunning(state, id, now) and not is_unanswered(state, id, now) { late.has(id) }
  }

  prove every id: Text {
    if is_overrunning(state, id, now) and not is_unanswered(state, id, now) {
      alerts.any(alert => alert.id == id)
    }
  }

  prove alerts.all_distinct(alert => alert.id)
  spec unsorted = alerts
  ordered = alerts.sorted_by(alert => alert.place())
  proof permutation_distinct(unsorted, ordered, alert => alert.id)
  ordered
}

// ## All together

pub fn count(state: State, now: Moment) -> Int {
  claim urgent_count(state) - taker_count(state, now)
    <= result - overruns(state, now).size
    <= urgent_count(state) + calling_ids(state, now).size
  claim result >= calling_ids(state, now).size + overruns(state, now).size
  claim every id: Text {
    if is_queued_urgent(state, id) and has_waited_two_minutes(state, id, now) {
      result > overruns(state, now).size
    }
  }

  claim every id: Text {
    if has_outlasted_a_shift(state, id, now) or is_unanswered(state, id, now) { result > 0 }
  }

  left_out = left_out_tickets(state, now)
  urgent = state.tickets.count_by(it => it.queue, Urgency.urgent.rank)
  proof no_more_than_are_urgent(state, left_out)
  calling_ids(state, now).size + urgent - left_out.size + overruns(state, now).size
}

proof fn no_more_than_are_urgent(state: State, ids: Set<Text>) {
  require every id in ids { is_queued_urgent(state, id) }
  require every id: Text {
    if is_queued_urgent(state, id) { state.tickets.rows_with(it => it.queue, 0).has(id) }
  }

  claim ids.size <= urgent_count(state)
  claim every id: Text {
    if is_queued_urgent(state, id) and not ids.has(id) { ids.size < urgent_count(state) }
  }

  pigeonhole(ids.keys(), id => id, state.tickets.rows_with(it => it.queue, 0).keys())
}

// The list, from its front or from behind `last_seen`. The queue may be long, so this may leave off
// any alerts past the first `limit`.
fn alerts_after(state: State, now: Moment, last_seen: Alert?, limit: ReadLimit) -> List<Alert> {
  claim every alert in result {
    is_unanswered(state, alert.id, now)
      or is_queued_urgent(state, alert.id)
      or is_overrunning(state, alert.id, now)
  }

  claim every id: Text {
    if last_seen is none
        and (is_unanswered(state, id, now) or has_outlasted_a_shift(state, id, now)) {
      result.any(alert => alert.id == id) or result.size >= limit
    }
  }

  front = match last_seen {
    none | some(Alert { kind: :call(_), .. }) =>
      behind(last_seen, calls(state, now)) + urgent_alerts(state, now, last_seen: none, limit)
    some(Alert { kind: :urgent, id }) => urgent_alerts(state, now, last_seen: id, limit)
    some(Alert { kind: :overrun(_), .. }) => []
  }

  if front.size >= limit { front } else { front + behind(last_seen, overruns(state, now)) }
}

fn behind(last_seen: Alert?, take alerts: List<Alert>) -> List<Alert> {
  last = last_seen else return alerts
  alerts.filter(alert => alert.place() > last.place())
}

pub fn page(state: State, now: Moment, paging: Paging) -> Listing<TicketView> {
  claim result.items.size <= paging.limit
  claim result.next is none or result.items.size == paging.limit

  // The first page has as many as fit of each kind in turn. If any are left, its last is the
  // cursor.
  claim if paging.from == "" {
    urgent = urgent_alerts(state, now, last_seen: none, paging.limit + 1)
    all = calls(state, now) + urgent + overruns(state, now)
    result.items.map(item => item.id) == all.first_items(paging.limit).map(alert => alert.id)
      and if all.size > paging.limit {
        result.next == all[paging.limit - 1].cursor()
      } else {
        result.next is none
      }
  }

  claim every id: Text {
    if paging.from == ""
        and (is_unanswered(state, id, now) or has_outlasted_a_shift(state, id, now)) {
      result.items.any(item => item.id == id)
        or (result.items.size == paging.limit and result.next is not none)
    }
  }

  claim if paging.from == "" {
    result.items.size >= urgent_count(state) - taker_count(state, now)
      or (result.items.size == paging.limit and result.next is not none)
  }

  claim every item in result.items {
    is_unanswered(state, item.id, now)
      or is_queued_urgent(state, item.id)
      or is_overrunning(state, item.id, now)
  }

  alerts = alerts_after(state, now, Alert.from_cursor(state, paging.from), paging.limit + 1)
  shown = alerts.first_items(paging.limit)
  items = shown.map(alert => {
    tickets.view(state, alert.id, state.tickets.get(alert.id) else panic("it's listed"), now)
  })

  Listing { items, next: if alerts.size > shown.size { shown.last()?.cursor() } else { none } }
}

// Changes whenever any alert does, and sometimes when none has. The queue may be too long to read,
// so a count of edits stands for the tickets. The rest is what shifts and the clock decide.
fn fingerprint(state: State, now: Moment) -> (Int, List<Text>, Set<Text>, List<Alert>) {
  (
    state.tickets.watch_position(),
    calling_ids(state, now),
    covered_tickets(state, now),
    overruns(state, now),
  )
}

// ## Routes

pub fn read_list(state: State, viewer: Str, now: Moment, paging: Paging) -> Listing<TicketView> {
  access.permit(state, viewer, :see_alerts)
  page(state, now, paging)
}

fn list(caller: SignedIn<Text>, request: Request, paging: Paging) -> Listing<TicketView> {
  now = Clock.now()
  database.read(request, state => read_list(state, caller.id, now, paging))
}

// Tells a supervisor's screen when to read the alerts again.
fn watch(caller: SignedIn<Text>, edit out: http.Stream, request: Request) {
  updates.notify_on_change(request, caller.id, edit out, () => {
    (state, now) = (database.state(), Clock.now())
    first = read_list(state, caller.id, now, Paging {})
    rest = if first.next is none { none } else { some(fingerprint(state, now)) }
    reminder = if first.items.is_empty() { none } else { some(now.round_down(reminder_interval)) }
    (first.items, rest, reminder)
  })
}
