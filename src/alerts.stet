// Urgent tickets that nobody can take. An alert isn't stored, but is worked out whenever it's read,
// so it can't be late or be missed by some route that makes a volunteer busy.
import server/http { Request, SignedIn }
import server/updates
import server/verbs { Verbs }
import ./access
import ./availability { can_anyone_claim, capacity }
import ./paging { Listing, Paging }
import ./state { State, Ticket, Urgency, database }
import ./tickets { TicketView }

// Someone who counts as available may have walked away, so a ticket is also shown after this long.
const longest_unseen_wait = 2m

// A stream repeats its event this often, for as long as there's an alert.
const reminder_interval = 30s

pub fn add_routes(edit router: http.Router<Text>) {
  router.read("GET /alerts", list)
  router.stream("GET /alerts/events", watch)
}

fn is_overdue(ticket: Ticket, now: Moment) -> Bool {
  ticket.status is :waiting(since) and now - since >= longest_unseen_wait
}

// The urgent tickets that somebody is free to take. Every other one in the queue is an alert.
fn covered_tickets(state: State, now: Moment) -> Set<Text> {
  claim if can_anyone_claim(state, now) returns false { result.is_empty() }

  front =
    state.tickets.all_with_key(it => it.queue, Urgency.urgent.rank).limit(capacity(state, now))
  Set.of(front.to_list()
    .filter_map(((id, ticket)) => if is_overdue(ticket, now) { none } else { id }))
}

pub fn count(state: State, now: Moment) -> Int {
  state.tickets.count_by(it => it.queue, Urgency.urgent.rank) - covered_tickets(state, now).size
}

pub fn page(state: State, now: Moment, paging: Paging) -> Listing<TicketView> {
  covered = covered_tickets(state, now)
  urgent = state.tickets.all_with_key(it => it.queue, Urgency.urgent.rank)
  Listing.of(urgent.page(paging.from, paging.limit, (id, ticket) => {
    if covered.has(id) { none } else { tickets.view(state, id, ticket) }
  }))
}

fn list(caller: SignedIn<Text>, request: Request, paging: Paging) -> Listing<TicketView> {
  now = Clock.now()
  database.read(request, state => {
    access.permit(state, caller.id, :see_alerts)
    page(state, now, paging)
  })
}

// Tells a supervisor's screen when to read the alerts again.
fn watch(caller: SignedIn<Text>, edit out: http.Stream, request: Request) {
  updates.notify_on_change(request, caller.id, edit out, () => {
    (state, now) = (database.state(), Clock.now())
    access.permit(state, caller.id, :see_alerts)
    total = count(state, now)
    reminder = if total > 0 { some(now.round_down(reminder_interval)) } else { none }
    (total, page(state, now, Paging {}).items, reminder)
  })
}
