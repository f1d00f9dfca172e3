// Runs the built server on real sockets and files, through a surge of urgent tickets, calls for
// help, kept conversations, a crash and many alert streams. It starts in an empty folder, with the
// program's path in PROGRAM, a free port in PORT, and its address in URL.
import exec
import json { Json }
import settings
import tasks
import web

const ticket_count = 20_000
const tickets_at_once = 50  // With thousands at once, the server library sheds load with 503.
const volunteer_count = 20
const keeper_count = 10
const stream_count = 100

data LoggedIn is Json { token: Text }
data Invitation is Json { code: Text }
data Ticket is Json { id: Text }
data Help is Json { called_at: Moment }
data Calling is Json { id: Text, help: Help }
data Alerts is Json { items: List<Ticket>, next: Text? }
data Demand is Json { shortfall: Int }

// Starts the server, and waits until it says that it's ready.
fn start() -> exec.Child {
  program = settings.program("PROGRAM") else panic("PROGRAM isn't set")
  options = exec.Start {
    output: :pipe,
    error: :inherit,
    overrides: exec.any_environment(),
    settings: [
      exec.EnvVar { name: "COORDINATOR_NAME", value: "cora" },
      exec.EnvVar { name: "COORDINATOR_PASSWORD", value: "cora password" },
    ],
  }

  :started(server) = exec.start(program, options) else panic("the server didn't start")
  if Exec.stream(server, :output)?.next() is none { panic("the server didn't start") }
  server
}

fn log_in(name: Str) -> web.Client {
  url = settings.url("URL") else panic("URL isn't set")
  var api = web.Client { site: web.site(url) }
  login = json.object().put("name", name).put("password", "{name} password").finish()
  api.auth = web.bearer_from_secret(api.post_json<LoggedIn>("/login", login).token, url)
  api
}

fn on_shift(coordinator: web.Client, name: Str, role: Str) -> web.Client {
  person = json.object().put("name", name).put("role", role).finish()
  code = coordinator.post_json<Invitation>("/people", person).code
  joining = json.object().put("code", code).put("password", "{name} password").finish()
  _ = coordinator.post("/join", :json(joining))

  api = log_in(name)
  _ = api.request("/me/shift", web.Request { method: "PUT", body: :json(`{"ends_in_minutes":60}`) })
  api
}

fn add_tickets(api: web.Client, count: Int) -> List<Text> {
  var ids = List<Text>()
  for _ in 0..count {
    ids.push(api.post_json<Ticket>("/tickets", `{"urgency":"urgent"}`).id)
  }

  ids
}

fn all_alerts(supervisor: web.Client) -> List<Text> {
  var ids = List<Text>(), cursor = ""
  loop {
    page = supervisor.get_json<Alerts>("/alerts?limit=200&from={cursor}")
    for ticket in page.items { ids.push(ticket.id) }
    cursor = page.next else return ids
  }
}

fn wait_for_event(edit stream: web.Call) {
  var piece = List<u8>(), heard = List<u8>()
  while not heard.contains("changed") {
    if not stream.next(edit piece) { panic("a stream ended") }
    heard.extend(piece)
  }
}

// Returns how long it takes for every stream to tell that this ticket has been withdrawn.
fn time_to_tell_of_withdrawal(supervisor: web.Client, id: Str) -> Duration {
  var streams = List<web.Call>()
  for _ in 0..stream_count {
    streams.push(supervisor.open("/alerts/events", web.Request {}))
  }

  for edit stream in streams { wait_for_event(edit stream) }

  _ = supervisor.post_json<Ticket>("/tickets/{id}/withdraw", "\{}")
  withdrawn_at = Clock.monotonic()
  for edit stream in streams { wait_for_event(edit stream) }
  Clock.monotonic() - withdrawn_at
}

fn main() {
  var server = start()
  coordinator = log_in("cora")
  supervisor = on_shift(coordinator, "sam", "supervisor")
  var volunteers = List<web.Client>()
  for i in 0..volunteer_count {
    volunteers.push(on_shift(coordinator, "vera{i}", "volunteer"))
  }

  batches =
    tasks.map_index(tickets_at_once, _ => add_tickets(supervisor, ticket_count / tickets_at_once))
  added = batches.flat_map(ids => ids)

  claimed = tasks.map(volunteers, api => api.post_json<Ticket>("/queue/claim", "\{}").id)
  if claimed.sorted() != added.sorted()[..volunteer_count] { panic("the oldest weren't claimed") }

  // These are sent at once, so some share a millisecond, and go by their tickets' arrival.
  calls = tasks.map_index(volunteer_count, i => {
    volunteers[i].post_json<Calling>("/tickets/{claimed[i]}/help", "\{}")
  })

  called = calls.sorted_by(call => (call.help.called_at, call.id[..])).map(call => call.id)
  _ = supervisor.post_json<Ticket>("/tickets/{called[0]}/help/answer", "\{}")

  for i in 0..keeper_count {
    _ = volunteers[i].post_json<Ticket>("/tickets/{claimed[i]}/keep", "\{}")
  }

  _ = exec.stop(server, :kill, 0s)
  server = start()

  // If the crash had lost a keeping, this would queue its ticket and add to the shortfall.
  ending = web.Request { method: "PUT", body: :json(`{"ends_in_minutes":10}`) }
  for api in volunteers[..keeper_count] { _ = api.request("/me/shift", ending) }

  if all_alerts(supervisor) != called[1..] + added.sorted()[volunteer_count..] {
    panic("the alerts aren't the unanswered calls, and then the unclaimed tickets")
  }

  if coordinator.get_json<Demand>("/demand").shortfall != ticket_count - volunteer_count {
    panic("the shortfall is wrong")
  }

  if time_to_tell_of_withdrawal(supervisor, added.sorted()[ticket_count - 1]) > 1s {
    panic("the streams took over a second to tell of a change to the last alert")
  }

  if exec.stop(server, :term, 10s) is not :exited(0) { panic("the server didn't stop cleanly") }
}
