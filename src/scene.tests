// Helpers for the tests that run the real server on a simulated network, disk and clock.
import json
import server/scenarios { OpenStream, Reply, TestClient, anonymous, as_user, move_clock, wait }
import ./main
import ./state { Role, Urgency }

pub fn with_server(scene: fn()) {
  settings = ["COORDINATOR_NAME=cora", "COORDINATOR_PASSWORD=cora password"]
  scenarios.run(main.main, settings: settings, scene)
}

// Moves the date on, and gives the server's jobs time to notice.
pub fn pass(time: Duration) {
  move_clock(time - 3s)
  wait(3s)
}

// ## Accounts

pub fn try_log_in(name: Str, password: Str) -> Reply {
  anonymous().post("/login", json.object().put("name", name).put("password", password).finish())
}

pub fn log_in(name: Str) -> TestClient {
  as_user(name).with_login(try_log_in(name, "{name} password"))
}

pub fn try_log_out(person: TestClient) -> Reply { person.post("/logout", "") }

pub fn coordinator() -> TestClient { log_in("cora") }

pub fn try_invite(sender: TestClient, name: Str, role: Role) -> Reply {
  sender.post("/people", json.object().put("name", name).put("role", role.name).finish())
}

pub fn try_invite_again(sender: TestClient, id: Str) -> Reply {
  sender.post("/people/{id}/invitation", "")
}

pub fn join(code: Str, password: Str) -> Reply {
  anonymous().post("/join", json.object().put("code", code).put("password", password).finish())
}

// Invites someone, and returns their client once they've joined and logged in.
pub fn hire(name: Str, role: Role) -> TestClient {
  code = try_invite(coordinator(), name, role).text_at("code")
  expect join(code, "{name} password").status() == 204
  log_in(name)
}

pub fn id_of(person: TestClient) -> Text { person.get("/me").text_at("id") }

pub fn try_set_disabled(manager: TestClient, id: Str, is_disabled: Bool) -> Reply {
  manager.patch("/people/{id}", json.object().put("is_disabled", is_disabled).finish())
}

pub fn try_set_role(manager: TestClient, id: Str, role: Role) -> Reply {
  manager.patch("/people/{id}", json.object().put("role", role.name).finish())
}

pub fn try_set_limit(manager: TestClient, id: Str, limit: Int) -> Reply {
  manager.patch("/people/{id}", json.object().put("trainee_limit", limit).finish())
}

// ## Replies

// Returns the status and the code of a refusal, as in "409 on_break".
pub fn refusal(reply: Reply) -> Text { "{reply.status()} {reply.text_at("error")}" }

pub fn has_field(reply: Reply, name: Str) -> Bool {
  expect reply.status() == 200
  reply.body.contains("\"{name}\":")
}

// Returns one field of each item of a list.
pub fn listed(reply: Reply, field: Str = "id") -> List<Text> {
  List.filled_by(reply.int_at("items.size"), i => reply.text_at("items.{i}.{field}"))
}

// ## Tickets

// Returns the new ticket's id.
pub fn add_ticket(intake: TestClient, urgency: Urgency) -> Text {
  intake.post("/tickets", json.object().put("urgency", urgency.name).finish()).text_at("id")
}

pub fn raise_ticket(person: TestClient, id: Str, urgency: Urgency) -> Reply {
  person.put("/tickets/{id}/urgency", json.object().put("urgency", urgency.name).finish())
}

pub fn ticket(id: Str) -> Reply { coordinator().get("/tickets/{id}") }

pub fn ticket_status(viewer: TestClient, id: Str) -> Text {
  viewer.get("/tickets/{id}").text_at("status")
}

// ## Shifts

pub fn plan_shift(person: TestClient, minutes: Int) -> Reply {
  person.put("/me/shift", json.object().put("ends_in_minutes", minutes).finish())
}

pub fn try_leave(person: TestClient) -> Reply { person.delete("/me/shift") }

// Hires someone, and starts their shift.
pub fn on_shift(name: Str, role: Role, minutes: Int = 480) -> TestClient {
  person = hire(name, role)
  expect plan_shift(person, minutes).status() == 200
  person
}

pub fn availability(person: TestClient) -> Text { person.get("/me").text_at("availability") }

// The ways in which someone who is on shift can stop being counted on.
pub type Departure = leaves | shortens_shift | runs_out | logs_out | is_disabled | is_invited_again

// Leaving and being disabled may be refused.
pub fn try_depart(person: TestClient, departure: Departure) -> Reply {
  match departure {
    :leaves => try_leave(person)
    :shortens_shift => plan_shift(person, 15)
    :runs_out => {
      reply = plan_shift(person, 1)
      wait(1m)
      reply
    }
    :logs_out => try_log_out(person)
    :is_disabled => try_set_disabled(coordinator(), id_of(person), true)
    :is_invited_again => try_invite_again(coordinator(), id_of(person))
  }
}

// Takes the reply from `try_depart`. Returns their client once they've logged in, with no new
// shift.
pub fn come_back(name: Str, departure: Departure, departed: Reply) -> TestClient {
  match departure {
    :leaves | :logs_out => expect departed.status() == 204
    :shortens_shift | :runs_out => expect departed.status() == 200
    :is_disabled =>
      expect try_set_disabled(coordinator(), departed.text_at("id"), false).status() == 200
    :is_invited_again => expect join(departed.text_at("code"), "{name} password").status() == 204
  }

  log_in(name)
}

// ## Conversations

pub fn try_claim(counselor: TestClient) -> Reply { counselor.post("/queue/claim", "") }

// Returns the id of the ticket that they're given.
pub fn claim_ticket(counselor: TestClient) -> Text { try_claim(counselor).text_at("id") }

// Adds a ticket, which this counselor claims, and returns its id.
pub fn start_talking(counselor: TestClient, intake: TestClient, urgency: Urgency) -> Text {
  id = add_ticket(intake, urgency)
  expect claim_ticket(counselor) == id
  id
}

pub fn call_for_help(counselor: TestClient, id: Str) -> Reply {
  counselor.post("/tickets/{id}/help", "")
}

pub fn answer_call(person: TestClient, id: Str) -> Reply {
  person.post("/tickets/{id}/help/answer", "")
}

pub fn keep(counselor: TestClient, id: Str) -> Reply { counselor.post("/tickets/{id}/keep", "") }

pub fn stop_keeping(counselor: TestClient, id: Str) -> Reply {
  counselor.delete("/tickets/{id}/keep")
}

pub fn finish_ticket(counselor: TestClient, id: Str) {
  expect counselor.post("/tickets/{id}/finish", "").text_at("status") == "finished"
}

pub fn rate_ticket(counselor: TestClient, id: Str, heaviness: Int) -> Reply {
  counselor.post("/tickets/{id}/rating", json.object().put("heaviness", heaviness).finish())
}

// Takes the next ticket, finishes it and rates it.
pub fn converse(counselor: TestClient, heaviness: Int) -> Reply {
  id = claim_ticket(counselor)
  finish_ticket(counselor, id)
  rate_ticket(counselor, id, heaviness)
}

pub fn debrief(supervisor: TestClient, person: TestClient) {
  for step in ["take", "finish"] {
    expect supervisor.post("/debriefings/{id_of(person)}/{step}", "").status() == 204
  }
}

// ## Alerts

// Opens a stream while there's no alert, and reads the event that every stream starts with.
pub fn quiet_stream(supervisor: TestClient) -> OpenStream {
  live = supervisor.stream("/alerts/events")
  expect live.read_for(100ms).size == 1 and listed(supervisor.get("/alerts")).is_empty()
  live
}
