import server/scenarios { Reply, TestClient, checkpoint, count_writes_containing, day }
import ./scene {
  add_ticket, call_for_help, claim_ticket, coordinator, finish_ticket, hire, listed, on_shift, pass,
  raise_ticket, refusal, ticket_status, try_claim, with_server,
}
import ./state { Role }

with scenarios

fn on_duty(name: Str, role: Role) -> TestClient { on_shift(name, role, 240) }

// Adds a routine ticket, which this counselor claims, and returns its id.
fn start_talking(counselor: TestClient, intake: TestClient) -> Text {
  id = add_ticket(intake, :routine)
  expect claim_ticket(counselor) == id
  id
}

// The same, and then they call for help.
fn start_calling(counselor: TestClient, intake: TestClient) -> Text {
  id = start_talking(counselor, intake)
  expect call_for_help(counselor, id).status() == 200
  id
}

fn end_call(person: TestClient, id: Str) -> Reply { person.delete("/tickets/{id}/help") }

fn ticket(id: Str) -> Reply { coordinator().get("/tickets/{id}") }

fn alerts() -> List<Text> { listed(coordinator().get("/alerts")) }

fn has_field(reply: Reply, name: Str) -> Bool {
  expect reply.status() == 200
  reply.body.contains("\"{name}\":")
}

test "a counselor raises their ticket, calls for help once, and ends the call" {
  with_server(() => {
    (sam, vera, val) =
      (hire("sam", :supervisor), on_duty("vera", :volunteer), on_duty("val", :volunteer))
    id = start_talking(vera, sam)
    expect raise_ticket(vera, id, :elevated).status() == 200
    expect refusal(raise_ticket(vera, id, :routine)) == "409 less_urgent"
    expect raise_ticket(val, id, :urgent).status() == 403
    expect refusal(call_for_help(val, id)) == "409 not_yours"

    live = sam.stream("/alerts/events")
    expect live.read_for(100ms).size == 1 and alerts().is_empty()
    called = call_for_help(vera, id)
    expect live.read_for(100ms).size == 1 and alerts() == [id]
    live.close()
    expect called.is_time_near("help.called_at", 0s) and not has_field(called, "helper")
    pass(1m)
    expect call_for_help(vera, id).body == called.body

    expect refusal(end_call(val, id)) == "409 not_yours"
    expect not has_field(end_call(vera, id), "help") and alerts().is_empty()
    expect refusal(end_call(vera, id)) == "409 no_call"
  })
}

test "a counselor can call after their shift has ended, and finishing ends the call" {
  with_server(() => {
    (sam, vera) = (hire("sam", :supervisor), on_shift("vera", :volunteer, 30))
    id = start_talking(vera, sam)
    pass(1h)
    expect has_field(call_for_help(vera, id), "help")

    finish_ticket(vera, id)
    expect not has_field(ticket(id), "help")
    expect refusal(call_for_help(vera, id)) == "409 not_yours"
  })
}

test "words that are sent with a call don't stop it, and are neither saved nor logged" {
  with_server(() => {
    vera = on_duty("vera", :volunteer)
    (id, since) = (start_talking(vera, hire("ivy", :intake)), checkpoint())
    words = "my-name-is-Robin"
    expect has_field(
      vera.post("/tickets/{id}/help", `{"note":"WORDS"}`.replace("WORDS", words)),
      "help",
    )
    expect count_writes_containing(words) == 0 and since.places_reached(words).is_empty()
  })
}

test "a call stays open through a handover, and is then the new counselor's to end" {
  with_server(() => {
    (vera, val) = (on_shift("vera", :volunteer, 30), on_duty("val", :volunteer))
    id = start_calling(vera, hire("ivy", :intake))
    help = ticket(id).json_at("help")
    pass(16m)
    expect try_claim(val).json_at("help") == help
    expect refusal(end_call(vera, id)) == "409 not_yours" and end_call(val, id).status() == 200
  })
}

test "a ticket that's requeued during a call never expires, whoever requeues it" {
  is_by_counselor = each(true, false)
  with_server(() => {
    (ivy, vera, val) =
      (hire("ivy", :intake), on_duty("vera", :volunteer), on_duty("val", :volunteer))
    (id, ended) = (start_calling(vera, ivy), start_calling(val, ivy))
    requeuer = if is_by_counselor { vera } else { coordinator() }
    requeued = requeuer.post("/tickets/{id}/requeue", "")
    expect requeued.text_at("urgency") == "urgent" and not has_field(requeued, "help")

    expect end_call(val, ended).status() == 200
    expect val.post("/tickets/{ended}/requeue", "").text_at("urgency") == "routine"
    pass(day * 7)
    expect listed(coordinator().get("/queue")) == [id]
    expect ticket_status(coordinator(), ended) == "expired"
  })
}
