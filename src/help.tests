import tasks
import server/scenarios { Reply, TestClient, checkpoint, count_writes_containing, day }
import ./scene {
  add_ticket, availability, call_for_help, claim_ticket, converse, coordinator, finish_ticket, hire,
  id_of, listed, on_shift, pass, raise_ticket, refusal, ticket_status, try_claim, with_server,
}
import ./state { Role }

with scenarios

fn on_duty(name: Str, role: Role) -> TestClient { on_shift(name, role, 240) }

// Adds a routine ticket, which this counselor claims, and returns its id.
fn start_talking(counselor: TestClient, intake: TestClient) -> Text {
  id = add_ticket(intake, :routine)
  expect claim_ticket(counselor) == id
  id
}

// The same, and then they call for help.
fn start_calling(counselor: TestClient, intake: TestClient) -> Text {
  id = start_talking(counselor, intake)
  expect call_for_help(counselor, id).status() == 200
  id
}

fn end_call(person: TestClient, id: Str) -> Reply { person.delete("/tickets/{id}/help") }

fn answer_call(person: TestClient, id: Str) -> Reply {
  person.post("/tickets/{id}/help/answer", "")
}

fn ticket(id: Str) -> Reply { coordinator().get("/tickets/{id}") }

fn alerts() -> List<Text> { listed(coordinator().get("/alerts")) }

fn has_field(reply: Reply, name: Str) -> Bool {
  expect reply.status() == 200
  reply.body.contains("\"{name}\":")
}

test "a counselor raises their ticket, calls for help once, and ends the call" {
  with_server(() => {
    (sam, vera, val) =
      (hire("sam", :supervisor), on_duty("vera", :volunteer), on_duty("val", :volunteer))
    id = start_talking(vera, sam)
    expect raise_ticket(vera, id, :elevated).status() == 200
    expect refusal(raise_ticket(vera, id, :routine)) == "409 less_urgent"
    expect raise_ticket(val, id, :urgent).status() == 403
    expect refusal(call_for_help(val, id)) == "409 not_yours"

    live = sam.stream("/alerts/events")
    expect live.read_for(100ms).size == 1 and alerts().is_empty()
    called = call_for_help(vera, id)
    expect live.read_for(100ms).size == 1 and alerts() == [id]
    live.close()
    expect called.is_time_near("help.called_at", 0s) and not has_field(called, "helper")
    pass(1m)
    expect call_for_help(vera, id).body == called.body

    expect refusal(end_call(val, id)) == "409 not_yours"
    expect not has_field(end_call(vera, id), "help") and alerts().is_empty()
    expect refusal(end_call(vera, id)) == "409 no_call"
  })
}

test "a counselor can call after their shift has ended, and finishing ends the call" {
  with_server(() => {
    (sam, vera) = (hire("sam", :supervisor), on_shift("vera", :volunteer, 30))
    id = start_talking(vera, sam)
    pass(1h)
    expect has_field(call_for_help(vera, id), "help")

    finish_ticket(vera, id)
    expect not has_field(ticket(id), "help")
    expect refusal(call_for_help(vera, id)) == "409 not_yours"
  })
}

test "words that are sent with a call don't stop it, and are neither saved nor logged" {
  with_server(() => {
    vera = on_duty("vera", :volunteer)
    (id, since) = (start_talking(vera, hire("ivy", :intake)), checkpoint())
    words = "my-name-is-Robin"
    expect has_field(
      vera.post("/tickets/{id}/help", `{"note":"WORDS"}`.replace("WORDS", words)),
      "help",
    )
    expect count_writes_containing(words) == 0 and since.places_reached(words).is_empty()
  })
}

test "a call stays open through a handover, and is then the new counselor's to end" {
  with_server(() => {
    (vera, val) = (on_shift("vera", :volunteer, 30), on_duty("val", :volunteer))
    id = start_calling(vera, hire("ivy", :intake))
    help = ticket(id).json_at("help")
    pass(16m)
    expect try_claim(val).json_at("help") == help
    expect refusal(end_call(vera, id)) == "409 not_yours" and end_call(val, id).status() == 200
  })
}

test "a ticket that's requeued during a call never expires, whoever requeues it" {
  is_by_counselor = each(true, false)
  with_server(() => {
    (ivy, vera, val) =
      (hire("ivy", :intake), on_duty("vera", :volunteer), on_duty("val", :volunteer))
    (id, ended) = (start_calling(vera, ivy), start_calling(val, ivy))
    requeuer = if is_by_counselor { vera } else { coordinator() }
    requeued = requeuer.post("/tickets/{id}/requeue", "")
    expect requeued.text_at("urgency") == "urgent" and not has_field(requeued, "help")

    expect end_call(val, ended).status() == 200
    expect val.post("/tickets/{ended}/requeue", "").text_at("urgency") == "routine"
    pass(day * 7)
    expect listed(coordinator().get("/queue")) == [id]
    expect ticket_status(coordinator(), ended) == "expired"
  })
}

// ## Answering

test "a helper keeps the trainee whom they help, and the others pass on if there's room" {
  (has_relief, is_toms_first) = (each(true, false), each(true, false))
  with_server(() => {
    (sam, tom, tia) =
      (on_duty("sam", :supervisor), on_duty("tom", :trainee), on_duty("tia", :trainee))
    (first, second) = if is_toms_first { (tom, tia) } else { (tia, tom) }
    ids = (start_talking(first, sam), start_talking(second, sam))
    (toms, tias) = if is_toms_first { ids } else { (ids.1, ids.0) }
    sue = if has_relief { on_duty("sue", :supervisor) } else { hire("sue", :supervisor) }

    expect call_for_help(tom, toms).status() == 200
    expect answer_call(sam, toms).text_at("help.helper") == "sam" and alerts().is_empty()
    expect ticket(toms).text_at("supervisor") == "sam"
    expect ticket(tias).text_at("supervisor") == if has_relief { "sue" } else { "sam" }
    expect listed(sam.get("/queue")).is_empty()
    for supervisor in [sue, sam] {
      expect refusal(answer_call(supervisor, toms)) == "409 already_taken"
    }
  })
}

test "answering for another supervisor's trainee leaves them with that supervisor" {
  with_server(() => {
    sam = on_duty("sam", :supervisor)
    id = start_calling(on_duty("tom", :trainee), sam)
    answered = answer_call(on_duty("sue", :supervisor), id)
    expect answered.text_at("help.helper") == "sue" and answered.text_at("supervisor") == "sam"
  })
}

test "a helper is busy until the conversation is finished, and gains no strain" {
  with_server(() => {
    (sam, tom, vera) =
      (on_duty("sam", :supervisor), on_duty("tom", :trainee), on_duty("vera", :volunteer))
    id = start_calling(vera, sam)
    answered = answer_call(sam, id)
    expect availability(sam) == "helping"
      and sam.get("/me").json_at("helping_with") == answered.body
    roster = sam.get("/roster")
    expect roster.text_at("items.{listed(roster, "name").find("sam") else -1}.helping_with.id")
      == id

    urgent = add_ticket(sam, :urgent)
    expect alerts() == [urgent]
    expect refusal(try_claim(tom)) == "409 no_supervisor"
      and refusal(try_claim(sam)) == "409 helping"

    finish_ticket(vera, id)
    me = sam.get("/me")
    expect me.text_at("availability") == "available" and me.int_at("strain") == 0
    expect not has_field(me, "helping_with") and claim_ticket(tom) == urgent
  })
}

test "a helper, even one who's owed a debriefing, has no other call and no part in one" {
  with_server(() => {
    (sam, sue) = (on_duty("sam", :supervisor), on_duty("sue", :supervisor))
    for supervisor in [sam, sue] {
      _ = add_ticket(sam, :urgent)
      expect converse(supervisor, 5).status() == 200
    }

    pass(16m)
    id = start_calling(on_duty("vera", :volunteer), sam)
    other = start_calling(on_duty("val", :volunteer), sam)
    expect answer_call(sam, id).status() == 200 and availability(sam) == "helping"
    expect refusal(try_claim(sam)) == "409 helping"
    expect refusal(answer_call(sam, other)) == "409 helping"
    expect refusal(sam.post("/debriefings/{id_of(sue)}/take", "")) == "409 helping"
    expect refusal(sue.post("/debriefings/{id_of(sam)}/take", "")) == "409 helping"

    expect refusal(end_call(sue, id)) == "409 not_yours" and end_call(sam, id).status() == 200
    expect sue.post("/debriefings/{id_of(sam)}/take", "").status() == 204
    expect refusal(answer_call(sam, other)) == "409 being_debriefed"
    expect refusal(answer_call(sue, other)) == "409 giving_debriefing"
  })
}

test "a helper stays through a handover, and is freed when the ticket is requeued as urgent" {
  with_server(() => {
    (vera, val, sam) =
      (on_shift("vera", :volunteer, 30), on_duty("val", :volunteer), on_duty("sam", :supervisor))
    id = start_calling(vera, sam)
    expect answer_call(sam, id).status() == 200
    pass(16m)
    expect try_claim(val).text_at("help.helper") == "sam"

    requeued = val.post("/tickets/{id}/requeue", "")
    expect requeued.text_at("status") == "waiting" and requeued.text_at("urgency") == "urgent"
    expect not has_field(requeued, "help") and availability(sam) == "available"
    pass(3h)
    expect ticket_status(sam, id) == "waiting" and alerts() == [id]
  })
}

test "a conversation that outlasts a shift is an alert even with a helper, in its usual place" {
  with_server(() => {
    sam = on_duty("sam", :supervisor)
    ids = ["vera", "val"].map(name => start_calling(on_shift(name, :volunteer, 30), sam))
    urgent = add_ticket(sam, :urgent)
    pass(30m)
    expect alerts() == [ids[0], ids[1], urgent]
    expect answer_call(sam, ids[0]).status() == 200 and alerts() == [ids[1], urgent, ids[0]]
  })
}

test "when two supervisors answer two calls at the same time, each call gets one of them" {
  with_server(() => {
    (sam, sue) = (on_duty("sam", :supervisor), on_duty("sue", :supervisor))
    ids = ["vera", "val"].map(name => start_calling(on_duty(name, :volunteer), sam))
    tries = [(sam, ids[0]), (sue, ids[0]), (sam, ids[1]), (sue, ids[1])]
    statuses = simulate(only: [], () => {
      tasks.map(tries, ((supervisor, id)) => answer_call(supervisor, id).status())
    })

    expect statuses.sorted() == [200, 200, 409, 409]
    expect ids.map(id => ticket(id).text_at("help.helper")).sorted() == ["sam", "sue"]
  })
}
