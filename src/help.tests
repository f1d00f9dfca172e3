import tasks
import server/scenarios {
  Reply, TestClient, checkpoint, count_writes_containing, day, kill, set_disk_fault, start, wait,
}
import ./scene {
  Departure, add_ticket, answer_call, availability, call_for_help, claim_ticket, come_back,
  converse, coordinator, finish_ticket, has_field, hire, id_of, listed, on_shift, pass, plan_shift,
  raise_ticket, refusal, start_talking, ticket, ticket_status, try_claim, try_depart, try_log_out,
  with_server,
}
import ./state { Role }

with scenarios

// Starts a routine conversation whose counselor calls for help, and returns its ticket's id.
fn start_calling(counselor: TestClient, intake: TestClient) -> Text {
  id = start_talking(counselor, intake, :routine)
  expect call_for_help(counselor, id).status() == 200
  id
}

fn end_call(person: TestClient, id: Str) -> Reply { person.delete("/tickets/{id}/help") }

fn release_call(person: TestClient, id: Str) -> Reply {
  person.post("/tickets/{id}/help/release", "")
}

fn try_take_over(person: TestClient, id: Str) -> Reply {
  person.post("/tickets/{id}/help/take-over", "")
}

fn alerts() -> List<Text> { listed(coordinator().get("/alerts")) }

test "a counselor raises their ticket, calls for help once, and ends the call" {
  with_server(() => {
    (sam, vera, val) =
      (hire("sam", :supervisor), on_shift("vera", :volunteer), on_shift("val", :volunteer))
    id = start_talking(vera, sam, :routine)
    expect raise_ticket(vera, id, :elevated).status() == 200
    expect refusal(raise_ticket(vera, id, :routine)) == "409 less_urgent"
    expect raise_ticket(val, id, :urgent).status() == 403
    expect refusal(call_for_help(val, id)) == "409 not_yours"

    live = sam.stream("/alerts/events")
    expect live.read_for(100ms).size == 1 and alerts().is_empty()
    called = call_for_help(vera, id)
    expect live.read_for(100ms).size == 1 and alerts() == [id]
    live.close()
    expect called.is_time_near("help.called_at", 0s) and not has_field(called, "helper")
    pass(1m)
    expect call_for_help(vera, id).body == called.body

    expect refusal(end_call(val, id)) == "409 not_yours"
    expect not has_field(end_call(vera, id), "help") and alerts().is_empty()
    expect refusal(end_call(vera, id)) == "409 no_call"
  })
}

test "a counselor can call after their shift has ended, and finishing ends the call" {
  with_server(() => {
    (sam, vera) = (hire("sam", :supervisor), on_shift("vera", :volunteer, 30))
    id = start_talking(vera, sam, :routine)
    pass(1h)
    expect has_field(call_for_help(vera, id), "help")

    finish_ticket(vera, id)
    expect not has_field(ticket(id), "help")
    expect refusal(call_for_help(vera, id)) == "409 not_yours"
  })
}

test "words that are sent with a call don't stop it, and are neither saved nor logged" {
  with_server(() => {
    vera = on_shift("vera", :volunteer)
    (id, since) = (start_talking(vera, hire("ivy", :intake), :routine), checkpoint())
    words = "my-name-is-Robin"
    expect has_field(
      vera.post("/tickets/{id}/help", `{"note":"WORDS"}`.replace("WORDS", words)),
      "help",
    )
    expect count_writes_containing(words) == 0 and since.places_reached(words).is_empty()
  })
}

test "a call stays open through a handover, and is then the new counselor's to end" {
  with_server(() => {
    (vera, val) = (on_shift("vera", :volunteer, 30), on_shift("val", :volunteer))
    id = start_calling(vera, hire("ivy", :intake))
    help = ticket(id).json_at("help")
    pass(16m)
    expect try_claim(val).json_at("help") == help
    expect refusal(end_call(vera, id)) == "409 not_yours" and end_call(val, id).status() == 200
  })
}

test "a ticket that's requeued during a call never expires, whoever requeues it" {
  is_by_counselor = each(true, false)
  with_server(() => {
    (ivy, vera, val) =
      (hire("ivy", :intake), on_shift("vera", :volunteer), on_shift("val", :volunteer))
    (id, ended) = (start_calling(vera, ivy), start_calling(val, ivy))
    requeuer = if is_by_counselor { vera } else { coordinator() }
    requeued = requeuer.post("/tickets/{id}/requeue", "")
    expect requeued.text_at("urgency") == "urgent" and not has_field(requeued, "help")

    expect end_call(val, ended).status() == 200
    expect val.post("/tickets/{ended}/requeue", "").text_at("urgency") == "routine"
    pass(day * 7)
    expect listed(coordinator().get("/queue")) == [id]
    expect ticket_status(coordinator(), ended) == "expired"
  })
}

// ## Answering

test "a helper keeps the trainee whom they help, and the others pass on if there's room" {
  (has_relief, is_toms_first) = (each(true, false), each(true, false))
  with_server(() => {
    (sam, tom, tia) =
      (on_shift("sam", :supervisor), on_shift("tom", :trainee), on_shift("tia", :trainee))
    (first, second) = if is_toms_first { (tom, tia) } else { (tia, tom) }
    ids = (start_talking(first, sam, :routine), start_talking(second, sam, :routine))
    (toms, tias) = if is_toms_first { ids } else { (ids.1, ids.0) }
    sue = if has_relief { on_shift("sue", :supervisor) } else { hire("sue", :supervisor) }

    expect call_for_help(tom, toms).status() == 200
    expect answer_call(sam, toms).text_at("help.helper") == "sam" and alerts().is_empty()
    expect ticket(toms).text_at("supervisor") == "sam"
    expect ticket(tias).text_at("supervisor") == if has_relief { "sue" } else { "sam" }
    expect listed(sam.get("/queue")).is_empty()
    for supervisor in [sue, sam] {
      expect refusal(answer_call(supervisor, toms)) == "409 already_taken"
    }
  })
}

test "answering for another supervisor's trainee leaves them with that supervisor" {
  with_server(() => {
    sam = on_shift("sam", :supervisor)
    id = start_calling(on_shift("tom", :trainee), sam)
    answered = answer_call(on_shift("sue", :supervisor), id)
    expect answered.text_at("help.helper") == "sue" and answered.text_at("supervisor") == "sam"
  })
}

test "a helper is busy until the conversation is finished, and gains no strain" {
  with_server(() => {
    (sam, tom, vera) =
      (on_shift("sam", :supervisor), on_shift("tom", :trainee), on_shift("vera", :volunteer))
    id = start_calling(vera, sam)
    answered = answer_call(sam, id)
    expect availability(sam) == "helping"
      and sam.get("/me").json_at("helping_with") == answered.body
    roster = sam.get("/roster")
    expect roster.text_at("items.{listed(roster, "name").find("sam") else -1}.helping_with.id")
      == id

    urgent = add_ticket(sam, :urgent)
    expect alerts() == [urgent]
    expect refusal(try_claim(tom)) == "409 no_supervisor"
      and refusal(try_claim(sam)) == "409 helping"

    finish_ticket(vera, id)
    me = sam.get("/me")
    expect me.text_at("availability") == "available" and me.int_at("strain") == 0
    expect not has_field(me, "helping_with") and claim_ticket(tom) == urgent
  })
}

test "a helper, even one who's owed a debriefing, has no other call and no part in one" {
  with_server(() => {
    (sam, sue) = (on_shift("sam", :supervisor), on_shift("sue", :supervisor))
    for supervisor in [sam, sue] {
      _ = add_ticket(sam, :urgent)
      expect converse(supervisor, 5).status() == 200
    }

    pass(16m)
    id = start_calling(on_shift("vera", :volunteer), sam)
    other = start_calling(on_shift("val", :volunteer), sam)
    expect answer_call(sam, id).status() == 200 and availability(sam) == "helping"
    expect refusal(try_claim(sam)) == "409 helping"
    expect refusal(answer_call(sam, other)) == "409 helping"
    expect refusal(try_take_over(sam, id)) == "409 debriefing_owed"
    expect refusal(sam.post("/debriefings/{id_of(sue)}/take", "")) == "409 helping"
    expect refusal(sue.post("/debriefings/{id_of(sam)}/take", "")) == "409 helping"

    expect refusal(end_call(sue, id)) == "409 not_yours" and end_call(sam, id).status() == 200
    expect sue.post("/debriefings/{id_of(sam)}/take", "").status() == 204
    expect refusal(answer_call(sam, other)) == "409 being_debriefed"
    expect refusal(answer_call(sue, other)) == "409 giving_debriefing"
  })
}

test "a helper stays through a handover, and is freed when the ticket is requeued as urgent" {
  with_server(() => {
    (vera, val, sam) =
      (on_shift("vera", :volunteer, 30), on_shift("val", :volunteer), on_shift("sam", :supervisor))
    id = start_calling(vera, sam)
    expect answer_call(sam, id).status() == 200
    pass(16m)
    expect try_claim(val).text_at("help.helper") == "sam"

    requeued = val.post("/tickets/{id}/requeue", "")
    expect requeued.text_at("status") == "waiting" and requeued.text_at("urgency") == "urgent"
    expect not has_field(requeued, "help") and availability(sam) == "available"
    pass(3h)
    expect ticket_status(sam, id) == "waiting" and alerts() == [id]
  })
}

test "a conversation that outlasts a shift is an alert even with a helper, in its usual place" {
  with_server(() => {
    sam = on_shift("sam", :supervisor)
    ids = ["vera", "val"].map(name => start_calling(on_shift(name, :volunteer, 30), sam))
    urgent = add_ticket(sam, :urgent)
    pass(30m)
    expect alerts() == [ids[0], ids[1], urgent]
    expect answer_call(sam, ids[0]).status() == 200 and alerts() == [ids[1], urgent, ids[0]]
  })
}

test "when two supervisors answer two calls at the same time, each call gets one of them" {
  with_server(() => {
    (sam, sue) = (on_shift("sam", :supervisor), on_shift("sue", :supervisor))
    ids = ["vera", "val"].map(name => start_calling(on_shift(name, :volunteer), sam))
    tries = [(sam, ids[0]), (sue, ids[0]), (sam, ids[1]), (sue, ids[1])]
    statuses = simulate(only: [], () => {
      tasks.map(tries, ((supervisor, id)) => answer_call(supervisor, id).status())
    })

    expect statuses.sorted() == [200, 200, 409, 409]
    expect ids.map(id => ticket(id).text_at("help.helper")).sorted() == ["sam", "sue"]
  })
}

// ## Losing a helper

test "in a helper's last 15 minutes their trainee passes on, and the call is theirs until the end" {
  with_server(() => {
    sam = on_shift("sam", :supervisor, 30)
    id = start_calling(on_shift("tom", :trainee, 240), sam)
    expect answer_call(sam, id).status() == 200
    _ = on_shift("sue", :supervisor, 240)
    pass(14m)
    expect ["supervisor", "help.helper"].map(field => ticket(id).text_at(field)) == ["sam", "sam"]
    pass(2m)
    expect ["supervisor", "help.helper"].map(field => ticket(id).text_at(field)) == ["sue", "sam"]
    expect ticket_status(sam, id) == "in_conversation" and alerts().is_empty()
    pass(14m)
    expect has_field(ticket(id), "help") and not has_field(ticket(id), "helper")
    expect alerts() == [id]
  })
}

test "a call is unanswered again when its helper's shift reaches its end, or they log out" {
  with_server(() => {
    (sam, sue, vera) =
      (on_shift("sam", :supervisor, 30), on_shift("sue", :supervisor), on_shift("vera", :volunteer))
    id = start_calling(vera, sam)
    unanswered = ticket(id).body
    pass(20m)
    expect answer_call(sam, id).status() == 200
    expect refusal(try_take_over(sam, id)) == "409 shift_ending"
    pass(9m)
    live = sue.stream("/alerts/events")
    expect live.read_for(59s).size == 1 and alerts().is_empty()
    expect live.read_for(1900ms).size == 1 and alerts() == [id] and ticket(id).body == unanswered
    live.close()

    expect answer_call(sue, id).status() == 200 and alerts().is_empty()
    expect try_log_out(sue).status() == 204
    expect alerts() == [id] and ticket(id).body == unanswered
  })
}

test "a helper loses their call at their planned end, even if nothing can be saved" {
  with_server(() => {
    (sam, sue) = (on_shift("sam", :supervisor, 30), on_shift("sue", :supervisor))
    id = start_calling(on_shift("vera", :volunteer), sam)
    unanswered = ticket(id).body
    expect answer_call(sam, id).status() == 200
    set_disk_fault(:full)
    pass(30m)
    expect listed(sue.get("/roster"), "name").has("sam")  // The job couldn't end his shift.
    expect sue.get("/alerts").json_at("items.0") == unanswered
    expect not has_field(sam.get("/me"), "helping_with")

    set_disk_fault(:ok)
    expect refusal(end_call(sam, id)) == "409 not_yours"
    expect refusal(try_take_over(sam, id)) == "409 not_yours"
    if each(true, false) {
      expect plan_shift(sam, 60).text_at("availability") == "available" and alerts() == [id]
    } else {
      expect answer_call(sue, id).text_at("help.helper") == "sue"
    }
  })
}

test "however a helper's shift ends, the call is shown at once, and a new shift doesn't hide it" {
  departure = each(Departure.leaves, :runs_out, :logs_out, :is_disabled, :is_invited_again)
  is_trainee = each(false, true)
  with_server(() => {
    sam = on_shift("sam", :supervisor)
    id = start_calling(on_shift("lee", if is_trainee { :trainee } else { :volunteer }), sam)
    unanswered = ticket(id).json_at("help")
    expect answer_call(sam, id).status() == 200
    expect plan_shift(sam, 1).text_at("availability") == "helping"

    reply = try_depart(sam, departure)
    if is_trainee and departure is :leaves | :is_disabled {
      expect refusal(reply) == "409 backing_trainees" and availability(sam) == "helping"
      return
    }

    expect alerts() == [id] and ticket(id).json_at("help") == unanswered
    expect plan_shift(come_back("sam", departure, reply), 60).text_at("availability") == "available"
    expect alerts() == [id] and ticket(id).json_at("help") == unanswered
  })
}

test "a helper has to be rested, outlasts a restart, and can be released by any supervisor" {
  with_server(() => {
    (sam, vera) = (on_shift("sam", :supervisor), on_shift("vera", :volunteer))
    _ = add_ticket(sam, :urgent)
    expect converse(sam, 3).status() == 200
    id = start_calling(vera, sam)
    unanswered = ticket(id).body
    expect refusal(answer_call(sam, id)) == "409 on_break"
    pass(5m)
    answered = answer_call(sam, id)

    kill()
    start([])
    expect ticket(id).body == answered.body and answered.text_at("help.helper") == "sam"
    sue = hire("sue", :supervisor)
    for _ in 0..2 {
      expect release_call(sue, id).body == unanswered and alerts() == [id]
    }
  })
}

test "a supervisor who answers as they log out never hides the call" {
  with_server(() => {
    sam = on_shift("sam", :supervisor)
    (id, other_session) = (start_calling(on_shift("vera", :volunteer), sam), scene.log_in("sam"))
    (logged_out, _) = simulate(only: [], () => {
      tasks.all(() => try_log_out(sam).status(), () => answer_call(other_session, id))
    })

    expect logged_out == 204 and alerts() == [id]
  })
}

// ## Taking over

test "a helper takes over a routine conversation, though an urgent ticket is waiting" {
  with_server(() => {
    (sam, tom) = (on_shift("sam", :supervisor), on_shift("tom", :trainee))
    id = start_calling(tom, sam)
    expect answer_call(sam, id).status() == 200
    urgent = add_ticket(sam, :urgent)

    taken = try_take_over(sam, id)
    expect taken.text_at("urgency") == "routine" and taken.text_at("counselor") == "sam"
    expect taken.text_at("taken_over_from") == "tom"
    expect not has_field(taken, "supervisor") and not has_field(taken, "help")
    expect availability(tom) == "rating_due" and availability(sam) == "in_conversation"
    expect alerts() == [urgent]
  })
}

test "a helper can't take over until another supervisor has room for their other trainee" {
  with_server(() => {
    (sam, tom) = (on_shift("sam", :supervisor), on_shift("tom", :trainee))
    (id, tias) = (start_calling(tom, sam), start_talking(on_shift("tia", :trainee), sam, :routine))
    answered = answer_call(sam, id)
    expect refusal(try_take_over(sam, id)) == "409 backing_trainees"
    expect ticket(id).body == answered.body and availability(sam) == "helping"
    expect availability(tom) == "in_conversation"

    _ = on_shift("sue", :supervisor)
    expect try_take_over(sam, id).status() == 200 and ticket(tias).text_at("supervisor") == "sue"
  })
}

test "a take-over at the same time as a requeue leaves the caller with the helper, or urgent" {
  with_server(() => {
    (sam, vera) = (on_shift("sam", :supervisor), on_shift("vera", :volunteer))
    id = start_calling(vera, sam)
    expect answer_call(sam, id).status() == 200
    (taken, requeued) = simulate(only: [], () => {
      tasks.all(
        () => try_take_over(sam, id).status(),
        () => vera.post("/tickets/{id}/requeue", "").status(),
      )
    })

    expect (taken, requeued, ticket_status(sam, id), ticket(id).text_at("urgency")) is (
      200,
      403,
      "in_conversation",
      "routine",
    ) | (409, 200, "waiting", "urgent")
  })
}

// ## Refusals

// The replies to calling, ending, answering, releasing and taking over.
fn refusals(person: TestClient, id: Str) -> List<Text> {
  replies = [
    call_for_help(person, id),
    end_call(person, id),
    answer_call(person, id),
    release_call(person, id),
    try_take_over(person, id),
  ]
  replies.map(reply => refusal(reply))
}

test "the role is checked first, then the ticket, then its call, and then whose it is" {
  role = each(Role.all)
  with_server(() => {
    (ivy, pat) = (hire("ivy", :intake), hire("pat", role))
    (vera, sam) = (on_shift("vera", :volunteer), on_shift("sam", :supervisor))
    (talking, waiting) = (start_talking(vera, ivy, :routine), add_ticket(ivy, :routine))
    closed = add_ticket(ivy, :routine)
    expect ivy.post("/tickets/{closed}/withdraw", "").status() == 200

    allowed = match role {
      :supervisor => 5
      :volunteer | :trainee => 2
      :coordinator | :intake => 0
    }

    forbidden = List.filled(5 - allowed, Text("403 not_allowed"))
    expect refusals(pat, "unknown") == List.filled(allowed, Text("404 not_found")) + forbidden
    no_call: List<Text> = [
      "409 not_yours", "409 no_call", "409 no_call", "409 no_call", "409 no_call",
    ]
    for id in [talking, waiting, closed] {
      expect refusals(pat, id) == no_call[..allowed] + forbidden
    }

    if role is :supervisor {
      expect call_for_help(vera, talking).status() == 200
      expect refusal(answer_call(pat, talking)) == "409 off_shift"
      expect refusal(try_take_over(pat, talking)) == "409 not_yours"
      expect answer_call(sam, talking).status() == 200
      expect refusal(try_take_over(pat, talking)) == "409 not_yours"
      expect refusal(call_for_help(sam, talking)) == "409 not_yours"
    }
  })
}
