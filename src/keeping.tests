import tasks
import server/scenarios { Reply, TestClient, kill, start }
import ./scene {
  add_ticket, answer_call, call_for_help, claim_ticket, coordinator, has_field, hire, id_of, keep,
  listed, log_in, on_shift, pass, plan_shift, rate_ticket, refusal, start_talking, stop_keeping,
  ticket, try_claim, try_invite_again, try_log_out, with_server,
}
import ./state { Urgency }

with scenarios

// Returns the status of the ticket in a reply, and then any `is_kept`.
fn standing(reply: Reply) -> Text {
  status = reply.text_at("status")
  if has_field(reply, "is_kept") { "{status}, is_kept {reply.json_at("is_kept")}" } else { status }
}

const kept = "in_conversation, is_kept true"

// Adds a ticket, which this counselor claims and keeps, and returns its id.
fn start_keeping(counselor: TestClient, intake: TestClient, urgency: Urgency) -> Text {
  id = add_ticket(intake, urgency)
  expect claim_ticket(counselor) == id and standing(keep(counselor, id)) == kept
  id
}

test "a kept conversation stays out of the queue, and doesn't lengthen the shift" {
  with_server(() => {
    (ivy, val) = (hire("ivy", :intake), on_shift("val", :volunteer, 240))
    vera = on_shift("vera", :volunteer, 30)
    shift_ends = vera.get("/me").text_at("shift_ends")
    id = start_keeping(vera, ivy, :urgent)
    expect vera.get("/me").text_at("shift_ends") == shift_ends

    routine = add_ticket(ivy, :routine)
    pass(20m)
    expect standing(ticket(id)) == kept and listed(ivy.get("/queue")) == [routine]
    expect claim_ticket(val) == routine

    expect standing(vera.post("/tickets/{id}/finish", "")) == "finished"
    expect rate_ticket(vera, id, 1).status() == 200
    pass(3m)
    expect refusal(try_claim(vera)) == "409 shift_ending"
  })
}

test "keeping a conversation that needs a handover takes it out of the alerts and the demand" {
  with_server(() => {
    (sam, vera) = (hire("sam", :supervisor), on_shift("vera", :volunteer, 30))
    id = start_talking(vera, sam, :urgent)
    pass(18m)
    expect standing(ticket(id)) == "needs_handover" and listed(sam.get("/alerts")) == [id]
    expect sam.get("/demand").int_at("shortfall") == 1
    live = sam.stream("/alerts/events")
    expect live.read_for(100ms).size == 1 and live.read_for(2s).is_empty()

    first = keep(vera, id)
    expect standing(first) == kept and live.read_for(100ms).size == 1
    live.close()
    expect listed(sam.get("/queue")).is_empty() and listed(sam.get("/alerts")).is_empty()
    demand = sam.get("/demand")
    expect demand.json_at("is_overloaded") == "false"
    for count in ["shortfall", "alerts", "queued.urgent"] { expect demand.int_at(count) == 0 }

    again = keep(vera, id)
    expect again.status() == 200 and again.body == first.body
  })
}

test "taking a keeping back puts a ticket that's due a handover in its old place" {
  with_server(() => {
    (ivy, vera) = (hire("ivy", :intake), on_shift("vera", :volunteer, 30))
    (id, second) = (start_keeping(vera, ivy, :routine), add_ticket(ivy, :routine))
    pass(20m)
    for _ in 0..2 {
      expect standing(stop_keeping(vera, id)) == "needs_handover"
      expect listed(ivy.get("/queue")) == [id, second]
    }

    taken = try_claim(on_shift("val", :volunteer, 240))
    expect taken.text_at("id") == id and taken.text_at("taken_over_from") == "vera"
    expect refusal(keep(vera, id)) == "409 not_yours"
  })
}

test "after a keeping is taken back early, the handover comes at its usual time" {
  with_server(() => {
    (ivy, vera) = (hire("ivy", :intake), on_shift("vera", :volunteer, 30))
    id = start_keeping(vera, ivy, :routine)
    pass(14m)
    expect standing(stop_keeping(vera, id)) == "in_conversation"
    pass(61s)
    expect standing(ticket(id)) == "needs_handover"
  })
}

test "a keeping outlasts a shorter shift and a restart, but not logging out or a new invitation" {
  logs_out = each(true, false)
  with_server(() => {
    (vera, val) = (on_shift("vera", :volunteer, 240), on_shift("val", :volunteer, 240))
    id = start_keeping(vera, hire("ivy", :intake), :elevated)
    expect plan_shift(vera, 10).json_at("ticket.is_kept") == "true" and standing(ticket(id)) == kept
    kill()
    start([])
    expect standing(ticket(id)) == kept and refusal(try_claim(val)) == "409 nothing_waiting"

    if logs_out {
      expect try_log_out(vera).status() == 204
    } else {
      expect try_invite_again(coordinator(), id_of(vera)).status() == 200
    }

    expect standing(ticket(id)) == "needs_handover" and claim_ticket(val) == id
  })
}

test "after logging out, a conversation is kept again only by a new choice" {
  with_server(() => {
    (sam, vera) = (hire("sam", :supervisor), on_shift("vera", :volunteer))
    id = start_keeping(vera, sam, :urgent)
    expect try_log_out(vera).status() == 204
    back = log_in("vera")
    expect standing(keep(back, id)) == kept and listed(sam.get("/alerts")) == [id]

    expect try_log_out(back).status() == 204 and standing(ticket(id)) == "needs_handover"
    expect plan_shift(log_in("vera"), 60).status() == 200
    expect standing(ticket(id)) == "in_conversation"
  })
}

test "requeueing ends a keeping, and the next counselor doesn't inherit it" {
  with_server(() => {
    sam = hire("sam", :supervisor)
    id = start_keeping(on_shift("vera", :volunteer, 240), sam, :routine)
    requeued = sam.post("/tickets/{id}/requeue", "")
    expect standing(requeued) == "waiting" and requeued.text_at("urgency") == "routine"

    expect standing(try_claim(on_shift("val", :volunteer, 20))) == "in_conversation"
    pass(6m)
    expect standing(ticket(id)) == "needs_handover"
  })
}

test "a helper can take a kept conversation over, and then keep it themselves" {
  with_server(() => {
    (sam, vera) = (on_shift("sam", :supervisor, 240), on_shift("vera", :volunteer, 240))
    id = add_ticket(sam, :routine)
    expect call_for_help(vera, claim_ticket(vera)).status() == 200
    expect answer_call(sam, id).status() == 200
    reply = keep(vera, id)
    expect standing(reply) == kept and reply.text_at("help.helper") == "sam"

    taken = sam.post("/tickets/{id}/help/take-over", "")
    expect standing(taken) == "in_conversation" and taken.text_at("counselor") == "sam"
    expect standing(keep(sam, id)) == kept
    expect plan_shift(sam, 10).status() == 200 and standing(ticket(id)) == kept
  })
}

test "both routes refuse a role first, then an unknown ticket, and then all but its counselor" {
  method = each("POST", "DELETE")
  with_server(() => {
    (ivy, sam) = (hire("ivy", :intake), on_shift("sam", :supervisor, 240))
    (tom, vera) = (on_shift("tom", :trainee, 240), on_shift("vera", :volunteer, 240))
    (toms, waiting) = (add_ticket(ivy, :routine), add_ticket(ivy, :routine))
    expect claim_ticket(tom) == toms
    for id in [toms, waiting, "unknown"] {
      for person in [tom, ivy, coordinator()] {
        expect refusal(person.call(method, "/tickets/{id}/keep", "")) == "403 not_allowed"
      }

      for person in [sam, vera] {
        expect refusal(person.call(method, "/tickets/{id}/keep", ""))
          == if id == "unknown" { "404 not_found" } else { "409 not_yours" }
      }
    }
  })
}

test "a kept conversation is an alert once its shift has ended, and still can't be claimed" {
  urgency = each(Urgency.all)
  with_server(() => {
    (sam, val) = (on_shift("sam", :supervisor), on_shift("val", :volunteer))
    vera = on_shift("vera", :volunteer, 30)
    id = start_keeping(vera, sam, urgency)
    pass(29m)
    live = sam.stream("/alerts/events")
    expect live.read_for(59s).size == 1 and listed(sam.get("/alerts")).is_empty()
    expect live.read_for(2s).size == 1 and listed(sam.get("/alerts")) == [id]
    live.close()

    pass(3h)
    expect standing(ticket(id)) == kept and listed(sam.get("/alerts")) == [id]
    demand = sam.get("/demand")
    expect demand.int_at("alerts") == 1 and demand.int_at("queued.{urgency}") == 0
    for person in [sam, val] { expect refusal(try_claim(person)) == "409 nothing_waiting" }

    expect plan_shift(vera, 5).status() == 200
    expect standing(ticket(id)) == kept and listed(sam.get("/alerts")).is_empty()
  })
}

test "a kept conversation's unanswered call for help is an alert" {
  with_server(() => {
    (sam, vera) = (hire("sam", :supervisor), on_shift("vera", :volunteer))
    id = start_keeping(vera, sam, :routine)
    expect standing(call_for_help(vera, id)) == kept and listed(sam.get("/alerts")) == [id]
  })
}

test "a conversation that's kept as it's claimed ends up with one of the two" {
  with_server(() => {
    (vera, val) = (on_shift("vera", :volunteer), on_shift("val", :volunteer))
    id = add_ticket(hire("ivy", :intake), :urgent)
    expect claim_ticket(vera) == id and plan_shift(vera, 5).status() == 200
    statuses = simulate(only: [], () => {
      tasks.all(() => keep(vera, id).status(), () => try_claim(val).status())
    })

    shown = ticket(id)
    outcome = (statuses, shown.text_at("counselor"), standing(shown))
    expect outcome == ((200, 409), "vera", kept)
      or outcome == ((409, 200), "val", "in_conversation")
  })
}
