import tasks
import server/scenarios { power_loss, start }
import ./scene {
  add_ticket, availability, claim_ticket, converse, coordinator, debrief, finish_ticket, hire,
  id_of, listed, on_shift, pass, plan_shift, rate_ticket, refusal, start_talking, ticket_status,
  try_claim, try_leave, with_server,
}

with scenarios

test "a volunteer on shift gets the most urgent ticket, one at a time" {
  with_server(() => {
    (ivy, vera, vic) = (hire("ivy", :intake), on_shift("vera", :volunteer), hire("vic", :volunteer))
    expect refusal(try_claim(vera)) == "409 nothing_waiting"

    (routine, urgent) = (add_ticket(ivy, :routine), add_ticket(ivy, :urgent))
    expect refusal(try_claim(vic)) == "409 off_shift"
    expect claim_ticket(vera) == urgent
    expect refusal(try_claim(vera)) == "409 in_conversation"

    power_loss()
    start([])
    expect vera.get("/me").text_at("ticket.id") == urgent
    expect ivy.get("/tickets/{urgent}").text_at("counselor") == "vera"
    expect refusal(vic.post("/tickets/{urgent}/finish", "")) == "409 not_yours"
    finish_ticket(vera, urgent)
    expect listed(ivy.get("/queue")) == [routine]
  })
}

test "when volunteers claim at the same time, each ticket and each volunteer is matched once" {
  with_server(() => {
    ivy = hire("ivy", :intake)
    volunteers = ["vera", "vic", "val"].map(name => on_shift(name, :volunteer))
    ids = [add_ticket(ivy, :urgent), add_ticket(ivy, :routine)]
    replies = simulate(only: [], () => tasks.map_index(6, i => try_claim(volunteers[i / 2])))

    given = replies.filter(reply => reply.status() == 200)
    expect replies.count(reply => reply.status() == 409) == 4
    expect given.map(reply => reply.text_at("id")).sorted() == ids
    expect given[0].text_at("counselor") != given[1].text_at("counselor")
  })
}

test "a conversation isn't cut off by its ticket's age or by the end of a shift" {
  with_server(() => {
    (ivy, vera) = (hire("ivy", :intake), on_shift("vera", :volunteer, 60))
    id = start_talking(vera, ivy, :routine)
    expect refusal(try_leave(vera)) == "409 in_conversation"
    pass(2h)
    expect availability(vera) == "in_conversation"
    finish_ticket(vera, id)
    pass(2m)
    expect listed(coordinator().get("/roster")).is_empty()
  })
}

test "a requeued ticket gets its old place back, and a new time to expire in" {
  with_server(() => {
    (ivy, vera, vic) =
      (hire("ivy", :intake), on_shift("vera", :volunteer), on_shift("vic", :volunteer))
    first = start_talking(vera, ivy, :routine)
    pass(50m)
    second = add_ticket(ivy, :routine)
    expect refusal(vic.post("/tickets/{first}/requeue", "")) == "403 not_allowed"
    expect vera.post("/tickets/{first}/requeue", "").status() == 200
    pass(50m)
    expect listed(ivy.get("/queue")) == [first, second]

    expect claim_ticket(vic) == first
    expect coordinator().post("/tickets/{first}/requeue", "").status() == 200
    expect ticket_status(ivy, first) == "waiting"
    expect refusal(coordinator().post("/tickets/{first}/requeue", "")) == "409 not_in_conversation"
  })
}

test "each conversation is rated once, and followed by a break" {
  with_server(() => {
    (ivy, vera) = (hire("ivy", :intake), on_shift("vera", :volunteer))
    (first, second) = (add_ticket(ivy, :urgent), add_ticket(ivy, :urgent))
    expect claim_ticket(vera) == first
    expect refusal(rate_ticket(vera, first, 4)) == "409 nothing_to_rate"
    finish_ticket(vera, first)
    expect refusal(try_claim(vera)) == "409 rating_due"
    expect vera.get("/me").text_at("unrated_ticket") == first

    for heaviness in [0, 6] { expect rate_ticket(vera, first, heaviness).status() == 400 }
    expect rate_ticket(vera, first, 4).int_at("strain") == 35
    expect refusal(rate_ticket(vera, first, 1)) == "409 nothing_to_rate"
    pass(9m)
    expect refusal(try_claim(vera)) == "409 on_break"
    pass(2m)
    expect claim_ticket(vera) == second

    pass(1h)
    expect vera.get("/me").int_at("strain") == 30
  })
}

test "a new shift doesn't cut a break short" {
  with_server(() => {
    (ivy, vera) = (hire("ivy", :intake), on_shift("vera", :volunteer))
    for _ in 0..2 { _ = add_ticket(ivy, :urgent) }
    expect converse(vera, 3).text_at("availability") == "on_break"
    expect try_leave(vera).status() == 204
    expect plan_shift(vera, 60).text_at("availability") == "on_break"
  })
}

// ## Supervisors' claims

test "a supervisor takes only urgent tickets, and recovers like anyone else" {
  with_server(() => {
    (sam, sue) = (on_shift("sam", :supervisor), on_shift("sue", :supervisor))
    _ = add_ticket(sam, :elevated)
    expect refusal(try_claim(sam)) == "409 nothing_urgent"

    for supervisor in [sam, sue] {
      _ = add_ticket(sam, :urgent)
      expect converse(supervisor, 5).text_at("availability") == "debriefing_owed"
    }

    expect refusal(sue.post("/debriefings/{id_of(sam)}/take", "")) == "409 on_break"
    pass(16m)
    expect refusal(sam.post("/debriefings/{id_of(sam)}/take", "")) == "409 own_debriefing"
    debrief(sue, sam)
    debrief(sam, sue)
  })
}

test "a supervisor can't take a ticket if that would leave a trainee alone" {
  with_server(() => {
    (sam, tia) = (on_shift("sam", :supervisor), on_shift("tia", :trainee))
    ids = List.filled_by(2, _ => add_ticket(sam, :urgent))
    _ = claim_ticket(tia)
    expect refusal(try_claim(sam)) == "409 backing_trainees"
    expect listed(sam.get("/alerts")) == [ids[1]]

    _ = on_shift("sue", :supervisor)
    expect claim_ticket(sam) == ids[1]
    expect tia.get("/me").text_at("ticket.supervisor") == "sue"
  })
}

test "a supervisor can take over from their own trainee" {
  with_server(() => {
    (sam, tia) = (on_shift("sam", :supervisor), on_shift("tia", :trainee))
    _ = add_ticket(sam, :urgent)
    _ = claim_ticket(tia)
    _ = plan_shift(tia, 5)
    expect try_claim(sam).text_at("taken_over_from") == "tia"
  })
}
