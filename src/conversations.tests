import tasks
import server/scenarios { power_loss, start }
import ./scene {
  add_ticket, availability, claim_ticket, coordinator, finish_ticket, hire, listed, on_shift, pass,
  refusal, ticket_status, try_claim, with_server,
}

with scenarios

test "a volunteer on shift gets the most urgent ticket, one at a time" {
  with_server(() => {
    (ivy, vera, vic) = (hire("ivy", :intake), on_shift("vera", :volunteer), hire("vic", :volunteer))
    expect refusal(try_claim(vera)) == "409 nothing_waiting"

    (routine, urgent) = (add_ticket(ivy, :routine), add_ticket(ivy, :urgent))
    expect refusal(try_claim(vic)) == "409 off_shift"
    expect claim_ticket(vera) == urgent
    expect refusal(try_claim(vera)) == "409 in_conversation"

    power_loss()
    start([])
    expect vera.get("/me").text_at("ticket.id") == urgent
    expect ivy.get("/tickets/{urgent}").text_at("counselor") == "vera"
    expect refusal(vic.post("/tickets/{urgent}/finish", "")) == "409 not_yours"
    finish_ticket(vera, urgent)
    expect listed(ivy.get("/queue")) == [routine]
  })
}

test "when volunteers claim at the same time, each ticket and each volunteer is matched once" {
  with_server(() => {
    ivy = hire("ivy", :intake)
    volunteers = ["vera", "vic", "val"].map(name => on_shift(name, :volunteer))
    ids = [add_ticket(ivy, :urgent), add_ticket(ivy, :routine)]
    replies = simulate(only: [], () => tasks.map_index(6, i => try_claim(volunteers[i / 2])))

    given = replies.filter(reply => reply.status() == 200)
    expect replies.count(reply => reply.status() == 409) == 4
    expect given.map(reply => reply.text_at("id")).sorted() == ids
    expect given[0].text_at("counselor") != given[1].text_at("counselor")
  })
}

test "a conversation isn't cut off by its ticket's age or by the end of a shift" {
  with_server(() => {
    (ivy, vera) = (hire("ivy", :intake), on_shift("vera", :volunteer, 60))
    id = add_ticket(ivy, :routine)
    expect claim_ticket(vera) == id
    expect refusal(vera.delete("/me/shift")) == "409 in_conversation"
    pass(2h)
    expect availability(vera) == "in_conversation"
    finish_ticket(vera, id)
    pass(2m)
    expect listed(coordinator().get("/roster")).is_empty()
  })
}

test "a requeued ticket gets its old place back, and a new time to expire in" {
  with_server(() => {
    (ivy, vera, vic) =
      (hire("ivy", :intake), on_shift("vera", :volunteer), on_shift("vic", :volunteer))
    first = add_ticket(ivy, :routine)
    expect claim_ticket(vera) == first
    pass(50m)
    second = add_ticket(ivy, :routine)
    expect refusal(vic.post("/tickets/{first}/requeue", "")) == "403 not_allowed"
    expect vera.post("/tickets/{first}/requeue", "").status() == 200
    pass(50m)
    expect listed(ivy.get("/queue")) == [first, second]

    expect claim_ticket(vic) == first
    expect coordinator().post("/tickets/{first}/requeue", "").status() == 200
    expect ticket_status(ivy, first) == "waiting"
    expect refusal(coordinator().post("/tickets/{first}/requeue", "")) == "409 not_in_conversation"
  })
}
