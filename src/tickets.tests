import tasks
import server/scenarios { checkpoint, count_writes_containing, day, kill, start }
import ./scene {
  add_ticket, claim_ticket, coordinator, finish_ticket, hire, listed, on_shift, pass, raise_ticket,
  refusal, ticket_status, with_server,
}
import ./state { Role }

with scenarios

test "the queue is in order of urgency, and then of arrival" {
  with_server(() => {
    ivy = hire("ivy", :intake)
    urgencies: List<Urgency> = [:routine, :urgent, :elevated, :routine, :urgent]
    ids = urgencies.map(urgency => add_ticket(ivy, urgency))
    expect listed(ivy.get("/queue")) == [ids[1], ids[4], ids[2], ids[0], ids[3]]
  })
}

test "what a caller said is refused, and is neither saved nor logged" {
  with_server(() => {
    (ivy, since) = (hire("ivy", :intake), checkpoint())
    words = "my-name-is-Robin"
    for body in [
      `{"urgency":"urgent","note":"WORDS"}`,
      `{"urgency":"urgent","WORDS":1}`,
      `{"urgency":"WORDS"}`,
    ] {
      expect ivy.post("/tickets", body.replace("WORDS", words)).status() == 400
    }

    expect listed(ivy.get("/queue")).is_empty()
    expect count_writes_containing(words) == 0 and since.places_reached(words).is_empty()
  })
}

test "a caller's number that's sent in place of a ticket's id isn't logged" {
  with_server(() => {
    (ivy, since) = (hire("ivy", :intake), checkpoint())
    expect ivy.post("/tickets/07700900123/withdraw", "").status() == 404
    expect since.places_reached("07700900123").is_empty()
  })
}

test "whatever fails, an acknowledged ticket is kept, and a retry doesn't add it twice" {
  with_server(() => {
    ivy = hire("ivy", :intake)
    clients = ["a", "b", "c"].map(key => ivy.with_header("idempotency-key", key))
    body = `{"urgency":"urgent"}`
    replies = simulate(() => tasks.map(clients, client => client.post("/tickets", body)))

    saved = listed(ivy.get("/queue"))
    for reply in replies {
      if reply.end is :status(201) { expect saved.has(reply.text_at("id")) }
    }

    for client in clients { expect client.post("/tickets", body).status() == 201 }
    expect listed(ivy.get("/queue")).size == 3
  })
}

test "routine and elevated tickets expire, and an urgent one never does" {
  with_server(() => {
    ivy = hire("ivy", :intake)
    ids = Urgency.all.map(urgency => add_ticket(ivy, urgency))
    pass(59m)
    expect listed(ivy.get("/queue")) == ids
    pass(2m)
    expect ids.map(id => ticket_status(ivy, id)) == ["waiting", "waiting", "expired"]
    pass(1h)
    expect ids.map(id => ticket_status(ivy, id)) == ["waiting", "expired", "expired"]

    kill()
    start([])
    pass(day * 3650)
    later = scene.log_in("ivy")
    expect listed(later.get("/queue")) == [ids[0]]
    expect later.get("/tickets/{ids[1]}").status() == 404
  })
}

test "a closed ticket is deleted after 30 days" {
  with_server(() => {
    ivy = hire("ivy", :intake)
    id = add_ticket(ivy, :routine)
    expect ivy.post("/tickets/{id}/withdraw", "").status() == 200
    pass(day * 30 - 1h)
    cora = coordinator()
    expect ticket_status(cora, id) == "withdrawn"
    pass(2h)
    expect refusal(cora.get("/tickets/{id}")) == "404 not_found"
  })
}

test "a raised ticket keeps its place by arrival, and can't be lowered again" {
  with_server(() => {
    ivy = hire("ivy", :intake)
    (first, second) = (add_ticket(ivy, :routine), add_ticket(ivy, :urgent))
    expect raise_ticket(ivy, first, :urgent).status() == 200
    expect refusal(raise_ticket(ivy, first, :routine)) == "409 less_urgent"
    pass(3h)
    expect listed(ivy.get("/queue")) == [first, second]
  })
}

test "a volunteer or a trainee can raise only the ticket that they're talking on" {
  role = each(Role.volunteer, :trainee)
  with_server(() => {
    (sam, lee) = (on_shift("sam", :supervisor), on_shift("lee", role))
    (own, others) = (add_ticket(sam, :routine), add_ticket(sam, :routine))
    waiting = add_ticket(sam, :routine)
    expect claim_ticket(lee) == own and claim_ticket(on_shift("val", :volunteer)) == others
    expect raise_ticket(lee, own, :elevated).text_at("urgency") == "elevated"
    expect refusal(raise_ticket(lee, own, :routine)) == "409 less_urgent"

    finish_ticket(lee, own)
    for id in [own, others, waiting, "unknown"] {
      expect refusal(raise_ticket(lee, id, :urgent)) == "403 not_allowed"
    }
  })
}

test "only a supervisor can withdraw an urgent ticket" {
  with_server(() => {
    (ivy, sam) = (hire("ivy", :intake), hire("sam", :supervisor))
    (routine, urgent) = (add_ticket(ivy, :routine), add_ticket(ivy, :urgent))
    expect ivy.post("/tickets/{routine}/withdraw", "").text_at("status") == "withdrawn"
    expect refusal(ivy.post("/tickets/{routine}/withdraw", "")) == "409 not_waiting"
    expect refusal(raise_ticket(ivy, routine, :urgent)) == "409 closed"
    expect refusal(ivy.post("/tickets/{urgent}/withdraw", "")) == "403 not_allowed"
    expect sam.post("/tickets/{urgent}/withdraw", "").text_at("status") == "withdrawn"
    expect listed(ivy.get("/queue")).is_empty()
  })
}
