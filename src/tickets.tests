import tasks
import server/scenarios { checkpoint, count_writes_containing }
import ./scene { add_ticket, hire, listed, with_server }

with scenarios

test "the queue is in order of urgency, and then of arrival" {
  with_server(() => {
    ivy = hire("ivy", :intake)
    urgencies: List<Urgency> = [:routine, :urgent, :elevated, :routine, :urgent]
    ids = urgencies.map(urgency => add_ticket(ivy, urgency))
    expect listed(ivy.get("/queue")) == [ids[1], ids[4], ids[2], ids[0], ids[3]]
  })
}

test "what a caller said is refused, and is neither saved nor logged" {
  with_server(() => {
    (ivy, since) = (hire("ivy", :intake), checkpoint())
    words = "my-name-is-Robin"
    for body in [`{"urgency":"urgent","note":"WORDS"}`, `{"urgency":"WORDS"}`] {
      expect ivy.post("/tickets", body.replace("WORDS", words)).status() == 400
    }

    expect listed(ivy.get("/queue")).is_empty()
    expect count_writes_containing(words) == 0 and since.places_reached(words).is_empty()
  })
}

test "whatever fails, an acknowledged ticket is kept, and a retry doesn't add it twice" {
  with_server(() => {
    ivy = hire("ivy", :intake)
    clients = ["a", "b", "c"].map(key => ivy.with_header("idempotency-key", key))
    body = `{"urgency":"urgent"}`
    replies = simulate(() => tasks.map(clients, client => client.post("/tickets", body)))

    saved = listed(ivy.get("/queue"))
    for reply in replies {
      if reply.end is :status(201) { expect saved.has(reply.text_at("id")) }
    }

    for client in clients { expect client.post("/tickets", body).status() == 201 }
    expect listed(ivy.get("/queue")).size == 3
  })
}
