import tasks
import server/scenarios { TestClient }
import ./scene {
  add_ticket, availability, claim_ticket, converse, finish_ticket, hire, id_of, on_shift, pass,
  refusal, try_claim, with_server,
}

with scenarios

// Returns three trainees who are on shift, with more than enough tickets for them.
fn three_trainees() -> List<TestClient> {
  ivy = hire("ivy", :intake)
  for _ in 0..5 { _ = add_ticket(ivy, :urgent) }
  ["tia", "tom", "tess"].map(name => on_shift(name, :trainee))
}

fn backer(trainee: TestClient) -> Text { trainee.get("/me").text_at("ticket.supervisor") }

test "a trainee gets a conversation only while a supervisor has room" {
  with_server(() => {
    trainees = three_trainees()
    expect refusal(try_claim(trainees[0])) == "409 no_supervisor"

    sam = on_shift("sam", :supervisor)
    first = claim_ticket(trainees[0])
    expect try_claim(trainees[1]).text_at("supervisor") == "sam"
    expect sam.get("/me").int_at("trainees_backed") == 2
    expect availability(trainees[2]) == "no_supervisor"
    finish_ticket(trainees[0], first)
    expect try_claim(trainees[2]).text_at("supervisor") == "sam"
  })
}

test "trainees are spread over the supervisors" {
  with_server(() => {
    trainees = three_trainees()
    for name in ["sam", "sue"] { _ = on_shift(name, :supervisor) }
    backers = trainees[..2].map(trainee => try_claim(trainee).text_at("supervisor"))
    expect backers.sorted() == ["sam", "sue"]
  })
}

test "a supervisor can leave only if another takes their trainees" {
  with_server(() => {
    (tia, sam) = (three_trainees()[0], on_shift("sam", :supervisor, 60))
    _ = claim_ticket(tia)
    expect refusal(sam.delete("/me/shift")) == "409 backing_trainees"
    pass(2h)
    expect backer(tia) == "sam"

    sue = on_shift("sue", :supervisor)
    pass(2m)
    expect backer(tia) == "sue"
    _ = on_shift("sid", :supervisor)
    expect sue.delete("/me/shift").status() == 204
    expect backer(tia) == "sid"
  })
}

test "a supervisor who has a debriefing to give keeps their trainees, and gets no more" {
  with_server(() => {
    (trainees, sam) = (three_trainees(), on_shift("sam", :supervisor))
    _ = converse(trainees[0], 5)
    _ = claim_ticket(trainees[1])
    expect sam.post("/debriefings/{id_of(trainees[0])}/take", "").status() == 204
    expect backer(trainees[1]) == "sam"
    expect refusal(try_claim(trainees[2])) == "409 no_supervisor"
  })
}

test "trainees who claim as their supervisor leaves are neither too many nor alone" {
  with_server(() => {
    (trainees, sam) = (three_trainees(), on_shift("sam", :supervisor))
    statuses = simulate(only: [], () => tasks.map_index(4, i => {
      if i == 0 { sam.delete("/me/shift").status() } else { try_claim(trainees[i - 1]).status() }
    }))

    expect statuses.sorted() == [204, 409, 409, 409] or statuses.sorted() == [200, 200, 409, 409]
  })
}
