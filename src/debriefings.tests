import tasks
import server/scenarios { TestClient, day, kill, start }
import ./scene {
  add_ticket, availability, claim_ticket, converse, debrief, finish_ticket, hire, id_of, listed,
  on_shift, pass, plan_shift, rate_ticket, refusal, try_claim, with_server,
}

with scenarios

// Returns a volunteer who is owed a debriefing, and leaves an urgent ticket waiting.
fn shaken_volunteer() -> TestClient {
  (ivy, vera) = (hire("ivy", :intake), on_shift("vera", :volunteer))
  for _ in 0..2 { _ = add_ticket(ivy, :urgent) }
  expect converse(vera, 5).text_at("availability") == "debriefing_owed"
  vera
}

test "a debriefing is owed until it's done, however long that takes" {
  with_server(() => {
    vera = shaken_volunteer()
    kill()
    start([])
    pass(day * 7)
    expect plan_shift(vera, 60).status() == 200
    expect refusal(try_claim(vera)) == "409 debriefing_owed"

    (sam, job) = (hire("sam", :supervisor), "/debriefings/{id_of(vera)}")
    expect listed(sam.get("/debriefings"), "name") == ["vera"]
    expect refusal(sam.post("{job}/take", "")) == "409 off_shift"
    expect plan_shift(sam, 60).status() == 200
    expect refusal(sam.post("{job}/finish", "")) == "409 not_yours"
    expect sam.post("{job}/take", "").status() == 204
    expect refusal(try_claim(vera)) == "409 debriefing_owed"
    expect sam.post("{job}/finish", "").status() == 204
    expect try_claim(vera).status() == 200
  })
}

test "a debriefing doesn't cut the break short" {
  with_server(() => {
    vera = shaken_volunteer()
    debrief(on_shift("sam", :supervisor), vera)
    expect availability(vera) == "on_break"
  })
}

test "a volunteer can ask for a debriefing after any conversation" {
  with_server(() => {
    (ivy, vera) = (hire("ivy", :intake), on_shift("vera", :volunteer))
    id = add_ticket(ivy, :routine)
    finish_ticket(vera, claim_ticket(vera))
    rated = vera.post("/tickets/{id}/rating", `{"heaviness":1,"wants_debriefing":true}`)
    expect rated.text_at("availability") == "debriefing_owed"
  })
}

test "a job goes back on the list when it's released, or its supervisor's shift ends" {
  with_server(() => {
    job = "/debriefings/{id_of(shaken_volunteer())}"
    (sam, sue) = (on_shift("sam", :supervisor), on_shift("sue", :supervisor, 30))
    expect sam.post("{job}/take", "").status() == 204
    expect sue.post("{job}/release", "").status() == 204
    expect sue.post("{job}/take", "").status() == 204
    expect listed(sam.get("/debriefings"), "taken_by") == ["sue"]
    pass(31m)
    expect sam.post("{job}/take", "").status() == 204
  })
}

test "when two supervisors take a job at the same time, one gets it" {
  with_server(() => {
    job = "/debriefings/{id_of(shaken_volunteer())}"
    supervisors = ["sam", "sue"].map(name => on_shift(name, :supervisor))
    statuses = simulate(only: [], () => {
      tasks.map(supervisors, supervisor => supervisor.post("{job}/take", "").status())
    })

    expect statuses.sorted() == [204, 409]
  })
}

test "whatever fails, a heavy rating is never saved without its debriefing" {
  with_server(() => {
    (ivy, vera) = (hire("ivy", :intake), on_shift("vera", :volunteer))
    id = add_ticket(ivy, :urgent)
    finish_ticket(vera, claim_ticket(vera))
    reply = simulate(() => rate_ticket(vera, id, 5))

    status = availability(vera)
    expect status == "debriefing_owed" or (status == "rating_due" and reply.end is not :status(200))
  })
}
