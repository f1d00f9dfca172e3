import server/scenarios { wait }
import ./scene {
  add_ticket, claim_ticket, converse, hire, listed, on_shift, pass, plan_shift, with_server,
}

with scenarios

test "urgent tickets beyond those that people are free for are shown at once" {
  with_server(() => {
    (ivy, sam) = (hire("ivy", :intake), hire("sam", :supervisor))
    _ = add_ticket(ivy, :elevated)
    (first, second) = (add_ticket(ivy, :urgent), add_ticket(ivy, :urgent))
    expect listed(sam.get("/alerts")) == [first, second]

    vera = on_shift("vera", :volunteer)
    expect listed(sam.get("/alerts")) == [second]
    vic = on_shift("vic", :volunteer)
    expect listed(sam.get("/alerts")).is_empty()

    _ = converse(vera, 1)
    expect vic.delete("/me/shift").status() == 204
    expect listed(sam.get("/alerts")) == [second]
  })
}

test "trainees count only as far as supervisors have room for them" {
  with_server(() => {
    (ivy, sam) = (hire("ivy", :intake), hire("sam", :supervisor))
    for name in ["tia", "tom", "tess"] { _ = on_shift(name, :trainee) }
    ids = List.filled_by(3, _ => add_ticket(ivy, :urgent))
    expect listed(sam.get("/alerts")) == ids
    _ = plan_shift(sam, 60)
    expect listed(sam.get("/alerts")) == [ids[2]]
  })
}

test "a ticket that a free volunteer doesn't claim is shown after two minutes" {
  with_server(() => {
    (sam, _) = (hire("sam", :supervisor), on_shift("vera", :volunteer))
    id = add_ticket(sam, :urgent)
    pass(119s)
    expect listed(sam.get("/alerts")).is_empty()
    wait(1s)
    expect listed(sam.get("/alerts")) == [id]
  })
}

test "an urgent conversation that nobody can take over is shown" {
  with_server(() => {
    (sam, vera) = (hire("sam", :supervisor), on_shift("vera", :volunteer))
    id = add_ticket(sam, :urgent)
    _ = claim_ticket(vera)
    _ = plan_shift(vera, 5)
    expect listed(sam.get("/alerts")) == [id]
  })
}

test "a supervisor's stream hears of an alert at once, and is reminded until it's gone" {
  with_server(() => {
    (ivy, sam) = (hire("ivy", :intake), hire("sam", :supervisor))
    expect ivy.stream("/alerts/events").response.status() == 403

    live = sam.stream("/alerts/events")
    expect live.read_for(1s).size == 1
    _ = add_ticket(ivy, :routine)
    expect live.read_for(5s).is_empty()

    id = add_ticket(ivy, :urgent)
    expect live.read_for(100ms).size == 1
    expect live.read_for(1m).size == 2
    expect sam.post("/tickets/{id}/withdraw", "").status() == 200
    expect live.read_for(1m).size == 1
    live.close()
  })
}
