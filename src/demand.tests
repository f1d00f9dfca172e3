import server/scenarios
import ./scene {
  add_ticket, claim_ticket, converse, coordinator, hire, listed, on_shift, pass, plan_shift,
  try_log_out, with_server,
}

with scenarios

test "the coordinator sees when demand exceeds the people available, and why" {
  with_server(() => {
    (cora, ivy) = (coordinator(), hire("ivy", :intake))
    expect cora.get("/demand").json_at("is_overloaded") == "false"

    volunteers = ["vera", "vic", "val"].map(name => on_shift(name, :volunteer))
    _ = on_shift("tia", :trainee)
    for _ in 0..3 { _ = add_ticket(ivy, :routine) }
    expect cora.get("/demand").json_at("is_overloaded") == "false"

    _ = converse(volunteers[0], 5)
    _ = claim_ticket(volunteers[1])
    for _ in 0..2 { _ = add_ticket(ivy, :urgent) }
    demand = cora.get("/demand")
    expect demand.json_at("is_overloaded") == "true"
    expect ["shortfall", "capacity", "alerts", "debriefings_owed"].map(name => demand.int_at(name))
      == [2, 1, 1, 1]
    expect demand.json_at("queued") == `{"urgent":2,"elevated":0,"routine":1}`
    for status in ["available", "in_conversation", "debriefing_owed", "no_supervisor"] {
      expect demand.int_at("on_shift.{status}") == 1
    }

    _ = on_shift("sam", :supervisor)
    backed = cora.get("/demand")
    expect backed.int_at("supervisors_on_shift") == 1 and backed.int_at("shortfall") == 1
  })
}

test "a ticket that expired unanswered is counted for an hour" {
  with_server(() => {
    _ = add_ticket(hire("ivy", :intake), :routine)
    pass(61m)
    expect coordinator().get("/demand").int_at("expired_in_last_hour") == 1
    pass(61m)
    expect coordinator().get("/demand").int_at("expired_in_last_hour") == 0
  })
}

test "a supervisor who still has a trainee isn't counted once their shift has reached its end" {
  with_server(() => {
    (cora, tom, sam) =
      (coordinator(), on_shift("tom", :trainee, 240), on_shift("sam", :supervisor, 30))
    expect add_ticket(sam, :routine) == claim_ticket(tom)
    pass(29m)
    expect cora.get("/demand").int_at("supervisors_on_shift") == 1
    pass(1m)
    expect cora.get("/demand").int_at("supervisors_on_shift") == 0
    roster = cora.get("/roster")
    expect listed(roster, "name") == ["tom", "sam"]
      and roster.int_at("items.1.trainees_backed") == 1

    expect plan_shift(sam, 60).status() == 200
    expect cora.get("/demand").int_at("supervisors_on_shift") == 1
    expect try_log_out(sam).status() == 204
    expect cora.get("/demand").int_at("supervisors_on_shift") == 0
  })
}
