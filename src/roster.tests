import server/scenarios { TestClient, anonymous }
import server/two_worlds
import ./scene {
  add_ticket, call_for_help, claim_ticket, finish_ticket, hire, id_of, keep, on_shift, pass,
  raise_ticket, rate_ticket, with_server,
}
import ./state { Role }

with scenarios

// This plays the scene once with a rating of 1 and once with a 5. Outsiders then call every route,
// including any that's added later, and have to be sent the same bytes both times.
test "no reply to an outsider tells a rating, a break or a debriefing" {
  set_time_limit(5m)
  role = each(Role.volunteer, :trainee, :supervisor)
  two_worlds.run(with_server, worlds => {
    (ivy, rater) = (hire("ivy", :intake), on_shift("rae", role))
    (vic, tia) = (on_shift("vic", :volunteer), on_shift("tia", :trainee))
    _ = on_shift("sam", :supervisor)
    (rated, job) = (add_ticket(ivy, :urgent), "/debriefings/{id_of(rater)}")
    finish_ticket(rater, claim_ticket(rater))

    // A trainee can tell which supervisors are free to back them. See NOTES.md.
    var outsiders: List<TestClient> = [ivy, vic, anonymous()]
    if role is not :supervisor { outsiders.push(tia) }
    _ = worlds.secretly_either(
      owner: rater,
      outsiders: outsiders,
      () => rate_ticket(rater, rated, 1),
      () => rate_ticket(rater, rated, 5),
    )

    // By now the lighter rating's break is over, and the other's isn't.
    pass(3m)
    ids = List.filled_by(3, _ => add_ticket(ivy, :routine))
    expect raise_ticket(ivy, ids[0], :urgent).status() == 200
    expect vic.post("/tickets/{claim_ticket(vic)}/requeue", "").status() == 200
    expect rate_ticket(vic, ids[0], 1).status() == 200
    pass(3m)
    expect call_for_help(vic, claim_ticket(vic)).status() == 200
    expect keep(vic, ids[0]).status() == 200
    for outsider in outsiders {
      for step in ["take", "finish"] { _ = outsider.post("{job}/{step}", "") }
    }
  })
}
