import tasks
import server/scenarios { TestClient }
import ./scene {
  add_ticket, answer_call, availability, call_for_help, claim_ticket, converse, coordinator,
  finish_ticket, hire, id_of, listed, on_shift, pass, plan_shift, raise_ticket, rate_ticket,
  refusal, start_talking, ticket_status, try_claim, try_leave, try_log_out, try_set_limit,
  with_server,
}
import ./state { Urgency }

with scenarios

// Returns three trainees who are on shift, with more than enough tickets for them.
fn three_trainees() -> List<TestClient> {
  ivy = hire("ivy", :intake)
  for _ in 0..5 { _ = add_ticket(ivy, :urgent) }
  ["tia", "tom", "tess"].map(name => on_shift(name, :trainee))
}

fn backer_name(trainee: TestClient) -> Text { trainee.get("/me").text_at("ticket.supervisor") }

test "a trainee gets a conversation only while a supervisor has room" {
  with_server(() => {
    trainees = three_trainees()
    expect refusal(try_claim(trainees[0])) == "409 no_supervisor"

    sam = on_shift("sam", :supervisor)
    first = claim_ticket(trainees[0])
    expect try_claim(trainees[1]).text_at("supervisor") == "sam"
    expect sam.get("/me").int_at("trainees_backed") == 2
    expect availability(trainees[2]) == "no_supervisor"
    finish_ticket(trainees[0], first)
    expect try_claim(trainees[2]).text_at("supervisor") == "sam"
  })
}

test "trainees are spread over the supervisors" {
  with_server(() => {
    trainees = three_trainees()
    for name in ["sam", "sue"] { _ = on_shift(name, :supervisor) }
    backers = trainees[..2].map(trainee => try_claim(trainee).text_at("supervisor"))
    expect backers.sorted() == ["sam", "sue"]
  })
}

test "a supervisor can leave only if another takes their trainees" {
  with_server(() => {
    (tia, sam) = (three_trainees()[0], on_shift("sam", :supervisor, 60))
    _ = claim_ticket(tia)
    expect refusal(try_leave(sam)) == "409 backing_trainees"
    pass(2h)
    expect backer_name(tia) == "sam"

    sue = on_shift("sue", :supervisor)
    pass(2m)
    expect backer_name(tia) == "sue"
    _ = on_shift("sid", :supervisor)
    expect try_leave(sue).status() == 204
    expect backer_name(tia) == "sid"
  })
}

test "taking a debriefing passes the supervisor's trainees to others, as far as there's room" {
  limit = each(1, 2)
  with_server(() => {
    (sam, vera) = (on_shift("sam", :supervisor, 240), on_shift("vera", :volunteer, 240))
    trainees = ["tom", "tia"].map(name => on_shift(name, :trainee, 240))
    ids = List.filled_by(3, _ => add_ticket(sam, :urgent))
    for trainee in trainees { expect try_claim(trainee).text_at("supervisor") == "sam" }
    _ = converse(vera, 5)
    sue = on_shift("sue", :supervisor, 240)
    expect try_set_limit(coordinator(), id_of(sue), limit).status() == 200

    expect sam.post("/debriefings/{id_of(vera)}/take", "").status() == 204
    expect trainees.map(it => backer_name(it)) == ["sue", if limit == 1 { "sam" } else { "sue" }]
    for id in ids[..2] { expect ticket_status(sam, id) == "in_conversation" }
    expect listed(sam.get("/queue")).is_empty()
  })
}

test "the trainees of a supervisor who gets a debriefing pass on too, but not to its giver" {
  with_server(() => {
    (tia, sam) = (three_trainees()[0], on_shift("sam", :supervisor))
    _ = converse(sam, 5)
    pass(16m)
    expect try_claim(tia).text_at("supervisor") == "sam"
    (sue, _) = (on_shift("sue", :supervisor), on_shift("sid", :supervisor))
    expect sue.post("/debriefings/{id_of(sam)}/take", "").status() == 204
    expect backer_name(tia) == "sid"
  })
}

test "a supervisor who has a debriefing to give keeps trainees who had no room, and gets no more" {
  with_server(() => {
    (trainees, sam) = (three_trainees(), on_shift("sam", :supervisor))
    _ = converse(trainees[0], 5)
    _ = claim_ticket(trainees[1])
    expect sam.post("/debriefings/{id_of(trainees[0])}/take", "").status() == 204
    expect backer_name(trainees[1]) == "sam"
    expect refusal(try_claim(trainees[2])) == "409 no_supervisor"

    // They're only passed on as the job is taken.
    _ = on_shift("sue", :supervisor)
    _ = plan_shift(sam, 120)
    pass(5m)
    expect backer_name(trainees[1]) == "sam"
  })
}

test "a supervisor who is being debriefed gets no trainee and no job until it's done" {
  with_server(() => {
    (trainees, sam) = (three_trainees(), on_shift("sam", :supervisor))
    for person in [trainees[0], sam] { _ = converse(person, 5) }
    pass(16m)
    (sue, job) = (on_shift("sue", :supervisor), "/debriefings/{id_of(sam)}")
    expect sue.post("{job}/take", "").status() == 204
    expect availability(trainees[1]) == "no_supervisor"
    expect refusal(sam.post("/debriefings/{id_of(trainees[0])}/take", "")) == "409 being_debriefed"

    expect sue.post("{job}/finish", "").status() == 204
    expect try_claim(trainees[1]).text_at("supervisor") == "sam"
  })
}

test "a supervisor who logs out gives up their debriefing job, even if they still have a trainee" {
  with_server(() => {
    (tia, sue) = (three_trainees()[0], on_shift("sue", :supervisor))
    _ = converse(sue, 5)
    sam = on_shift("sam", :supervisor)
    _ = claim_ticket(tia)
    pass(16m)
    expect sam.post("/debriefings/{id_of(sue)}/take", "").status() == 204
    expect backer_name(tia) == "sam"

    expect try_log_out(sam).status() == 204
    expect backer_name(tia) == "sue"
  })
}

test "trainees who claim as their supervisor leaves are neither too many nor alone" {
  with_server(() => {
    (trainees, sam) = (three_trainees(), on_shift("sam", :supervisor))
    statuses = simulate(only: [], () => tasks.map_index(4, i => {
      if i == 0 { try_leave(sam).status() } else { try_claim(trainees[i - 1]).status() }
    }))

    expect statuses.sorted() == [204, 409, 409, 409] or statuses.sorted() == [200, 200, 409, 409]
  })
}

test "near the end of a shift, a conversation goes on until someone else claims it" {
  with_server(() => {
    (ivy, vera, vic) =
      (hire("ivy", :intake), on_shift("vera", :volunteer, 60), on_shift("vic", :volunteer))
    id = start_talking(vera, ivy, :routine)
    pass(44m)
    expect refusal(try_claim(vic)) == "409 nothing_waiting"

    (routine, elevated) = (add_ticket(ivy, :routine), add_ticket(ivy, :elevated))
    pass(2m)
    expect listed(ivy.get("/queue")) == [elevated, id, routine]
    expect vera.get("/me").text_at("ticket.status") == "needs_handover"
    expect ivy.post("/tickets/{elevated}/withdraw", "").status() == 200

    taken = try_claim(vic)
    expect taken.text_at("id") == id and taken.text_at("taken_over_from") == "vera"
    expect refusal(vera.post("/tickets/{id}/finish", "")) == "409 not_yours"
    expect rate_ticket(vera, id, 1).int_at("strain") == 5
    pass(3m)
    expect refusal(try_claim(vera)) == "409 shift_ending"
  })
}

test "shortening a shift asks for a handover at once, and extending it takes that back" {
  with_server(() => {
    (ivy, vera) = (hire("ivy", :intake), on_shift("vera", :volunteer))
    _ = add_ticket(ivy, :routine)
    _ = claim_ticket(vera)
    expect plan_shift(vera, 15).text_at("ticket.status") == "needs_handover"
    expect plan_shift(vera, 16).text_at("ticket.status") == "in_conversation"
  })
}

test "near the end of a supervisor's shift, each trainee is passed on or else relieved" {
  with_server(() => {
    (trainees, sam) = (three_trainees(), on_shift("sam", :supervisor, 60))
    ids = trainees[..2].map(trainee => claim_ticket(trainee))
    _ = on_shift("sue", :supervisor)
    expect try_claim(trainees[2]).text_at("supervisor") == "sue"

    pass(46m)
    expect trainees.map(trainee => backer_name(trainee)) == ["sue", "sam", "sue"]
    expect ids.map(id => ticket_status(sam, id)) == ["in_conversation", "needs_handover"]

    _ = on_shift("sid", :supervisor)
    pass(2m)
    expect backer_name(trainees[1]) == "sid" and ticket_status(sam, ids[1]) == "in_conversation"
  })
}

test "a conversation that's finished as it's handed over ends up with one of the two" {
  with_server(() => {
    (ivy, vera, vic) =
      (hire("ivy", :intake), on_shift("vera", :volunteer), on_shift("vic", :volunteer))
    id = add_ticket(ivy, :urgent)
    _ = claim_ticket(vera)
    _ = plan_shift(vera, 5)
    (finished, claimed) = simulate(only: [], () => {
      tasks.all(() => vera.post("/tickets/{id}/finish", "").status(), () => try_claim(vic).status())
    })

    expect (finished, claimed, ticket_status(ivy, id)) == (200, 409, "finished")
      or (finished, claimed, ticket_status(ivy, id)) == (409, 200, "in_conversation")
    expect availability(vera) == "rating_due"
  })
}

// tom claims a routine ticket, and then tia a later one. Returns their ids in that order.
fn two_backed_tickets(sam: TestClient, later: Urgency) -> List<Text> {
  [("tom", Urgency.routine), ("tia", later)].map(((name, urgency)) => {
    _ = add_ticket(sam, urgency)
    claim_ticket(on_shift(name, :trainee, 240))
  })
}

fn start_sue_with_one_place() -> TestClient {
  sue = on_shift("sue", :supervisor, 240)
  expect try_set_limit(coordinator(), id_of(sue), 1).status() == 200
  sue
}

// Returns each ticket's supervisor and status, as in "sam needs_handover".
fn backing(ids: [Text]) -> List<Text> {
  cora = coordinator()
  ids.map(id => {
    ticket = cora.get("/tickets/{id}")
    "{ticket.text_at("supervisor")} {ticket.text_at("status")}"
  })
}

test "when a supervisor logs out, the last place goes by urgency, and then by arrival" {
  later = each(Urgency.urgent, :routine)
  with_server(() => {
    sam = on_shift("sam", :supervisor, 240)
    ids = two_backed_tickets(sam, later)
    _ = start_sue_with_one_place()
    expect try_log_out(sam).status() == 204

    in_order = if later is :urgent { ids.reversed() } else { ids }
    expect backing(in_order) == ["sue in_conversation", "sam needs_handover"]
    expect listed(coordinator().get("/alerts")) == [in_order[1]]
  })
}

test "when a supervisor takes a debriefing or answers a call, the last place goes by urgency" {
  is_call = each(false, true)
  with_server(() => {
    (sam, vera) = (on_shift("sam", :supervisor, 240), on_shift("vera", :volunteer, 240))
    veras = add_ticket(sam, :routine)
    _ = if is_call { call_for_help(vera, claim_ticket(vera)) } else { converse(vera, 5) }
    ids = two_backed_tickets(sam, :urgent)
    _ = start_sue_with_one_place()
    if is_call {
      expect answer_call(sam, veras).status() == 200
    } else {
      expect sam.post("/debriefings/{id_of(vera)}/take", "").status() == 204
    }

    expect backing(ids) == ["sam in_conversation", "sue in_conversation"]
  })
}

test "near the end of a supervisor's shift, the last place goes by a ticket's present urgency" {
  with_server(() => {
    sam = on_shift("sam", :supervisor, 30)
    ids = two_backed_tickets(sam, :routine)
    expect raise_ticket(scene.log_in("tia"), ids[1], :elevated).status() == 200
    pass(20m)
    expect backing(ids) == ["sam needs_handover", "sam needs_handover"]

    _ = start_sue_with_one_place()
    pass(61s)
    expect backing(ids) == ["sam needs_handover", "sue in_conversation"]
    expect listed(sam.get("/queue")) == [ids[0]]
  })
}

test "when a debriefing is taken, the last place goes to a trainee of the supervisor who gets it" {
  with_server(() => {
    sam = on_shift("sam", :supervisor, 240)
    (tom, tia) = (on_shift("tom", :trainee, 240), on_shift("tia", :trainee, 240))
    _ = add_ticket(sam, :urgent)
    expect converse(sam, 5).status() == 200
    pass(16m)
    toms = add_ticket(sam, :routine)
    expect try_claim(tom).text_at("supervisor") == "sam"
    (sid, tias) = (on_shift("sid", :supervisor, 240), add_ticket(sam, :urgent))
    expect try_claim(tia).text_at("supervisor") == "sid"

    _ = start_sue_with_one_place()
    expect sid.post("/debriefings/{id_of(sam)}/take", "").status() == 204
    expect backing([toms, tias]) == ["sue in_conversation", "sid in_conversation"]
    expect listed(sam.get("/queue")).is_empty()
  })
}

test "nobody is moved to make room for a trainee with an urgent caller, who gets the next place" {
  with_server(() => {
    sue = start_sue_with_one_place()
    (tom, tia) = (on_shift("tom", :trainee, 240), on_shift("tia", :trainee, 240))
    toms = start_talking(tom, sue, :routine)
    (sam, tias) = (on_shift("sam", :supervisor, 240), add_ticket(sue, :urgent))
    expect claim_ticket(tia) == tias
    expect try_log_out(sam).status() == 204
    expect backing([toms, tias]) == ["sue in_conversation", "sam needs_handover"]
    expect listed(sue.get("/alerts")) == [tias]

    finish_ticket(tom, toms)
    pass(2m)
    expect backing([tias]) == ["sue in_conversation"] and listed(sue.get("/alerts")).is_empty()
  })
}
