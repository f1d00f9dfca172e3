import server/scenarios { TestClient, kill, move_clock, start }
import ./scene {
  Departure, add_ticket, availability, claim_ticket, come_back, coordinator, finish_ticket, hire,
  listed, log_in, on_shift, pass, plan_shift, rate_ticket, refusal, ticket_status, try_claim,
  try_depart, try_leave, try_log_out, with_server,
}

with scenarios

test "a shift ends when its time is up, unless it was extended" {
  with_server(() => {
    (vera, vic) = (on_shift("vera", :volunteer, 60), on_shift("vic", :volunteer, 60))
    expect listed(coordinator().get("/roster"), "name").sorted() == ["vera", "vic"]
    expect plan_shift(vic, 120).text_at("availability") == "available"
    pass(61m)
    expect availability(vera) == "off_shift"
    expect listed(coordinator().get("/roster"), "name") == ["vic"]

    expect try_leave(vic).status() == 204
    expect availability(vic) == "off_shift"
  })
}

test "a shift ends between a minute and a day from now" {
  with_server(() => {
    vera = hire("vera", :volunteer)
    statuses = [-1, 0, 1, 1440, 1441].map(minutes => plan_shift(vera, minutes).status())
    expect statuses == [400, 400, 200, 200, 400]
  })
}

fn availability_on_roster(viewer: TestClient, name: Str) -> Text? {
  roster_page = viewer.get("/roster")
  listed(roster_page, "availability")[try listed(roster_page, "name").find(name)]
}

test "a supervisor who has logged out stays off shift when the clock is set back" {
  with_server(() => {
    (cora, sam) = (coordinator(), on_shift("sam", :supervisor, 240))
    (tom, tia) = (on_shift("tom", :trainee, 240), on_shift("tia", :trainee, 240))
    (ivy, toms) = (hire("ivy", :intake), add_ticket(sam, :routine))
    expect claim_ticket(tom) == toms and try_log_out(sam).status() == 204
    move_clock(-1h)
    urgent = add_ticket(ivy, :urgent)
    for _ in 0..2 {
      expect availability_on_roster(cora, "sam") == "off_shift"
      expect cora.get("/demand").int_at("supervisors_on_shift") == 0
      expect listed(cora.get("/alerts")) == [urgent, toms]
      expect refusal(try_claim(tia)) == "409 no_supervisor"
      kill()
      start([])
    }

    expect plan_shift(log_in("sam"), 240).status() == 200
    expect ticket_status(cora, toms) == "in_conversation" and claim_ticket(tia) == urgent
  })
}

test "a volunteer who went during a conversation gets no other when the clock is set back" {
  departure = each(Departure.logs_out, :is_invited_again)
  with_server(() => {
    (cora, ivy) = (coordinator(), hire("ivy", :intake))
    id = add_ticket(ivy, :routine)
    expect claim_ticket(on_shift("vera", :volunteer, 240)) == id
    vera = come_back("vera", departure, try_depart(log_in("vera"), departure))
    move_clock(-1h)
    expect ticket_status(cora, id) == "needs_handover" and listed(cora.get("/alerts")) == [id]

    finish_ticket(vera, id)
    expect rate_ticket(vera, id, 1).status() == 200
    pass(3m)
    urgent = add_ticket(ivy, :urgent)
    expect listed(cora.get("/alerts")) == [urgent] and refusal(try_claim(vera)) == "409 off_shift"
  })
}

test "a clock that's set back lengthens a shift that ran out by itself" {
  with_server(() => {
    (sam, tom) = (on_shift("sam", :supervisor, 30), on_shift("tom", :trainee, 240))
    expect add_ticket(sam, :routine) == claim_ticket(tom)
    pass(32m)
    expect availability(sam) == "off_shift"
    move_clock(-1h)
    expect availability(sam) == "available"
  })
}

test "a clock that's set back puts off the next try at moving a trainee" {
  with_server(() => {
    (sam, tom) = (on_shift("sam", :supervisor, 240), on_shift("tom", :trainee, 240))
    expect add_ticket(sam, :routine) == claim_ticket(tom) and try_log_out(sam).status() == 204
    move_clock(-1h)
    _ = on_shift("sue", :supervisor, 240)
    pass(60m)
    expect tom.get("/me").text_at("ticket.supervisor") == "sam"
    pass(2m)
    expect tom.get("/me").text_at("ticket.supervisor") == "sue"
  })
}
