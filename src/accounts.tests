import tasks
import server/scenarios { anonymous, day, kill, start }
import ./scene {
  add_ticket, availability, coordinator, hire, listed, on_shift, pass, plan_shift, refusal,
  start_talking, ticket_status, try_claim, try_log_in, try_log_out, with_server,
}

with scenarios

test "the coordinator from the settings logs in and out, and outlasts a restart" {
  with_server(() => {
    expect anonymous().get("/me").status() == 401
    expect try_log_in("cora", "a wrong password").status() == 401

    cora = coordinator()
    kill()
    start([])
    expect cora.get("/me").text_at("role") == "coordinator"
    expect try_log_out(cora).status() == 204
    expect cora.get("/me").status() == 401
  })
}

test "a new password replaces the old one, and ends the old sessions" {
  with_server(() => {
    vera = hire("vera", :volunteer)
    change = `{"old_password":"vera password","new_password":"another password"}`
    expect vera.put("/me/password", change.replace("vera", "wrong")).status() == 403
    expect vera.put("/me/password", change).status() == 200
    expect vera.get("/me").status() == 401
    expect try_log_in("vera", "vera password").status() == 401
    expect try_log_in("vera", "another password").status() == 200
  })
}

test "a login runs out after 30 days, and its shift goes on" {
  with_server(() => {
    sam = hire("sam", :supervisor)
    pass(day * 30 - 10m)
    expect plan_shift(sam, 240).status() == 200
    pass(20m)
    expect refusal(sam.get("/me")) == "401 bad_key"

    cora = coordinator()
    roster = cora.get("/roster")
    expect listed(roster, "name") == ["sam"] and listed(roster, "availability") == ["available"]
    expect cora.get("/demand").int_at("supervisors_on_shift") == 1
  })
}

test "a supervisor who has logged out hides no alert, and is given no trainee" {
  with_server(() => {
    (cora, sam, tom) =
      (coordinator(), on_shift("sam", :supervisor, 240), on_shift("tom", :trainee, 240))
    expect try_log_out(sam).status() == 204
    expect listed(cora.get("/roster"), "name") == ["tom"]

    id = add_ticket(hire("ivy", :intake), :urgent)
    expect listed(cora.get("/alerts")) == [id]
    expect refusal(try_claim(tom)) == "409 no_supervisor"
  })
}

test "logging out drops no caller, and asks for a handover until a new shift is set" {
  with_server(() => {
    (cora, vera) = (coordinator(), on_shift("vera", :volunteer, 240))
    id = start_talking(vera, hire("ivy", :intake), :routine)
    expect try_log_out(vera).status() == 204
    expect ticket_status(cora, id) == "needs_handover"
    expect cora.get("/tickets/{id}").text_at("counselor") == "vera"
    expect listed(cora.get("/alerts")) == [id]

    expect plan_shift(scene.log_in("vera"), 60).status() == 200
    expect ticket_status(cora, id) == "in_conversation" and listed(cora.get("/alerts")).is_empty()
  })
}

test "logging out of any session ends the shift, and leaves the other sessions signed in" {
  with_server(() => {
    vera = hire("vera", :volunteer)
    for _ in 0..2 {
      expect plan_shift(vera, 60).text_at("availability") == "available"
      other = scene.log_in("vera")
      expect try_log_out(other.with_header("idempotency-key", "the same")).status() == 204
      expect other.get("/me").status() == 401 and availability(vera) == "off_shift"
    }
  })
}

test "whatever fails, a session never ends without its shift" {
  with_server(() => {
    vera = on_shift("vera", :volunteer)
    reply = simulate(() => try_log_out(vera))

    is_signed_in = vera.get("/me").status() == 200
    expect is_signed_in == (availability(scene.log_in("vera")) == "available")
    expect not is_signed_in or reply.end is not :status(204)
  })
}

test "a trainee who claims as their supervisor logs out is refused, or else handed over" {
  with_server(() => {
    (sam, tom) = (on_shift("sam", :supervisor), on_shift("tom", :trainee))
    id = add_ticket(sam, :urgent)
    (logged_out, claimed) = simulate(only: [], () => {
      tasks.all(() => try_log_out(sam).status(), () => try_claim(tom).status())
    })

    expect logged_out == 204 and listed(coordinator().get("/alerts")) == [id]
    expect (claimed, ticket_status(coordinator(), id)) is (409, "waiting") | (200, "needs_handover")
  })
}
