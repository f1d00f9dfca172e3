// Tests of /alerts/events. alerts.tests has those of the list itself.
import server/scenarios { TestClient, set_disk_fault, wait }
import ./scene {
  Departure, add_ticket, answer_call, call_for_help, claim_ticket, coordinator, hire, id_of, listed,
  on_shift, plan_shift, quiet_stream, raise_ticket, start_talking, try_depart, try_log_out,
  try_set_role, with_server,
}
import ./state { Urgency }

with scenarios

test "a supervisor's stream hears of an alert at once, and is reminded until it's gone" {
  with_server(() => {
    (ivy, sam) = (hire("ivy", :intake), hire("sam", :supervisor))
    expect ivy.stream("/alerts/events").response.status() == 403

    live = sam.stream("/alerts/events")
    expect live.read_for(1s).size == 1
    _ = add_ticket(ivy, :routine)
    expect live.read_for(5s).is_empty()

    id = add_ticket(ivy, :urgent)
    expect live.read_for(100ms).size == 1
    expect live.read_for(1m).size == 2
    expect sam.post("/tickets/{id}/withdraw", "").status() == 200
    expect live.read_for(1m).size == 1
    live.close()
  })
}

test "the stream tells at once when the last free volunteer, or their supervisor, goes" {
  departure = each(Departure.leaves, :shortens_shift, :logs_out, :is_disabled, :is_invited_again)
  is_trainee = each(false, true)
  with_server(() => {
    sam = hire("sam", :supervisor)
    if is_trainee { _ = on_shift("tia", :trainee) }
    last = on_shift("lee", if is_trainee { :supervisor } else { :volunteer })
    id = add_ticket(sam, :urgent)
    live = quiet_stream(sam)
    expect live.read_for(5s).is_empty()

    _ = try_depart(last, departure)
    expect live.read_for(100ms).size == 1 and listed(sam.get("/alerts")) == [id]
    live.close()
  })
}

test "the stream tells at once when a ticket is raised to urgent" {
  with_server(() => {
    sam = hire("sam", :supervisor)
    id = add_ticket(sam, :routine)
    live = quiet_stream(sam)
    _ = raise_ticket(sam, id, :urgent)
    expect live.read_for(100ms).size == 1 and listed(sam.get("/alerts")) == [id]
    live.close()
  })
}

test "the stream tells at once when the one alert's caller is left with nobody" {
  with_server(() => {
    (sam, vera) = (hire("sam", :supervisor), on_shift("vera", :volunteer))
    id = start_talking(vera, sam, :urgent)
    _ = plan_shift(vera, 10)
    live = sam.stream("/alerts/events")
    expect live.read_for(100ms).size == 1
    expect listed(sam.get("/alerts"), "status") == ["needs_handover"]
    expect live.read_for(2s).is_empty()

    expect vera.post("/tickets/{id}/requeue", "").status() == 200
    expect live.read_for(100ms).size == 1 and listed(sam.get("/alerts"), "status") == ["waiting"]
    live.close()
  })
}

test "the stream tells within a second when a ticket has waited two minutes" {
  with_server(() => {
    (sam, _) = (hire("sam", :supervisor), on_shift("vera", :volunteer))
    live = quiet_stream(sam)
    id = add_ticket(sam, :urgent)
    expect live.read_for(119900ms).is_empty()
    expect live.read_for(1100ms).size == 1 and listed(sam.get("/alerts")) == [id]
    live.close()
  })
}

test "the stream tells within a second when a shift's last 15 minutes leave nobody for a ticket" {
  is_talking = each(false, true)
  with_server(() => {
    (sam, vera) = (hire("sam", :supervisor), hire("vera", :volunteer))
    live = quiet_stream(sam)
    _ = plan_shift(vera, 16)
    id = add_ticket(sam, :urgent)
    if is_talking { expect claim_ticket(vera) == id }

    expect live.read_for(59900ms).is_empty()
    expect live.read_for(1100ms).size == 1 and listed(sam.get("/alerts")) == [id]
    live.close()
  })
}

test "a stream ends when its reader is no longer a supervisor" {
  with_server(() => {
    sam = hire("sam", :supervisor)
    live = quiet_stream(sam)
    expect try_set_role(coordinator(), id_of(sam), :volunteer).status() == 200
    expect live.wait_for_close(2s) is not none
  })
}

// ## Past the first page

test "the stream tells of a conversation that outlasts a shift, even past the first page" {
  with_server(() => {
    (sam, vera) = (hire("sam", :supervisor), on_shift("vera", :volunteer))
    id = start_talking(vera, sam, :routine)
    for _ in 0..50 { _ = add_ticket(sam, :urgent) }
    live = sam.stream("/alerts/events")
    expect live.read_for(100ms).size == 1

    expect try_log_out(vera).status() == 204
    expect live.read_for(100ms).size == 1
    expect raise_ticket(sam, id, :elevated).status() == 200
    expect live.read_for(100ms).size == 1
    live.close()
  })
}

test "the stream tells of a call past the first page, whose ticket was already an alert" {
  with_server(() => {
    sam = hire("sam", :supervisor)
    team = List.filled_by(51, i => on_shift("vera{i}", :volunteer))
    ids = team.map(_ => add_ticket(sam, :urgent))
    for i, vera in team { expect claim_ticket(vera) == ids[i] }
    for i in 0..50 { expect call_for_help(team[i], ids[i]).status() == 200 }
    expect plan_shift(team[50], 5).status() == 200
    live = sam.stream("/alerts/events")
    expect live.read_for(100ms).size == 1 and sam.get("/demand").int_at("alerts") == 51

    expect call_for_help(team[50], ids[50]).status() == 200
    expect live.read_for(100ms).size == 1 and sam.get("/demand").int_at("alerts") == 51
    live.close()
  })
}

test "the stream tells of a change to an urgent ticket past the first page" {
  with_server(() => {
    (sam, vera) = (hire("sam", :supervisor), on_shift("vera", :volunteer, 240))
    earlier = List.filled_by(50, _ => add_ticket(sam, :routine))
    veras = start_talking(vera, sam, :urgent)
    for id in earlier { expect raise_ticket(sam, id, :urgent).status() == 200 }
    expect plan_shift(vera, 10).text_at("ticket.status") == "needs_handover"
    expect listed(sam.get("/alerts?limit=200")) == earlier + [veras]
    live = sam.stream("/alerts/events")
    expect live.read_for(2s).size == 1

    expect vera.post("/tickets/{veras}/requeue", "").status() == 200
    expect live.read_for(100ms).size == 1
    last = add_ticket(sam, :urgent)
    expect live.read_for(100ms).size == 1
    expect sam.post("/tickets/{last}/withdraw", "").status() == 200
    expect live.read_for(100ms).size == 1
    expect live.read_for(1m).size == 2
    live.close()
  })
}

type Step =
  | add_routine
  | raise
  | withdraw
  | shorten_shift
  | lengthen_shift
  | log_out
  | requeue
  | finish
  | keep
  | call
  | answer
  | relief_comes

// Some of these are refused, or leave the alerts as they were.
fn take_step(step: Step, sam: TestClient, vera: TestClient, id: Str) {
  match step {
    :add_routine => _ = add_ticket(sam, :routine)
    :raise => _ = raise_ticket(sam, id, :urgent)
    :withdraw => _ = sam.post("/tickets/{id}/withdraw", "")
    :shorten_shift => _ = plan_shift(vera, 10)
    :lengthen_shift => _ = plan_shift(vera, 240)
    :log_out => _ = try_log_out(scene.log_in("vera"))
    :requeue | :finish | :keep => _ = vera.post("/tickets/{id}/{step}", "")
    :call => _ = call_for_help(vera, id)
    :answer => _ = answer_call(sam, id)
    :relief_comes => _ = plan_shift(scene.log_in("val"), 240)
  }
}

// The scene is over before the first reminder, which would hide a missing event.
test "the stream tells of every change to the alerts, and of no other while they fit on a page" {
  set_time_limit(5m)
  (earlier_count, urgency) = (each(49, 50), each(Urgency.elevated, :urgent))
  steps = [each(Step.shorten_shift, :log_out, :requeue, :call), each(Step.all)]
  with_server(() => {
    (sam, vera, _) =
      (on_shift("sam", :supervisor), on_shift("vera", :volunteer), hire("val", :volunteer))
    earlier = List.filled_by(earlier_count, _ => add_ticket(sam, :routine))
    veras = start_talking(vera, sam, urgency)
    for id in earlier { expect raise_ticket(sam, id, :urgent).status() == 200 }
    live = sam.stream("/alerts/events")
    expect live.read_for(100ms).size == 1

    for step in steps {
      before = sam.get("/alerts?limit=200")
      take_step(step, sam, vera, veras)
      was_told = not live.read_for(100ms).is_empty()
      after = sam.get("/alerts?limit=200")
      if after.body != before.body {
        expect was_told
      } else if after.int_at("items.size") <= 50 {
        expect not was_told
      }
    }

    live.close()
  })
}

test "the stream tells of a change past the first page that only the clock makes" {
  with_server(() => {
    (sam, vera) = (hire("sam", :supervisor), on_shift("vera", :volunteer))
    expect add_ticket(sam, :routine) == claim_ticket(vera)
    for _ in 0..51 { _ = add_ticket(sam, :urgent) }

    // Her shift ends between two reminders, and no job can save anything then.
    wait(15s)
    expect plan_shift(vera, 1).status() == 200
    set_disk_fault(:full)
    wait(58s)
    live = sam.stream("/alerts/events")
    expect live.read_for(1900ms).size == 1
    expect live.read_for(1100ms).size == 1 and sam.get("/demand").int_at("alerts") == 52
    live.close()
  })
}
