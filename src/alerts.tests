import sim
import server/scenarios { OpenStream, TestClient, set_disk_fault, wait }
import ./conversations
import ./demand
import ./scene {
  Departure, add_ticket, answer_call, call_for_help, claim_ticket, converse, coordinator, debrief,
  hire, id_of, keep, listed, on_shift, pass, plan_shift, raise_ticket, refusal, start_talking,
  ticket_status, try_claim, try_depart, try_leave, try_log_out, try_set_role, with_server,
}
import ./help
import ./shifts
import ./state { Person, Role }

with scenarios

test "urgent tickets beyond those that people are free for are shown at once" {
  with_server(() => {
    (ivy, sam) = (hire("ivy", :intake), hire("sam", :supervisor))
    _ = add_ticket(ivy, :elevated)
    (first, second) = (add_ticket(ivy, :urgent), add_ticket(ivy, :urgent))
    expect listed(sam.get("/alerts")) == [first, second]

    vera = on_shift("vera", :volunteer)
    expect listed(sam.get("/alerts")) == [second]
    vic = on_shift("vic", :volunteer)
    expect listed(sam.get("/alerts")).is_empty()

    _ = converse(vera, 1)
    expect try_leave(vic).status() == 204
    expect listed(sam.get("/alerts")) == [second]
  })
}

test "alerts are listed a page at a time, and a bad cursor hides none" {
  with_server(() => {
    (sam, _) = (hire("sam", :supervisor), on_shift("vera", :volunteer))
    ids = List.filled_by(6, _ => add_ticket(sam, :urgent))
    first = sam.get("/alerts?limit=2")
    expect listed(first) == ids[1..3]
    expect listed(sam.get("/alerts?limit=2&from=zzz")) == ids[1..3]

    // The next page starts in the same place, though the ticket before it has gone.
    expect sam.post("/tickets/{ids[2]}/withdraw", "").status() == 200
    second = sam.get("/alerts?limit=3&from={first.text_at("next")}")
    expect listed(second) == ids[3..] and second.json_at("next") == "null"
  })
}

test "trainees count only as far as supervisors have room for them" {
  with_server(() => {
    (ivy, sam) = (hire("ivy", :intake), hire("sam", :supervisor))
    for name in ["tia", "tom", "tess"] { _ = on_shift(name, :trainee) }
    ids = List.filled_by(3, _ => add_ticket(ivy, :urgent))
    expect listed(sam.get("/alerts")) == ids
    _ = plan_shift(sam, 60)
    expect listed(sam.get("/alerts")) == [ids[2]]
  })
}

test "a ticket that a free volunteer doesn't claim is shown after two minutes" {
  with_server(() => {
    (sam, _) = (hire("sam", :supervisor), on_shift("vera", :volunteer))
    id = add_ticket(sam, :urgent)
    pass(119s)
    expect listed(sam.get("/alerts")).is_empty()
    wait(1s)
    expect listed(sam.get("/alerts")) == [id]
  })
}

test "an urgent conversation that nobody can take over is shown" {
  with_server(() => {
    (sam, vera) = (hire("sam", :supervisor), on_shift("vera", :volunteer))
    id = add_ticket(sam, :urgent)
    _ = claim_ticket(vera)
    _ = plan_shift(vera, 5)
    expect listed(sam.get("/alerts")) == [id]
  })
}

test "an urgent conversation that a free volunteer doesn't take over is shown after two minutes" {
  is_trainee = each(false, true)
  with_server(() => {
    sam = on_shift("sam", :supervisor, 60)
    lee = if is_trainee { on_shift("lee", :trainee) } else { on_shift("lee", :volunteer, 60) }
    id = add_ticket(sam, :urgent)
    _ = claim_ticket(lee)
    _ = on_shift("vic", :volunteer)
    pass(46m + 58s)
    expect listed(sam.get("/alerts")).is_empty()
    wait(2s)
    expect listed(sam.get("/alerts")) == [id]
    pass(4h)
    expect listed(sam.get("/alerts")) == [id]
  })
}

test "while nothing can be saved, a handover that falls due is no alert until the shift's end" {
  with_server(() => {
    (sam, vera) = (hire("sam", :supervisor), on_shift("vera", :volunteer, 30))
    id = start_talking(vera, sam, :urgent)
    set_disk_fault(:full)
    pass(20m)
    expect listed(sam.get("/alerts")).is_empty()
    pass(10m)
    expect listed(sam.get("/alerts")) == [id] and ticket_status(sam, id) == "in_conversation"

    set_disk_fault(:ok)
    wait(2m)
    expect listed(sam.get("/alerts")) == [id] and ticket_status(sam, id) == "needs_handover"
  })
}

test "a supervisor's stream hears of an alert at once, and is reminded until it's gone" {
  with_server(() => {
    (ivy, sam) = (hire("ivy", :intake), hire("sam", :supervisor))
    expect ivy.stream("/alerts/events").response.status() == 403

    live = sam.stream("/alerts/events")
    expect live.read_for(1s).size == 1
    _ = add_ticket(ivy, :routine)
    expect live.read_for(5s).is_empty()

    id = add_ticket(ivy, :urgent)
    expect live.read_for(100ms).size == 1
    expect live.read_for(1m).size == 2
    expect sam.post("/tickets/{id}/withdraw", "").status() == 200
    expect live.read_for(1m).size == 1
    live.close()
  })
}

// Opens a stream while there's no alert, and reads the event that every stream starts with.
fn quiet_stream(supervisor: TestClient) -> OpenStream {
  live = supervisor.stream("/alerts/events")
  expect live.read_for(100ms).size == 1 and listed(supervisor.get("/alerts")).is_empty()
  live
}

test "the stream tells at once when the last free volunteer, or their supervisor, goes" {
  departure = each(Departure.leaves, :shortens_shift, :logs_out, :is_disabled, :is_invited_again)
  is_trainee = each(false, true)
  with_server(() => {
    sam = hire("sam", :supervisor)
    if is_trainee { _ = on_shift("tia", :trainee) }
    last = on_shift("lee", if is_trainee { :supervisor } else { :volunteer })
    id = add_ticket(sam, :urgent)
    live = quiet_stream(sam)
    expect live.read_for(5s).is_empty()

    _ = try_depart(last, departure)
    expect live.read_for(100ms).size == 1 and listed(sam.get("/alerts")) == [id]
    live.close()
  })
}

test "the stream tells at once when a ticket is raised to urgent" {
  with_server(() => {
    sam = hire("sam", :supervisor)
    id = add_ticket(sam, :routine)
    live = quiet_stream(sam)
    _ = raise_ticket(sam, id, :urgent)
    expect live.read_for(100ms).size == 1 and listed(sam.get("/alerts")) == [id]
    live.close()
  })
}

test "the stream tells at once when the one alert's caller is left with nobody" {
  with_server(() => {
    (sam, vera) = (hire("sam", :supervisor), on_shift("vera", :volunteer))
    id = start_talking(vera, sam, :urgent)
    _ = plan_shift(vera, 10)
    live = sam.stream("/alerts/events")
    expect live.read_for(100ms).size == 1
    expect listed(sam.get("/alerts"), "status") == ["needs_handover"]
    expect live.read_for(2s).is_empty()

    expect vera.post("/tickets/{id}/requeue", "").status() == 200
    expect live.read_for(100ms).size == 1 and listed(sam.get("/alerts"), "status") == ["waiting"]
    live.close()
  })
}

test "the stream tells within a second when a ticket has waited two minutes" {
  with_server(() => {
    (sam, _) = (hire("sam", :supervisor), on_shift("vera", :volunteer))
    live = quiet_stream(sam)
    id = add_ticket(sam, :urgent)
    expect live.read_for(119900ms).is_empty()
    expect live.read_for(1100ms).size == 1 and listed(sam.get("/alerts")) == [id]
    live.close()
  })
}

test "the stream tells within a second when a shift's last 15 minutes leave nobody for a ticket" {
  is_talking = each(false, true)
  with_server(() => {
    (sam, vera) = (hire("sam", :supervisor), hire("vera", :volunteer))
    live = quiet_stream(sam)
    _ = plan_shift(vera, 16)
    id = add_ticket(sam, :urgent)
    if is_talking { expect claim_ticket(vera) == id }

    expect live.read_for(59900ms).is_empty()
    expect live.read_for(1100ms).size == 1 and listed(sam.get("/alerts")) == [id]
    live.close()
  })
}

test "a routine conversation is an alert, after the urgent ones, once its supervisor's shift ends" {
  with_server(() => {
    (cora, sue, tom) = (coordinator(), hire("sue", :supervisor), on_shift("tom", :trainee, 240))
    routine = add_ticket(sue, :routine)
    _ = on_shift("sam", :supervisor, 30)
    expect claim_ticket(tom) == routine
    pass(29m)
    live = quiet_stream(sue)
    expect live.read_for(59s).is_empty()
    expect live.read_for(1900ms).size == 1 and listed(sue.get("/alerts")) == [routine]
    live.close()

    urgent = add_ticket(sue, :urgent)
    first = sue.get("/alerts?limit=1")
    second = sue.get("/alerts?limit=1&from={first.text_at("next")}")
    expect listed(first) == [urgent] and listed(second) == [routine]
    expect second.json_at("next") == "null" and cora.get("/demand").int_at("alerts") == 2

    _ = plan_shift(sue, 240)
    pass(61s)
    expect tom.get("/me").text_at("ticket.supervisor") == "sue"
    expect listed(sue.get("/alerts")) == [urgent]
  })
}

test "an elevated conversation is an alert once its counselor's shift ends, whoever is free" {
  with_server(() => {
    (sam, val) = (on_shift("sam", :supervisor, 240), on_shift("val", :volunteer, 240))
    id = add_ticket(sam, :elevated)
    expect claim_ticket(on_shift("vera", :volunteer, 30)) == id
    pass(29m)
    expect listed(sam.get("/alerts")).is_empty()
    pass(1m)
    expect listed(sam.get("/alerts")) == [id]
    expect refusal(try_claim(sam)) == "409 nothing_urgent"
    expect claim_ticket(val) == id and listed(sam.get("/alerts")).is_empty()
  })
}

test "conversations that outlast a shift are paged in the queue's order, even as one is raised" {
  with_server(() => {
    sam = hire("sam", :supervisor)
    var ids = List<Text>()
    for i, urgency in [Urgency.routine, :elevated, :routine, :routine] {
      ids.push(add_ticket(sam, urgency))
      expect claim_ticket(on_shift("vera{i}", :volunteer, 30)) == ids[i]
    }

    pass(30m)
    first = sam.get("/alerts?limit=2")
    expect listed(first) == [ids[1], ids[0]]
    for cursor in ["routine.zzz", "routine.", "routine", "urgent.{ids[3]}", ".{ids[3]}"] {
      expect listed(sam.get("/alerts?limit=2&from={cursor}")) == listed(first)
    }

    expect raise_ticket(sam, ids[0], :urgent).status() == 200
    second = sam.get("/alerts?limit=2&from={first.text_at("next")}")
    expect listed(second) == ids[2..] and second.json_at("next") == "null"

    _ = plan_shift(sam, 60)
    expect claim_ticket(sam) == ids[0] and listed(sam.get("/alerts")) == ids[1..]
  })
}

test "an urgent conversation that outlasts a shift is an alert even while it's out of the queue" {
  (now, limit) = (Moment.epoch() + 1h, each(1..=6))
  var state = State {}
  for id in ["a", "b", "c", "d"] {
    state.people.put(id, Person { name: id, role: :volunteer })
    shifts.plan(edit state, id, now, now - 1h)
    tickets.add(edit state, id, if id == "a" { :elevated } else { :urgent }, now - 1h)
    expect conversations.claim_next(edit state, id, now - 1h) == id
  }

  // Only these two are in the queue.
  shifts.review(edit state, "c", now)
  tickets.add(edit state, "e", :urgent, now)
  expect_pages(state, now, limit, ["c", "e", "b", "d", "a"])
}

fn expect_pages(state: State, now: Moment, limit: Int, expected: List<Text>) {
  var ids = List<Text>(), from = ""
  loop {
    shown = page(state, now, Paging { from, limit })
    ids.append(shown.items.map(item => item.id))
    from = shown.next else break
    expect shown.items.size == limit and ids.size < expected.size
  }

  expect ids == expected and count(state, now) == expected.size
}

test "the stream tells of a conversation that outlasts a shift, even past the first page" {
  with_server(() => {
    (sam, vera) = (hire("sam", :supervisor), on_shift("vera", :volunteer))
    id = start_talking(vera, sam, :routine)
    for _ in 0..50 { _ = add_ticket(sam, :urgent) }
    live = sam.stream("/alerts/events")
    expect live.read_for(100ms).size == 1

    expect try_log_out(vera).status() == 204
    expect live.read_for(100ms).size == 1
    expect raise_ticket(sam, id, :elevated).status() == 200
    expect live.read_for(100ms).size == 1
    live.close()
  })
}

test "calls for help come first, oldest first, and a ticket is listed and counted once" {
  with_server(() => {
    (sam, vera, val) = (
      hire("sam", :supervisor),
      on_shift("vera", :volunteer, 240),
      on_shift("val", :volunteer, 240),
    )
    (veras, vals) = (add_ticket(sam, :routine), add_ticket(sam, :routine))
    expect claim_ticket(vera) == veras and claim_ticket(val) == vals
    waiting = add_ticket(sam, :urgent)
    expect call_for_help(val, vals).status() == 200
    wait(1s)
    expect call_for_help(vera, veras).status() == 200
    expect raise_ticket(vera, veras, :urgent).status() == 200
      and plan_shift(vera, 10).status() == 200

    first = sam.get("/alerts?limit=1")
    second = sam.get("/alerts?limit=1&from={first.text_at("next")}")
    third = sam.get("/alerts?limit=1&from={second.text_at("next")}")
    expect listed(first) == [vals] and listed(second) == [veras] and listed(third) == [waiting]
    expect third.json_at("next") == "null" and sam.get("/demand").int_at("alerts") == 3

    time = first.text_at("next").cut('.').0
    for cursor in ["zzz", time, "{time}.", "{time}.zzz", "zzz.{vals}"] {
      expect listed(sam.get("/alerts?from={cursor}")) == [vals, veras, waiting]
    }

    // The next page starts in the same place, though the call before it has ended.
    expect val.delete("/tickets/{vals}/help").status() == 200
    expect listed(sam.get("/alerts?from={first.text_at("next")}")) == [veras, waiting]
  })
}

// Follows `next` to the end of the list.
fn alerts_in_pages(viewer: TestClient, limit: Int) -> List<Text> {
  var ids = List<Text>(), from = ""
  loop {
    shown = viewer.get("/alerts?limit={limit}&from={from}")
    expect 1 <= listed(shown).size <= limit
    ids.append(listed(shown))
    if shown.json_at("next") == "null" { return ids }
    from = shown.text_at("next")
  }
}

test "pages of any size list every kind of alert in order, and none is empty" {
  with_server(() => {
    sam = hire("sam", :supervisor)
    (val, vera) = (on_shift("val", :volunteer, 30), on_shift("vera", :volunteer, 30))
    vic = on_shift("vic", :volunteer, 240)
    vals = start_talking(val, sam, :routine)
    veras = start_talking(vera, sam, :urgent)
    expect keep(vera, veras).status() == 200
    vics = start_talking(vic, sam, :routine)
    expect call_for_help(vic, vics).status() == 200
    waiting = add_ticket(sam, :urgent)
    pass(31m)
    expect listed(sam.get("/alerts")) == [vics, waiting, veras, vals]
    for limit in 1..=4 {
      expect alerts_in_pages(sam, limit) == [vics, waiting, veras, vals]
    }

    expect try_log_out(vera).status() == 204
    for limit in 1..=4 {
      expect alerts_in_pages(sam, limit) == [vics, veras, waiting, vals]
    }
  })
}

// A client may hold one of these across an upgrade.
test "a cursor has a call's time, an urgent ticket's id alone, or a conversation's urgency" {
  now = Moment.epoch() + 1h
  var state = State {}
  for id in ["a", "c", "d", "e"] {
    state.people.put(id, Person { name: id, role: :volunteer })
    shifts.plan(edit state, id, now, now - 1h)
    tickets.add(edit state, id, if id == "c" { :urgent } else { :routine }, now - 1h)
    expect conversations.claim_next(edit state, id, now - 1h) == id
  }

  help.call(edit state, "a", "a", now)
  tickets.add(edit state, "b", :urgent, now)
  cursors: List<Text> = ["", "{now.sort_key()}.a", "b", "urgent.c", "routine.d"]
  for i, id in ["a", "b", "c", "d", "e"] {
    shown = page(state, now, Paging { from: cursors[i], limit: 1 })
    expect shown.items.map(item => item.id) == [id] and shown.next == cursors.get(i + 1)
  }
}

test "calls at one moment are in order of arrival, and pages of any size miss no alert" {
  (now, limit) = (Moment.epoch() + 1h, each(1..=8))
  var state = State {}
  for id in ["b", "c", "d", "e", "f"] {
    state.people.put(id, Person { name: id, role: :volunteer })
    shifts.plan(edit state, id, now, now - 1h)
    tickets.add(edit state, id, if id == "d" { :urgent } else { :routine }, now - 1h)
    expect conversations.claim_next(edit state, id, now - 1h) == id
  }

  for id in state.shifts.all().keys() { shifts.review(edit state, id, now) }
  for id in ["a", "g"] { tickets.add(edit state, id, :urgent, now) }
  for id in ["e", "c", "d"] { help.call(edit state, id, id, now) }
  help.call(edit state, "f", "f", now - 1us)
  expect_pages(state, now, limit, ["f", "c", "d", "e", "a", "g", "b"])
}

test "the stream tells of a call past the first page, whose ticket was already an alert" {
  with_server(() => {
    sam = hire("sam", :supervisor)
    team = List.filled_by(51, i => on_shift("vera{i}", :volunteer))
    ids = team.map(_ => add_ticket(sam, :urgent))
    for i, vera in team { expect claim_ticket(vera) == ids[i] }
    for i in 0..50 { expect call_for_help(team[i], ids[i]).status() == 200 }
    expect plan_shift(team[50], 5).status() == 200
    live = sam.stream("/alerts/events")
    expect live.read_for(100ms).size == 1 and sam.get("/demand").int_at("alerts") == 51

    expect call_for_help(team[50], ids[50]).status() == 200
    expect live.read_for(100ms).size == 1 and sam.get("/demand").int_at("alerts") == 51
    live.close()
  })
}

test "the stream tells of a change to an urgent ticket past the first page" {
  with_server(() => {
    (sam, vera) = (hire("sam", :supervisor), on_shift("vera", :volunteer, 240))
    earlier = List.filled_by(50, _ => add_ticket(sam, :routine))
    veras = start_talking(vera, sam, :urgent)
    for id in earlier { expect raise_ticket(sam, id, :urgent).status() == 200 }
    expect plan_shift(vera, 10).text_at("ticket.status") == "needs_handover"
    expect listed(sam.get("/alerts?limit=200")) == earlier + [veras]
    live = sam.stream("/alerts/events")
    expect live.read_for(2s).size == 1

    expect vera.post("/tickets/{veras}/requeue", "").status() == 200
    expect live.read_for(100ms).size == 1
    last = add_ticket(sam, :urgent)
    expect live.read_for(100ms).size == 1
    expect sam.post("/tickets/{last}/withdraw", "").status() == 200
    expect live.read_for(100ms).size == 1
    expect live.read_for(1m).size == 2
    live.close()
  })
}

type Step =
  | add_routine
  | raise
  | withdraw
  | shorten_shift
  | lengthen_shift
  | log_out
  | requeue
  | finish
  | keep
  | call
  | answer
  | relief_comes

// Some of these are refused, or leave the alerts as they were.
fn take_step(step: Step, sam: TestClient, vera: TestClient, id: Str) {
  match step {
    :add_routine => _ = add_ticket(sam, :routine)
    :raise => _ = raise_ticket(sam, id, :urgent)
    :withdraw => _ = sam.post("/tickets/{id}/withdraw", "")
    :shorten_shift => _ = plan_shift(vera, 10)
    :lengthen_shift => _ = plan_shift(vera, 240)
    :log_out => _ = try_log_out(scene.log_in("vera"))
    :requeue | :finish | :keep => _ = vera.post("/tickets/{id}/{step}", "")
    :call => _ = call_for_help(vera, id)
    :answer => _ = answer_call(sam, id)
    :relief_comes => _ = plan_shift(scene.log_in("val"), 240)
  }
}

// The scene is over before the first reminder, which would hide a missing event.
test "the stream tells of every change to the alerts, and of no other while they fit on a page" {
  set_time_limit(5m)
  (earlier_count, urgency) = (each(49, 50), each(Urgency.elevated, :urgent))
  steps = [each(Step.shorten_shift, :log_out, :requeue, :call), each(Step.all)]
  with_server(() => {
    (sam, vera, _) =
      (on_shift("sam", :supervisor), on_shift("vera", :volunteer), hire("val", :volunteer))
    earlier = List.filled_by(earlier_count, _ => add_ticket(sam, :routine))
    veras = start_talking(vera, sam, urgency)
    for id in earlier { expect raise_ticket(sam, id, :urgent).status() == 200 }
    live = sam.stream("/alerts/events")
    expect live.read_for(100ms).size == 1

    for step in steps {
      before = sam.get("/alerts?limit=200")
      take_step(step, sam, vera, veras)
      was_told = not live.read_for(100ms).is_empty()
      after = sam.get("/alerts?limit=200")
      if after.body != before.body {
        expect was_told
      } else if after.int_at("items.size") <= 50 {
        expect not was_told
      }
    }

    live.close()
  })
}

test "the stream tells of a change past the first page that only the clock makes" {
  with_server(() => {
    (sam, vera) = (hire("sam", :supervisor), on_shift("vera", :volunteer))
    expect add_ticket(sam, :routine) == claim_ticket(vera)
    for _ in 0..51 { _ = add_ticket(sam, :urgent) }

    // Her shift ends between two reminders, and no job can save anything then.
    wait(15s)
    expect plan_shift(vera, 1).status() == 200
    set_disk_fault(:full)
    wait(58s)
    live = sam.stream("/alerts/events")
    expect live.read_for(1900ms).size == 1
    expect live.read_for(1100ms).size == 1 and sam.get("/demand").int_at("alerts") == 52
    live.close()
  })
}

test "a stream ends when its reader is no longer a supervisor" {
  with_server(() => {
    sam = hire("sam", :supervisor)
    live = quiet_stream(sam)
    expect try_set_role(coordinator(), id_of(sam), :volunteer).status() == 200
    expect live.wait_for_close(2s) is not none
  })
}

test "a supervisor takes only urgent tickets, and recovers like anyone else" {
  with_server(() => {
    (sam, sue) = (on_shift("sam", :supervisor), on_shift("sue", :supervisor))
    _ = add_ticket(sam, :elevated)
    expect refusal(try_claim(sam)) == "409 nothing_urgent"

    for supervisor in [sam, sue] {
      _ = add_ticket(sam, :urgent)
      expect converse(supervisor, 5).text_at("availability") == "debriefing_owed"
    }

    expect refusal(sue.post("/debriefings/{id_of(sam)}/take", "")) == "409 on_break"
    pass(16m)
    expect refusal(sam.post("/debriefings/{id_of(sam)}/take", "")) == "409 own_debriefing"
    debrief(sue, sam)
    debrief(sam, sue)
  })
}

test "a supervisor can't take a ticket if that would leave a trainee alone" {
  with_server(() => {
    (sam, tia) = (on_shift("sam", :supervisor), on_shift("tia", :trainee))
    ids = List.filled_by(2, _ => add_ticket(sam, :urgent))
    _ = claim_ticket(tia)
    expect refusal(try_claim(sam)) == "409 backing_trainees"
    expect listed(sam.get("/alerts")) == [ids[1]]

    _ = on_shift("sue", :supervisor)
    expect claim_ticket(sam) == ids[1]
    expect tia.get("/me").text_at("ticket.supervisor") == "sue"
  })
}

test "a supervisor can take over from their own trainee" {
  with_server(() => {
    (sam, tia) = (on_shift("sam", :supervisor), on_shift("tia", :trainee))
    _ = add_ticket(sam, :urgent)
    _ = claim_ticket(tia)
    _ = plan_shift(tia, 5)
    expect try_claim(sam).text_at("taken_over_from") == "tia"
  })
}

// Memory stands in for time, since it's the same in every run.
fn costs_of_an_urgent_ticket(state: State, now: Moment) -> List<Int> {
  [
    sim.bytes_allocated(() => _ = count(state, now)),
    sim.bytes_allocated(() => _ = page(state, now, Paging {})),
    sim.bytes_allocated(() => _ = demand.measure(state, now)),
    sim.bytes_allocated(() => _ = conversations.offer_for(state, "trainee", now)),
  ]
}

// A stream reads the alerts less often if that's slow.
test "showing or claiming a ticket costs no more for volunteers and trainees who are off shift" {
  now = Moment.epoch()
  var state = State {}
  tickets.add(edit state, "ticket", :urgent, now)
  for role in [Role.volunteer, :trainee, :supervisor] {
    state.people.put(role.name, Person { name: role.name, role })
    shifts.plan(edit state, role.name, now + 1h, now)
  }

  (costs, absent) = (costs_of_an_urgent_ticket(state, now), each(Role.volunteer, :trainee))
  for i in 0..5000 {
    state.people.put("{i}", Person { name: "pat", role: absent })
  }

  for i, cost in costs_of_an_urgent_ticket(state, now) { expect cost <= costs[i] }
}
