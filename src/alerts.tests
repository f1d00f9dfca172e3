import sim
import server/scenarios { TestClient, set_disk_fault, wait }
import ./conversations
import ./demand
import ./scene {
  add_ticket, call_for_help, claim_ticket, converse, coordinator, hire, keep, listed, on_shift,
  pass, plan_shift, quiet_stream, raise_ticket, refusal, start_talking, ticket_status, try_claim,
  try_leave, try_log_out, with_server,
}
import ./help
import ./shifts
import ./state { Person, Role }

with scenarios

fn expect_pages(state: State, now: Moment, limit: Int, expected: List<Text>) {
  var ids = List<Text>(), from = ""
  loop {
    shown = page(state, now, Paging { from, limit })
    ids.append(shown.items.map(item => item.id))
    from = shown.next else break
    expect shown.items.size == limit and ids.size < expected.size
  }

  expect ids == expected and count(state, now) == expected.size
}

// ## Urgent tickets

test "urgent tickets beyond those that people are free for are shown at once" {
  with_server(() => {
    (ivy, sam) = (hire("ivy", :intake), hire("sam", :supervisor))
    _ = add_ticket(ivy, :elevated)
    (first, second) = (add_ticket(ivy, :urgent), add_ticket(ivy, :urgent))
    expect listed(sam.get("/alerts")) == [first, second]

    vera = on_shift("vera", :volunteer)
    expect listed(sam.get("/alerts")) == [second]
    vic = on_shift("vic", :volunteer)
    expect listed(sam.get("/alerts")).is_empty()

    _ = converse(vera, 1)
    expect try_leave(vic).status() == 204
    expect listed(sam.get("/alerts")) == [second]
  })
}

test "trainees count only as far as supervisors have room for them" {
  with_server(() => {
    (ivy, sam) = (hire("ivy", :intake), hire("sam", :supervisor))
    for name in ["tia", "tom", "tess"] { _ = on_shift(name, :trainee) }
    ids = List.filled_by(3, _ => add_ticket(ivy, :urgent))
    expect listed(sam.get("/alerts")) == ids
    _ = plan_shift(sam, 60)
    expect listed(sam.get("/alerts")) == [ids[2]]
  })
}

test "a ticket that a free volunteer doesn't claim is shown after two minutes" {
  with_server(() => {
    (sam, _) = (hire("sam", :supervisor), on_shift("vera", :volunteer))
    id = add_ticket(sam, :urgent)
    pass(119s)
    expect listed(sam.get("/alerts")).is_empty()
    wait(1s)
    expect listed(sam.get("/alerts")) == [id]
  })
}

test "an urgent conversation that nobody can take over is shown" {
  with_server(() => {
    (sam, vera) = (hire("sam", :supervisor), on_shift("vera", :volunteer))
    id = add_ticket(sam, :urgent)
    _ = claim_ticket(vera)
    _ = plan_shift(vera, 5)
    expect listed(sam.get("/alerts")) == [id]
  })
}

test "an urgent conversation that a free volunteer doesn't take over is shown after two minutes" {
  is_trainee = each(false, true)
  with_server(() => {
    sam = on_shift("sam", :supervisor, 60)
    lee = if is_trainee { on_shift("lee", :trainee) } else { on_shift("lee", :volunteer, 60) }
    id = add_ticket(sam, :urgent)
    _ = claim_ticket(lee)
    _ = on_shift("vic", :volunteer)
    pass(46m + 58s)
    expect listed(sam.get("/alerts")).is_empty()
    wait(2s)
    expect listed(sam.get("/alerts")) == [id]
    pass(4h)
    expect listed(sam.get("/alerts")) == [id]
  })
}

test "while nothing can be saved, a handover that falls due is no alert until the shift's end" {
  with_server(() => {
    (sam, vera) = (hire("sam", :supervisor), on_shift("vera", :volunteer, 30))
    id = start_talking(vera, sam, :urgent)
    set_disk_fault(:full)
    pass(20m)
    expect listed(sam.get("/alerts")).is_empty()
    pass(10m)
    expect listed(sam.get("/alerts")) == [id] and ticket_status(sam, id) == "in_conversation"

    set_disk_fault(:ok)
    wait(2m)
    expect listed(sam.get("/alerts")) == [id] and ticket_status(sam, id) == "needs_handover"
  })
}

// ## Conversations that outlast a shift

test "a routine conversation is an alert, after the urgent ones, once its supervisor's shift ends" {
  with_server(() => {
    (cora, sue, tom) = (coordinator(), hire("sue", :supervisor), on_shift("tom", :trainee, 240))
    routine = add_ticket(sue, :routine)
    _ = on_shift("sam", :supervisor, 30)
    expect claim_ticket(tom) == routine
    pass(29m)
    live = quiet_stream(sue)
    expect live.read_for(59s).is_empty()
    expect live.read_for(1900ms).size == 1 and listed(sue.get("/alerts")) == [routine]
    live.close()

    urgent = add_ticket(sue, :urgent)
    first = sue.get("/alerts?limit=1")
    second = sue.get("/alerts?limit=1&from={first.text_at("next")}")
    expect listed(first) == [urgent] and listed(second) == [routine]
    expect second.json_at("next") == "null" and cora.get("/demand").int_at("alerts") == 2

    _ = plan_shift(sue, 240)
    pass(61s)
    expect tom.get("/me").text_at("ticket.supervisor") == "sue"
    expect listed(sue.get("/alerts")) == [urgent]
  })
}

test "an elevated conversation is an alert once its counselor's shift ends, whoever is free" {
  with_server(() => {
    (sam, val) = (on_shift("sam", :supervisor, 240), on_shift("val", :volunteer, 240))
    id = add_ticket(sam, :elevated)
    expect claim_ticket(on_shift("vera", :volunteer, 30)) == id
    pass(29m)
    expect listed(sam.get("/alerts")).is_empty()
    pass(1m)
    expect listed(sam.get("/alerts")) == [id]
    expect refusal(try_claim(sam)) == "409 nothing_urgent"
    expect claim_ticket(val) == id and listed(sam.get("/alerts")).is_empty()
  })
}

test "an urgent conversation that outlasts a shift is an alert even while it's out of the queue" {
  (now, limit) = (Moment.epoch() + 1h, each(1..=6))
  var state = State {}
  for id in ["a", "b", "c", "d"] {
    state.people.put(id, Person { name: id, role: :volunteer })
    shifts.plan(edit state, id, now, now - 1h)
    tickets.add(edit state, id, if id == "a" { :elevated } else { :urgent }, now - 1h)
    expect conversations.claim_next(edit state, id, now - 1h) == id
  }

  // Only these two are in the queue.
  shifts.review(edit state, "c", now)
  tickets.add(edit state, "e", :urgent, now)
  expect_pages(state, now, limit, ["c", "e", "b", "d", "a"])
}

// ## Order, pages and cursors

test "alerts are listed a page at a time, and a bad cursor hides none" {
  with_server(() => {
    (sam, _) = (hire("sam", :supervisor), on_shift("vera", :volunteer))
    ids = List.filled_by(6, _ => add_ticket(sam, :urgent))
    first = sam.get("/alerts?limit=2")
    expect listed(first) == ids[1..3]
    expect listed(sam.get("/alerts?limit=2&from=zzz")) == ids[1..3]

    // The next page starts in the same place, though the ticket before it has gone.
    expect sam.post("/tickets/{ids[2]}/withdraw", "").status() == 200
    second = sam.get("/alerts?limit=3&from={first.text_at("next")}")
    expect listed(second) == ids[3..] and second.json_at("next") == "null"
  })
}

test "conversations that outlast a shift are paged in the queue's order, even as one is raised" {
  with_server(() => {
    sam = hire("sam", :supervisor)
    var ids = List<Text>()
    for i, urgency in [Urgency.routine, :elevated, :routine, :routine] {
      ids.push(add_ticket(sam, urgency))
      expect claim_ticket(on_shift("vera{i}", :volunteer, 30)) == ids[i]
    }

    pass(30m)
    first = sam.get("/alerts?limit=2")
    expect listed(first) == [ids[1], ids[0]]
    for cursor in ["routine.zzz", "routine.", "routine", "urgent.{ids[3]}", ".{ids[3]}"] {
      expect listed(sam.get("/alerts?limit=2&from={cursor}")) == listed(first)
    }

    expect raise_ticket(sam, ids[0], :urgent).status() == 200
    second = sam.get("/alerts?limit=2&from={first.text_at("next")}")
    expect listed(second) == ids[2..] and second.json_at("next") == "null"

    _ = plan_shift(sam, 60)
    expect claim_ticket(sam) == ids[0] and listed(sam.get("/alerts")) == ids[1..]
  })
}

test "calls for help come first, oldest first, and a ticket is listed and counted once" {
  with_server(() => {
    (sam, vera, val) = (
      hire("sam", :supervisor),
      on_shift("vera", :volunteer, 240),
      on_shift("val", :volunteer, 240),
    )
    (veras, vals) = (add_ticket(sam, :routine), add_ticket(sam, :routine))
    expect claim_ticket(vera) == veras and claim_ticket(val) == vals
    waiting = add_ticket(sam, :urgent)
    expect call_for_help(val, vals).status() == 200
    wait(1s)
    expect call_for_help(vera, veras).status() == 200
    expect raise_ticket(vera, veras, :urgent).status() == 200
      and plan_shift(vera, 10).status() == 200

    first = sam.get("/alerts?limit=1")
    second = sam.get("/alerts?limit=1&from={first.text_at("next")}")
    third = sam.get("/alerts?limit=1&from={second.text_at("next")}")
    expect listed(first) == [vals] and listed(second) == [veras] and listed(third) == [waiting]
    expect third.json_at("next") == "null" and sam.get("/demand").int_at("alerts") == 3

    time = first.text_at("next").cut('.').0
    for cursor in ["zzz", time, "{time}.", "{time}.zzz", "zzz.{vals}"] {
      expect listed(sam.get("/alerts?from={cursor}")) == [vals, veras, waiting]
    }

    // The next page starts in the same place, though the call before it has ended.
    expect val.delete("/tickets/{vals}/help").status() == 200
    expect listed(sam.get("/alerts?from={first.text_at("next")}")) == [veras, waiting]
  })
}

test "calls at one moment are in order of arrival, and pages of any size miss no alert" {
  (now, limit) = (Moment.epoch() + 1h, each(1..=8))
  var state = State {}
  for id in ["b", "c", "d", "e", "f"] {
    state.people.put(id, Person { name: id, role: :volunteer })
    shifts.plan(edit state, id, now, now - 1h)
    tickets.add(edit state, id, if id == "d" { :urgent } else { :routine }, now - 1h)
    expect conversations.claim_next(edit state, id, now - 1h) == id
  }

  for id in state.shifts.all().keys() { shifts.review(edit state, id, now) }
  for id in ["a", "g"] { tickets.add(edit state, id, :urgent, now) }
  for id in ["e", "c", "d"] { help.call(edit state, id, id, now) }
  help.call(edit state, "f", "f", now - 1us)
  expect_pages(state, now, limit, ["f", "c", "d", "e", "a", "g", "b"])
}

// Follows `next` to the end of the list.
fn alerts_in_pages(viewer: TestClient, limit: Int) -> List<Text> {
  var ids = List<Text>(), from = ""
  loop {
    shown = viewer.get("/alerts?limit={limit}&from={from}")
    expect 1 <= listed(shown).size <= limit
    ids.append(listed(shown))
    if shown.json_at("next") == "null" { return ids }
    from = shown.text_at("next")
  }
}

test "pages of any size list every kind of alert in order, and none is empty" {
  with_server(() => {
    sam = hire("sam", :supervisor)
    (val, vera) = (on_shift("val", :volunteer, 30), on_shift("vera", :volunteer, 30))
    vic = on_shift("vic", :volunteer, 240)
    vals = start_talking(val, sam, :routine)
    veras = start_talking(vera, sam, :urgent)
    expect keep(vera, veras).status() == 200
    vics = start_talking(vic, sam, :routine)
    expect call_for_help(vic, vics).status() == 200
    waiting = add_ticket(sam, :urgent)
    pass(31m)
    expect listed(sam.get("/alerts")) == [vics, waiting, veras, vals]
    for limit in 1..=4 {
      expect alerts_in_pages(sam, limit) == [vics, waiting, veras, vals]
    }

    expect try_log_out(vera).status() == 204
    for limit in 1..=4 {
      expect alerts_in_pages(sam, limit) == [vics, veras, waiting, vals]
    }
  })
}

// A client may hold one of these across an upgrade.
test "a cursor has a call's time, an urgent ticket's id alone, or a conversation's urgency" {
  now = Moment.epoch() + 1h
  var state = State {}
  for id in ["a", "c", "d", "e"] {
    state.people.put(id, Person { name: id, role: :volunteer })
    shifts.plan(edit state, id, now, now - 1h)
    tickets.add(edit state, id, if id == "c" { :urgent } else { :routine }, now - 1h)
    expect conversations.claim_next(edit state, id, now - 1h) == id
  }

  help.call(edit state, "a", "a", now)
  tickets.add(edit state, "b", :urgent, now)
  cursors: List<Text> = ["", "{now.sort_key()}.a", "b", "urgent.c", "routine.d"]
  for i, id in ["a", "b", "c", "d", "e"] {
    shown = page(state, now, Paging { from: cursors[i], limit: 1 })
    expect shown.items.map(item => item.id) == [id] and shown.next == cursors.get(i + 1)
  }
}

// ## Cost

// Memory stands in for time, since it's the same in every run.
fn costs_of_an_urgent_ticket(state: State, now: Moment) -> List<Int> {
  [
    sim.bytes_allocated(() => _ = count(state, now)),
    sim.bytes_allocated(() => _ = page(state, now, Paging {})),
    sim.bytes_allocated(() => _ = demand.measure(state, now)),
    sim.bytes_allocated(() => _ = conversations.offer_for(state, "trainee", now)),
  ]
}

// A stream reads the alerts less often if that's slow.
test "showing or claiming a ticket costs no more for volunteers and trainees who are off shift" {
  now = Moment.epoch()
  var state = State {}
  tickets.add(edit state, "ticket", :urgent, now)
  for role in [Role.volunteer, :trainee, :supervisor] {
    state.people.put(role.name, Person { name: role.name, role })
    shifts.plan(edit state, role.name, now + 1h, now)
  }

  (costs, absent) = (costs_of_an_urgent_ticket(state, now), each(Role.volunteer, :trainee))
  for i in 0..5000 {
    state.people.put("{i}", Person { name: "pat", role: absent })
  }

  for i, cost in costs_of_an_urgent_ticket(state, now) { expect cost <= costs[i] }
}
