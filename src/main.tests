// These tests find every route by themselves.
import server/access_test { Customer }
import server/request_search
import server/scenarios { checkpoint, count_writes_containing, served_routes }
import ./scene {
  add_ticket, call_for_help, claim_ticket, debrief, finish_ticket, hire, id_of, keep, log_in,
  on_shift, pass, plan_shift, raise_ticket, rate_ticket, stop_keeping, try_invite, try_invite_again,
  try_set_role, with_server,
}
import ./state { Role, Urgency }

with scenarios

// Adds a person in each role, and lists the only routes that each may use.
fn set_up_team(name: Str) -> Customer {
  coordinator = hire("{name}-coordinator", :coordinator)
  intake = hire("{name}-intake", :intake)
  supervisor = hire("{name}-supervisor", :supervisor)
  volunteer = hire("{name}-volunteer", :volunteer)
  shaken = hire("{name}-shaken", :volunteer)
  trainee = hire("{name}-trainee", :trainee)

  newcomer = try_invite(scene.coordinator(), "{name}-newcomer", :trainee).text_at("id")
  expect try_set_role(coordinator, newcomer, :volunteer).status() == 200
  expect try_invite_again(coordinator, newcomer).status() == 200

  ticket = add_ticket(intake, :routine)
  for urgency in Urgency.all.reversed() {
    expect raise_ticket(intake, ticket, urgency).status() == 200
  }

  for person in [supervisor, volunteer, shaken, trainee] {
    expect plan_shift(person, 480).status() == 200
  }

  claimed = claim_ticket(volunteer)
  expect keep(volunteer, claimed).status() == 200
  expect stop_keeping(volunteer, claimed).status() == 200
  expect call_for_help(volunteer, claimed).status() == 200
  for step in ["answer", "release"] {
    expect supervisor.post("/tickets/{claimed}/help/{step}", "").status() == 200
  }

  expect volunteer.delete("/tickets/{claimed}/help").status() == 200
  expect coordinator.post("/tickets/{claimed}/requeue", "").status() == 200
  expect rate_ticket(volunteer, claimed, 5).status() == 200
  expect supervisor.post("/debriefings/{id_of(volunteer)}/release", "").status() == 204
  debrief(supervisor, volunteer)

  // Leave a debriefing and a ticket waiting.
  expect call_for_help(shaken, claim_ticket(shaken)).status() == 200
  for step in ["answer", "take-over"] {
    expect supervisor.post("/tickets/{claimed}/help/{step}", "").status() == 200
  }

  finish_ticket(supervisor, claimed)
  light = `{"heaviness":1,"wants_debriefing":false}`
  expect supervisor.post("/tickets/{claimed}/rating", light).status() == 200
  expect rate_ticket(shaken, claimed, 5).status() == 200
  _ = add_ticket(intake, :urgent)

  all_but_own = "/* except /me/* /join /login /logout /healthz"
  all_but_counseling =
    "{all_but_own} /queue/claim /tickets/:id/finish /tickets/:id/requeue /tickets/:id/rating"
      + " /tickets/:id/help"
  Customer {
    people: [coordinator, supervisor, intake, volunteer, shaken, trainee],
    refused: [
      (coordinator, "POST PUT DELETE /tickets/* except /tickets/:id/requeue"),
      (coordinator, "/me/shift"),
      (coordinator, "/queue/claim"),
      (coordinator, "POST /debriefings/*"),
      (intake, "/me/shift"),
      (
        intake,
        "{all_but_own} /tickets /tickets/:id /tickets/:id/urgency /tickets/:id/withdraw /queue",
      ),
      (supervisor, "/people/*"),
      (volunteer, "{all_but_counseling} /tickets/:id/keep"),
      (trainee, all_but_counseling),
    ],
  }
}

// There's one helpline, so all of its people share their data.
test "each role is kept to its own routes" {
  set_time_limit(5m)
  access_test.run(with_server, set_up_team, [:shared("/*")])
}

test "no route logs or saves a caller's words, whichever part of a request has them" {
  role = each(Role.all)
  with_server(() => {
    (words, since) = ("my-name-is-Robin", checkpoint())
    var person = hire("pat", role)
    for (method, pattern) in served_routes() {
      path = pattern.replace(":id", words)
      for i, body in ["", `{"urgency":"urgent"}`, `{"heaviness":1}`, `{"WORDS":"WORDS"}`] {
        client = person.with_header("idempotency-key", "{words}{pattern}{i}").with_timeout(1s)
        _ = client.call(method, "{path}?from={words}", body.replace("WORDS", words))
      }

      if pattern == "/logout" { person = log_in("pat") }
    }

    expect since.places_reached(words).is_empty()
    expect count_writes_containing(words) == 0
  })
}

// The search repeats its set-up about a hundred times for each seed, so this one is short.
fn set_up_pair(name: Str) -> Customer {
  (supervisor, trainee) = (on_shift("{name}-sam", :supervisor), on_shift("{name}-tia", :trainee))
  expect supervisor.post("/tickets/{add_ticket(supervisor, :urgent)}/withdraw", "").status() == 200
  id = add_ticket(supervisor, :urgent)
  expect call_for_help(trainee, claim_ticket(trainee)).status() == 200
  for step in ["answer", "release"] {
    expect supervisor.post("/tickets/{id}/help/{step}", "").status() == 200
  }

  expect trainee.delete("/tickets/{id}/help").status() == 200
  expect call_for_help(trainee, id).status() == 200
  for step in ["answer", "take-over"] {
    expect supervisor.post("/tickets/{id}/help/{step}", "").status() == 200
  }

  expect keep(supervisor, id).status() == 200
  expect stop_keeping(supervisor, id).status() == 200
  finish_ticket(supervisor, id)
  expect rate_ticket(supervisor, id, 1).status() == 200
  pass(2m)
  expect rate_ticket(trainee, id, 5).status() == 200
  expect supervisor.post("/debriefings/{id_of(trainee)}/release", "").status() == 204
  debrief(supervisor, trainee)

  // The search replays these requests, which would get no further than the claim during a break.
  pass(100m)
  Customer { people: [scene.coordinator(), supervisor, trainee] }
}

type SearchSeed = u8 where it < 32

test "no sequence of requests breaks a rule or gets a 500" (seed: SearchSeed) {
  set_time_limit(10m)
  request_search.run(with_server, seed, set_up_pair)
}
