import json
import tasks
import server/scenarios { TestClient, as_user, checkpoint, day, kill, start }
import ./scene {
  add_ticket, claim_ticket, coordinator, hire, id_of, join, listed, log_in, on_shift, pass,
  plan_shift, refusal, ticket_status, try_claim, try_invite, try_log_in, with_server,
}

with scenarios

test "an invitation works once, and gives its role" {
  with_server(() => {
    code = try_invite("sam", :supervisor).text_at("code")
    expect refusal(try_invite("Sam", :coordinator)) == "409 taken"
    expect join(code, "sam password").status() == 204
    expect refusal(join(code, "a thief's password")) == "403 bad_code"
    expect refusal(try_invite("sam", :trainee)) == "409 taken"
    expect log_in("sam").get("/me").text_at("role") == "supervisor"
  })
}

test "an invitation lasts a week, though its sender changes their password" {
  with_server(() => {
    cleo = hire("cleo", :coordinator)
    maxs = cleo.post("/people", `{"name":"max","role":"volunteer"}`).text_at("code")
    mias = cleo.post("/people", `{"name":"mia","role":"volunteer"}`).text_at("code")
    change = `{"old_password":"cleo password","new_password":"another password"}`
    expect cleo.put("/me/password", change).status() == 200
    pass(day * 7 - 1h)
    expect join(maxs, "max password").status() == 204
    pass(2h)
    expect refusal(join(mias, "mia password")) == "403 bad_code"
  })
}

test "someone who forgot their password is invited again" {
  with_server(() => {
    (cora, vera) = (coordinator(), hire("vera", :volunteer))
    code = cora.post("/people/{id_of(vera)}/invitation", "").text_at("code")
    expect vera.get("/me").status() == 401
    expect try_log_in("vera", "vera password").status() == 401
    expect join(code, "another password").status() == 204
    expect try_log_in("vera", "another password").status() == 200
    expect refusal(cora.post("/people/{id_of(cora)}/invitation", "")) == "403 own_account"
  })
}

test "inviting someone again drops no caller, and asks for a handover until they're back" {
  name = each("tia", "sam")
  with_server(() => {
    (cora, sam, tia) = (coordinator(), on_shift("sam", :supervisor), on_shift("tia", :trainee))
    id = add_ticket(sam, :routine)
    _ = claim_ticket(tia)
    code = cora.post("/people/{id_of(log_in(name))}/invitation", "").text_at("code")
    expect ticket_status(cora, id) == "needs_handover"

    expect join(code, "{name} password").status() == 204
    _ = plan_shift(log_in(name), 60)
    expect ticket_status(cora, id) == "in_conversation"
  })
}

test "someone who's disabled has to be enabled before they're invited again" {
  with_server(() => {
    (cora, path) = (coordinator(), "/people/{id_of(hire("vera", :volunteer))}")
    expect cora.patch(path, `{"is_disabled":true}`).status() == 200
    refused = cora.post("{path}/invitation", "")
    expect refusal(refused) == "409 disabled" and refused.text_at("message").contains("enable")

    expect cora.patch(path, `{"is_disabled":false}`).status() == 200
    expect try_log_in("vera", "vera password").status() == 200
    expect not cora.post("{path}/invitation", "").text_at("code").is_empty()
  })
}

test "people are listed a page at a time" {
  with_server(() => {
    for name in ["tia", "tom"] { _ = try_invite(name, :trainee) }
    first = coordinator().get("/people?limit=2")
    second = coordinator().get("/people?limit=2&from={first.text_at("next")}")
    expect first.int_at("items.size") == 2 and second.int_at("items.size") == 1
    expect second.json_at("next") == "null"
  })
}

test "a trainee becomes a volunteer between shifts" {
  with_server(() => {
    (cora, tia) = (coordinator(), on_shift("tia", :trainee))
    (path, promotion) = ("/people/{id_of(tia)}", `{"role":"volunteer"}`)
    expect refusal(cora.patch(path, promotion)) == "409 on_shift"
    expect tia.delete("/me/shift").status() == 204
    expect cora.patch(path, promotion).status() == 200
    expect tia.get("/me").text_at("role") == "volunteer"
    expect refusal(cora.patch("/people/{id_of(cora)}", promotion)) == "403 own_account"
    expect cora.patch("/people/nobody", promotion).status() == 404
  })
}

test "a supervisor's limit can't go below the trainees whom they're backing" {
  with_server(() => {
    (cora, sam) = (coordinator(), on_shift("sam", :supervisor))
    (tia, tom) = (on_shift("tia", :trainee), on_shift("tom", :trainee))
    for _ in 0..2 { _ = add_ticket(sam, :routine) }
    _ = claim_ticket(tia)

    path = "/people/{id_of(sam)}"
    expect refusal(cora.patch(path, `{"trainee_limit":0}`)) == "409 backing_trainees"
    expect cora.patch(path, `{"trainee_limit":-1}`).status() == 400
    expect cora.patch(path, `{"trainee_limit":1}`).int_at("trainee_limit") == 1
    expect refusal(try_claim(tom)) == "409 no_supervisor"
  })
}

test "disabling someone ends their shift and their sessions, but never drops a caller" {
  with_server(() => {
    (cora, vera) = (coordinator(), on_shift("vera", :volunteer))
    (path, id) = ("/people/{id_of(vera)}", add_ticket(hire("ivy", :intake), :urgent))
    _ = claim_ticket(vera)
    expect refusal(cora.patch(path, `{"is_disabled":true}`)) == "409 in_conversation"
    expect cora.post("/tickets/{id}/requeue", "").status() == 200
    expect cora.patch(path, `{"is_disabled":true}`).status() == 200
    expect vera.get("/me").status() == 401 and listed(cora.get("/roster")).is_empty()
    expect try_log_in("vera", "vera password").status() == 403

    expect cora.patch(path, `{"is_disabled":false}`).status() == 200
    expect log_in("vera").get("/me").text_at("unrated_ticket") == id
  })
}

test "an invitation lapses when its sender is no longer a coordinator" {
  removal = each(`{"is_disabled":true}`, `{"role":"intake"}`)
  with_server(() => {
    cal = hire("cal", :coordinator)
    code = cal.post("/people", `{"name":"spare","role":"coordinator"}`).text_at("code")
    expect coordinator().patch("/people/{id_of(cal)}", removal).status() == 200
    expect refusal(join(code, "spare password")) == "403 bad_code"
    expect try_log_in("spare", "spare password").status() == 401
  })
}

test "an invitation that's sent again lapses with its new sender" {
  removal = each(`{"is_disabled":true}`, `{"role":"intake"}`)
  with_server(() => {
    (cora, cleo) = (coordinator(), hire("cleo", :coordinator))
    path = "/people/{id_of(hire("sam", :supervisor))}/invitation"
    kept = cleo.post(path, "").text_at("code")
    expect cora.patch("/people/{id_of(cleo)}", removal).status() == 200
    expect refusal(join(kept, "a thief's password")) == "403 bad_code"
    expect try_log_in("sam", "a thief's password").status() == 401

    expect join(cora.post(path, "").text_at("code"), "sam password").status() == 204
  })
}

type Removal = disabled | moved_to_intake | invited_again

test "an invitation that's withdrawn stays so once its sender has their account back" {
  removal = each(Removal.all)
  with_server(() => {
    (cora, cleo) = (coordinator(), hire("cleo", :coordinator))
    maxs = cleo.post("/people", `{"name":"max","role":"coordinator"}`)
    mias = cleo.post("/people", `{"name":"mia","role":"volunteer"}`)
    expect join(mias.text_at("code"), "mia password").status() == 204
    (neds, path) = (try_invite("ned", :volunteer), "/people/{id_of(cleo)}")
    last_reply = match removal {
      :disabled => {
        expect cora.patch(path, `{"is_disabled":true}`).status() == 200
        cora.patch(path, `{"is_disabled":false}`)
      }
      :moved_to_intake => {
        expect cora.patch(path, `{"role":"intake"}`).status() == 200
        cora.patch(path, `{"role":"coordinator"}`)
      }
      :invited_again => cora.post("{path}/invitation", "")
    }

    expect last_reply.status() == 200
    expect refusal(join(maxs.text_at("code"), "max password")) == "403 bad_code"
    kill()
    start([])
    expect refusal(join(maxs.text_at("code"), "max password")) == "403 bad_code"
    expect listed(cora.get("/people"), "name").has("max")
    expect try_log_in("mia", "mia password").status() == 200
    expect join(neds.text_at("code"), "ned password").status() == 204

    if removal is :invited_again {
      expect join(last_reply.text_at("code"), "cleo password").status() == 204
    }

    new_code = log_in("cleo").post("/people/{maxs.text_at("id")}/invitation", "").text_at("code")
    expect refusal(join(maxs.text_at("code"), "max password")) == "403 bad_code"
    expect join(new_code, "max password").status() == 204
  })
}

test "a code that's refused in older data stays refused once its sender has their rights back" {
  (role, is_disabled) = each((Role.intake, false), (Role.coordinator, true))
  var state = State {}
  state.people.put("cleo", Person { name: "cleo", role, is_disabled })
  state.people.put("max", Person { name: "max", role: :coordinator, invited_by: "cleo" })
  expect invitations.permit_joining(state, "max") fails error.Error { status: 403, .. }
  set_role(edit state, "cleo", :coordinator)
  set_disabled(edit state, "cleo", false, Moment.epoch())
  expect invitations.permit_joining(state, "max") fails error.Error { status: 403, .. }
}

type Sender = cleo | cal
type Invitee = max | mia

type SenderStep =
  | invites(Invitee)
  | set_disabled(Bool)
  | set_coordinator(Bool)
  | is_invited_again
  | logs_out

data SentCode { code: Text, sender: Sender, invitee: Invitee, is_good: Bool = true }

test "whatever happens to their senders, just the codes that were never withdrawn work" (
  steps: [(Sender, SenderStep); 7],
) {
  with_server(() => {
    cora = coordinator()
    paths = Sender.all.map(sender => "/people/{id_of(hire(sender.name, :coordinator))}")
    var sent = List<SentCode>(), invitee_ids = List<Text>()
    for i, invitee in Invitee.all {
      person = json.object().put("name", invitee.name).put("role", "coordinator").finish()
      reply = log_in(Sender.all[i].name).post("/people", person)
      invitee_ids.push(reply.text_at("id"))
      sent.push(SentCode { code: reply.text_at("code"), sender: Sender.all[i], invitee })
    }

    var is_disabled = [false; 2], is_coordinator = [true; 2]
    for (sender, step) in steps {
      (who, path) = (Int(sender), paths[Int(sender)])
      match step {
        :invites(invitee) => if is_coordinator[who] and not is_disabled[who] {
          reply = log_in(sender.name).post("/people/{invitee_ids[Int(invitee)]}/invitation", "")
          for edit earlier in sent {
            if earlier.invitee == invitee { earlier.is_good = false }
          }

          sent.push(SentCode { code: reply.text_at("code"), sender, invitee })
        }
        :set_disabled(to) => {
          expect cora.patch(path, json.object().put("is_disabled", to).finish()).status() == 200
          is_disabled[who] = to
        }
        :set_coordinator(to) => {
          role = if to { `{"role":"coordinator"}` } else { `{"role":"supervisor"}` }
          expect cora.patch(path, role).status() == 200
          is_coordinator[who] = to
        }
        :is_invited_again => if not is_disabled[who] {
          code = cora.post("{path}/invitation", "").text_at("code")
          expect join(code, "{sender} password").status() == 204
        }
        :logs_out => if not is_disabled[who] {
          expect log_in(sender.name).post("/logout", "").status() == 204
        }
      }

      if step is :set_disabled(true) | :set_coordinator(false) | :is_invited_again {
        for edit earlier in sent {
          if earlier.sender == sender { earlier.is_good = false }
        }
      }
    }

    for each_code in sent {
      reply = join(each_code.code, "a new password")
      if each_code.is_good {
        expect reply.status() == 204
      } else {
        expect reply.status() == 403 and reply.text_at("error") == "bad_code"
      }
    }
  })
}

test "a code that's sent as its sender is invited again never works" {
  with_server(() => {
    (cora, cleo) = (coordinator(), hire("cleo", :coordinator))
    path = "/people/{id_of(cleo)}/invitation"
    (cleos, maxs) = simulate(only: [], () => {
      tasks.all(
        () => cora.post(path, ""),
        () => cleo.post("/people", `{"name":"max","role":"coordinator"}`),
      )
    })

    expect join(cleos.text_at("code"), "cleo password").status() == 204
    expect maxs.status() == 401 or join(maxs.text_at("code"), "max password").status() == 403
  })
}

// An operator who restores a backup has to make these changes again.
test "the log says whose access was changed" {
  with_server(() => {
    (cora, id) = (coordinator(), id_of(hire("sam", :supervisor)))
    since = checkpoint()
    _ = match each(0..3) {
      0 => cora.patch("/people/{id}", `{"role":"volunteer"}`)
      1 => cora.patch("/people/{id}", `{"is_disabled":true}`)
      else => cora.post("/people/{id}/invitation", "")
    }

    expect since.was_logged(id)
  })
}

type AccountStep = invite_again | use_code | disable | enable | start_shift | log_out
type Staffer = vera | tia | sam

// Returns none if they're locked out.
fn signed_in(name: Str) -> TestClient? {
  reply = try_log_in(name, "{name} password")
  if reply.status() == 200 { as_user(name).with_login(reply) } else { none }
}

test "whatever is done to accounts, only people who are still there are counted on" (
  steps: [(Staffer, AccountStep); 5],
) {
  with_server(() => {
    (cora, ivy) = (coordinator(), hire("ivy", :intake))
    team = [on_shift("vera", :volunteer), on_shift("tia", :trainee), on_shift("sam", :supervisor)]
    paths = team.map(person => "/people/{id_of(person)}")
    var codes: List<Text> = ["", "", ""], is_there = [true; 3], is_disabled = [false; 3]
    for (who, step) in steps {
      path = paths[Int(who)]
      match step {
        :invite_again => {
          reply = cora.post("{path}/invitation", "")
          if is_disabled[Int(who)] {
            expect refusal(reply) == "409 disabled"
          } else {
            codes[Int(who)] = reply.text_at("code")
          }
        }
        :use_code => _ = join(codes[Int(who)], "{who} password")
        :disable => expect cora.patch(path, `{"is_disabled":true}`).status() == 200
        :enable => expect cora.patch(path, `{"is_disabled":false}`).status() == 200
        :start_shift => if signed_in(who.name) is some(person) {
          is_there[Int(who)] = plan_shift(person, 480).status() == 200
        }
        :log_out => if signed_in(who.name) is some(person) {
          expect person.post("/logout", "").status() == 204
        }
      }

      if step is :disable | :enable { is_disabled[Int(who)] = step is :disable }
      if step is :invite_again | :disable | :log_out { is_there[Int(who)] = false }
    }

    for _ in 0..2 { _ = add_ticket(ivy, :urgent) }
    (alerts, shortfall) = (listed(cora.get("/alerts")), cora.get("/demand").int_at("shortfall"))
    if signed_in("vera") is some(vera) { _ = try_claim(vera) }
    if signed_in("tia") is some(tia) and try_claim(tia).status() == 200 {
      expect signed_in("sam") is not none
    }

    left = listed(cora.get("/queue"))
    expect alerts == left and shortfall == left.size

    [has_volunteer, has_trainee, has_supervisor] = is_there
    expect left.size == [has_volunteer, has_trainee and has_supervisor].count(takes => not takes)
  })
}
