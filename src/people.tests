import tasks
import server/scenarios { Reply, TestClient, as_user, checkpoint, day, kill, start }
import ./scene {
  add_ticket, claim_ticket, coordinator, hire, id_of, join, listed, log_in, on_shift, pass,
  plan_shift, refusal, ticket_status, try_claim, try_invite, try_invite_again, try_leave,
  try_log_in, try_log_out, try_set_disabled, try_set_limit, try_set_role, with_server,
}

with scenarios

test "an invitation works once, and gives its role" {
  with_server(() => {
    code = try_invite(coordinator(), "sam", :supervisor).text_at("code")
    expect refusal(try_invite(coordinator(), "Sam", :coordinator)) == "409 taken"
    expect join(code, "sam password").status() == 204
    expect refusal(join(code, "a thief's password")) == "403 bad_code"
    expect refusal(try_invite(coordinator(), "sam", :trainee)) == "409 taken"
    expect log_in("sam").get("/me").text_at("role") == "supervisor"
  })
}

test "an invitation lasts a week, though its sender changes their password" {
  with_server(() => {
    cleo = hire("cleo", :coordinator)
    maxs = try_invite(cleo, "max", :volunteer).text_at("code")
    mias = try_invite(cleo, "mia", :volunteer).text_at("code")
    change = `{"old_password":"cleo password","new_password":"another password"}`
    expect cleo.put("/me/password", change).status() == 200
    pass(day * 7 - 1h)
    expect join(maxs, "max password").status() == 204
    pass(2h)
    expect refusal(join(mias, "mia password")) == "403 bad_code"
  })
}

test "someone who forgot their password is invited again" {
  with_server(() => {
    (cora, vera) = (coordinator(), hire("vera", :volunteer))
    code = try_invite_again(cora, id_of(vera)).text_at("code")
    expect vera.get("/me").status() == 401
    expect try_log_in("vera", "vera password").status() == 401
    expect join(code, "another password").status() == 204
    expect try_log_in("vera", "another password").status() == 200
    expect refusal(try_invite_again(cora, id_of(cora))) == "403 own_account"
  })
}

test "inviting someone again drops no caller, and asks for a handover until they're back" {
  name = each("tia", "sam")
  with_server(() => {
    (cora, sam, tia) = (coordinator(), on_shift("sam", :supervisor), on_shift("tia", :trainee))
    id = add_ticket(sam, :routine)
    _ = claim_ticket(tia)
    code = try_invite_again(cora, id_of(log_in(name))).text_at("code")
    expect ticket_status(cora, id) == "needs_handover"

    expect join(code, "{name} password").status() == 204
    _ = plan_shift(log_in(name), 60)
    expect ticket_status(cora, id) == "in_conversation"
  })
}

test "someone who's disabled has to be enabled before they're invited again" {
  with_server(() => {
    (cora, vera_id) = (coordinator(), id_of(hire("vera", :volunteer)))
    expect try_set_disabled(cora, vera_id, true).status() == 200
    refused = try_invite_again(cora, vera_id)
    expect refusal(refused) == "409 disabled" and refused.text_at("message").contains("enable")

    expect try_set_disabled(cora, vera_id, false).status() == 200
    expect try_log_in("vera", "vera password").status() == 200
    expect not try_invite_again(cora, vera_id).text_at("code").is_empty()
  })
}

test "people are listed a page at a time" {
  with_server(() => {
    for name in ["tia", "tom"] { _ = try_invite(coordinator(), name, :trainee) }
    first = coordinator().get("/people?limit=2")
    second = coordinator().get("/people?limit=2&from={first.text_at("next")}")
    expect first.int_at("items.size") == 2 and second.int_at("items.size") == 1
    expect second.json_at("next") == "null"
  })
}

test "a trainee becomes a volunteer between shifts" {
  with_server(() => {
    (cora, tia) = (coordinator(), on_shift("tia", :trainee))
    tia_id = id_of(tia)
    expect refusal(try_set_role(cora, tia_id, :volunteer)) == "409 on_shift"
    expect try_leave(tia).status() == 204
    expect try_set_role(cora, tia_id, :volunteer).status() == 200
    expect tia.get("/me").text_at("role") == "volunteer"
    expect refusal(try_set_role(cora, id_of(cora), :volunteer)) == "403 own_account"
    expect try_set_role(cora, "nobody", :volunteer).status() == 404
  })
}

test "a supervisor's limit can't go below the trainees whom they're backing" {
  with_server(() => {
    (cora, sam) = (coordinator(), on_shift("sam", :supervisor))
    (tia, tom) = (on_shift("tia", :trainee), on_shift("tom", :trainee))
    for _ in 0..2 { _ = add_ticket(sam, :routine) }
    _ = claim_ticket(tia)

    sam_id = id_of(sam)
    expect refusal(try_set_limit(cora, sam_id, 0)) == "409 backing_trainees"
    expect try_set_limit(cora, sam_id, -1).status() == 400
    expect try_set_limit(cora, sam_id, 1).int_at("trainee_limit") == 1
    expect refusal(try_claim(tom)) == "409 no_supervisor"
  })
}

test "disabling someone ends their shift and their sessions, but never drops a caller" {
  with_server(() => {
    (cora, vera) = (coordinator(), on_shift("vera", :volunteer))
    (vera_id, id) = (id_of(vera), add_ticket(hire("ivy", :intake), :urgent))
    _ = claim_ticket(vera)
    expect refusal(try_set_disabled(cora, vera_id, true)) == "409 in_conversation"
    expect cora.post("/tickets/{id}/requeue", "").status() == 200
    expect try_set_disabled(cora, vera_id, true).status() == 200
    expect vera.get("/me").status() == 401 and listed(cora.get("/roster")).is_empty()
    expect try_log_in("vera", "vera password").status() == 403

    expect try_set_disabled(cora, vera_id, false).status() == 200
    expect log_in("vera").get("/me").text_at("unrated_ticket") == id
  })
}

// The ways to take a coordinator's rights away.
type Removal = disabled | moved_to_intake | invited_again

fn try_remove(id: Str, removal: Removal) -> Reply {
  match removal {
    :disabled => try_set_disabled(coordinator(), id, true)
    :moved_to_intake => try_set_role(coordinator(), id, :intake)
    :invited_again => try_invite_again(coordinator(), id)
  }
}

test "an invitation lapses when its sender is no longer a coordinator" {
  removal = each(Removal.disabled, :moved_to_intake)
  with_server(() => {
    cal = hire("cal", :coordinator)
    code = try_invite(cal, "spare", :coordinator).text_at("code")
    expect try_remove(id_of(cal), removal).status() == 200
    expect refusal(join(code, "spare password")) == "403 bad_code"
    expect try_log_in("spare", "spare password").status() == 401
  })
}

test "an invitation that's sent again lapses with its new sender" {
  removal = each(Removal.disabled, :moved_to_intake)
  with_server(() => {
    (cora, cleo) = (coordinator(), hire("cleo", :coordinator))
    sam_id = id_of(hire("sam", :supervisor))
    kept = try_invite_again(cleo, sam_id).text_at("code")
    expect try_remove(id_of(cleo), removal).status() == 200
    expect refusal(join(kept, "a thief's password")) == "403 bad_code"
    expect try_log_in("sam", "a thief's password").status() == 401

    expect join(try_invite_again(cora, sam_id).text_at("code"), "sam password").status() == 204
  })
}

test "an invitation that's withdrawn stays so once its sender has their account back" {
  removal = each(Removal.all)
  with_server(() => {
    (cora, cleo) = (coordinator(), hire("cleo", :coordinator))
    maxs = try_invite(cleo, "max", :coordinator)
    mias = try_invite(cleo, "mia", :volunteer)
    expect join(mias.text_at("code"), "mia password").status() == 204
    (neds, cleo_id) = (try_invite(coordinator(), "ned", :volunteer), id_of(cleo))
    removed = try_remove(cleo_id, removal)
    expect removed.status() == 200
    match removal {
      :disabled => expect try_set_disabled(cora, cleo_id, false).status() == 200
      :moved_to_intake => expect try_set_role(cora, cleo_id, :coordinator).status() == 200
      :invited_again => {}
    }

    expect refusal(join(maxs.text_at("code"), "max password")) == "403 bad_code"
    kill()
    start([])
    expect refusal(join(maxs.text_at("code"), "max password")) == "403 bad_code"
    expect listed(cora.get("/people"), "name").has("max")
    expect try_log_in("mia", "mia password").status() == 200
    expect join(neds.text_at("code"), "ned password").status() == 204

    if removal is :invited_again {
      expect join(removed.text_at("code"), "cleo password").status() == 204
    }

    new_code = try_invite_again(log_in("cleo"), maxs.text_at("id")).text_at("code")
    expect refusal(join(maxs.text_at("code"), "max password")) == "403 bad_code"
    expect join(new_code, "max password").status() == 204
  })
}

test "a code that's refused in older data stays refused once its sender has their rights back" {
  (role, is_disabled) = each((Role.intake, false), (Role.coordinator, true))
  var state = State {}
  state.people.put("cleo", Person { name: "cleo", role, is_disabled })
  state.people.put("max", Person { name: "max", role: :coordinator, invited_by: "cleo" })
  expect invitations.permit_joining(state, "max") fails error.Error { status: 403, .. }
  set_role(edit state, "cleo", :coordinator)
  set_disabled(edit state, "cleo", false, Moment.epoch())
  expect invitations.permit_joining(state, "max") fails error.Error { status: 403, .. }
}

type Sender = cleo | cal
type Invitee = max | mia

type SenderStep =
  | invites(Invitee)
  | set_disabled(Bool)
  | set_coordinator(Bool)
  | is_invited_again
  | logs_out

data SentCode { code: Text, sender: Sender, invitee: Invitee, is_good: Bool = true }

test "whatever happens to their senders, just the codes that were never withdrawn work" (
  steps: [(Sender, SenderStep); 7],
) {
  with_server(() => {
    cora = coordinator()
    sender_ids = Sender.all.map(sender => id_of(hire(sender.name, :coordinator)))
    var sent = List<SentCode>(), invitee_ids = List<Text>()
    for i, invitee in Invitee.all {
      reply = try_invite(log_in(Sender.all[i].name), invitee.name, :coordinator)
      invitee_ids.push(reply.text_at("id"))
      sent.push(SentCode { code: reply.text_at("code"), sender: Sender.all[i], invitee })
    }

    var is_disabled = [false; 2], is_coordinator = [true; 2]
    for (sender, step) in steps {
      (who, id) = (Int(sender), sender_ids[Int(sender)])
      match step {
        :invites(invitee) => if is_coordinator[who] and not is_disabled[who] {
          reply = try_invite_again(log_in(sender.name), invitee_ids[Int(invitee)])
          for edit earlier in sent {
            if earlier.invitee == invitee { earlier.is_good = false }
          }

          sent.push(SentCode { code: reply.text_at("code"), sender, invitee })
        }
        :set_disabled(to) => {
          expect try_set_disabled(cora, id, to).status() == 200
          is_disabled[who] = to
        }
        :set_coordinator(to) => {
          role: Role = if to { :coordinator } else { :supervisor }
          expect try_set_role(cora, id, role).status() == 200
          is_coordinator[who] = to
        }
        :is_invited_again => if not is_disabled[who] {
          code = try_invite_again(cora, id).text_at("code")
          expect join(code, "{sender} password").status() == 204
        }
        :logs_out => if not is_disabled[who] {
          expect try_log_out(log_in(sender.name)).status() == 204
        }
      }

      if step is :set_disabled(true) | :set_coordinator(false) | :is_invited_again {
        for edit earlier in sent {
          if earlier.sender == sender { earlier.is_good = false }
        }
      }
    }

    for each_code in sent {
      reply = join(each_code.code, "a new password")
      if each_code.is_good {
        expect reply.status() == 204
      } else {
        expect reply.status() == 403 and reply.text_at("error") == "bad_code"
      }
    }
  })
}

test "a code that's sent as its sender is invited again never works" {
  with_server(() => {
    (cora, cleo) = (coordinator(), hire("cleo", :coordinator))
    cleo_id = id_of(cleo)
    (cleos, maxs) = simulate(only: [], () => {
      tasks.all(() => try_invite_again(cora, cleo_id), () => try_invite(cleo, "max", :coordinator))
    })

    expect join(cleos.text_at("code"), "cleo password").status() == 204
    expect maxs.status() == 401 or join(maxs.text_at("code"), "max password").status() == 403
  })
}

// An operator who restores a backup has to make these changes again.
test "the log says whose access was changed" {
  with_server(() => {
    (cora, id) = (coordinator(), id_of(hire("sam", :supervisor)))
    since = checkpoint()
    _ = match each(0..3) {
      0 => try_set_role(cora, id, :volunteer)
      1 => try_set_disabled(cora, id, true)
      else => try_invite_again(cora, id)
    }

    expect since.was_logged(id)
  })
}

type AccountStep = invite_again | use_code | disable | enable | start_shift | log_out
type Staffer = vera | tia | sam

// Returns none if they're locked out.
fn signed_in(name: Str) -> TestClient? {
  reply = try_log_in(name, "{name} password")
  if reply.status() == 200 { as_user(name).with_login(reply) } else { none }
}

test "whatever is done to accounts, only people who are still there are counted on" (
  steps: [(Staffer, AccountStep); 5],
) {
  with_server(() => {
    (cora, ivy) = (coordinator(), hire("ivy", :intake))
    team = [on_shift("vera", :volunteer), on_shift("tia", :trainee), on_shift("sam", :supervisor)]
    ids = team.map(person => id_of(person))
    var codes: List<Text> = ["", "", ""], is_there = [true; 3], is_disabled = [false; 3]
    for (who, step) in steps {
      id = ids[Int(who)]
      match step {
        :invite_again => {
          reply = try_invite_again(cora, id)
          if is_disabled[Int(who)] {
            expect refusal(reply) == "409 disabled"
          } else {
            codes[Int(who)] = reply.text_at("code")
          }
        }
        :use_code => _ = join(codes[Int(who)], "{who} password")
        :disable => expect try_set_disabled(cora, id, true).status() == 200
        :enable => expect try_set_disabled(cora, id, false).status() == 200
        :start_shift => if signed_in(who.name) is some(person) {
          is_there[Int(who)] = plan_shift(person, 480).status() == 200
        }
        :log_out => if signed_in(who.name) is some(person) {
          expect try_log_out(person).status() == 204
        }
      }

      if step is :disable | :enable { is_disabled[Int(who)] = step is :disable }
      if step is :invite_again | :disable | :log_out { is_there[Int(who)] = false }
    }

    for _ in 0..2 { _ = add_ticket(ivy, :urgent) }
    (alerts, shortfall) = (listed(cora.get("/alerts")), cora.get("/demand").int_at("shortfall"))
    if signed_in("vera") is some(vera) { _ = try_claim(vera) }
    if signed_in("tia") is some(tia) and try_claim(tia).status() == 200 {
      expect signed_in("sam") is not none
    }

    left = listed(cora.get("/queue"))
    expect alerts == left and shortfall == left.size

    [has_volunteer, has_trainee, has_supervisor] = is_there
    expect left.size == [has_volunteer, has_trainee and has_supervisor].count(takes => not takes)
  })
}
