import server/scenarios
import ./scene {
  coordinator, hire, id_of, try_invite, join, log_in, refusal, try_log_in, with_server,
}

with scenarios

test "an invitation works once, and gives its role" {
  with_server(() => {
    code = try_invite("sam", :supervisor).text_at("code")
    expect refusal(try_invite("Sam", :coordinator)) == "409 taken"
    expect join(code, "sam password").status() == 204
    expect refusal(join(code, "a thief's password")) == "403 bad_code"
    expect refusal(try_invite("sam", :trainee)) == "409 taken"
    expect log_in("sam").get("/me").text_at("role") == "supervisor"
  })
}

test "someone who forgot their password is invited again" {
  with_server(() => {
    (cora, vera) = (coordinator(), hire("vera", :volunteer))
    code = cora.post("/people/{id_of(vera)}/invitation", "").text_at("code")
    expect vera.get("/me").status() == 401
    expect try_log_in("vera", "vera password").status() == 401
    expect join(code, "another password").status() == 204
    expect try_log_in("vera", "another password").status() == 200
    expect refusal(cora.post("/people/{id_of(cora)}/invitation", "")) == "403 own_account"
  })
}

test "people are listed a page at a time" {
  with_server(() => {
    for name in ["tia", "tom"] { _ = try_invite(name, :trainee) }
    first = coordinator().get("/people?limit=2")
    second = coordinator().get("/people?limit=2&from={first.text_at("next")}")
    expect first.int_at("items.size") == 2 and second.int_at("items.size") == 1
    expect second.json_at("next") == "null"
  })
}
