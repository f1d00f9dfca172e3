import server/scenarios { anonymous, kill, start }
import ./scene { coordinator, hire, try_log_in, with_server }

with scenarios

test "the coordinator from the settings logs in and out, and outlasts a restart" {
  with_server(() => {
    expect anonymous().get("/me").status() == 401
    expect try_log_in("cora", "a wrong password").status() == 401

    cora = coordinator()
    kill()
    start([])
    expect cora.get("/me").text_at("role") == "coordinator"
    expect cora.post("/logout", "").status() == 204
    expect cora.get("/me").status() == 401
  })
}

test "a new password replaces the old one, and ends the old sessions" {
  with_server(() => {
    vera = hire("vera", :volunteer)
    change = `{"old_password":"vera password","new_password":"another password"}`
    expect vera.put("/me/password", change.replace("vera", "wrong")).status() == 403
    expect vera.put("/me/password", change).status() == 200
    expect vera.get("/me").status() == 401
    expect try_log_in("vera", "vera password").status() == 401
    expect try_log_in("vera", "another password").status() == 200
  })
}
