import server/scenarios { anonymous, kill, start }
import ./scene { coordinator, try_log_in, with_server }

with scenarios

test "the coordinator from the settings logs in and out, and outlasts a restart" {
  with_server(() => {
    expect anonymous().get("/me").status() == 401
    expect try_log_in("cora", "a wrong password").status() == 401

    cora = coordinator()
    kill()
    start([])
    expect cora.get("/me").text_at("role") == "coordinator"
    expect cora.post("/logout", "").status() == 204
    expect cora.get("/me").status() == 401
  })
}
