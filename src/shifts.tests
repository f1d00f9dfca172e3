import server/scenarios
import ./scene { availability, coordinator, hire, listed, on_shift, pass, plan_shift, with_server }

with scenarios

test "a shift ends when its time is up, unless it was extended" {
  with_server(() => {
    (vera, vic) = (on_shift("vera", :volunteer, 60), on_shift("vic", :volunteer, 60))
    expect listed(coordinator().get("/roster"), "name").sorted() == ["vera", "vic"]
    expect plan_shift(vic, 120).text_at("availability") == "available"
    pass(61m)
    expect availability(vera) == "off_shift"
    expect listed(coordinator().get("/roster"), "name") == ["vic"]

    expect vic.delete("/me/shift").status() == 204
    expect availability(vic) == "off_shift"
  })
}

test "a shift ends between a minute and a day from now" {
  with_server(() => {
    vera = hire("vera", :volunteer)
    statuses = [-1, 0, 1, 1440, 1441].map(minutes => plan_shift(vera, minutes).status())
    expect statuses == [400, 400, 200, 200, 400]
  })
}
