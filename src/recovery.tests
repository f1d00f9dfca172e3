const noon = Moment.epoch() + 12h

// Someone who came in rested, and has had these conversations with no rest between them.
fn after_ratings(ratings: [Heaviness]) -> Recovery {
  var recovery = Recovery {}
  for heaviness in ratings {
    recovery = recovery.after_conversation("ticket", noon, noon).after_rating(heaviness)
  }

  recovery
}

test "a heavier conversation brings more strain and a longer break" {
  rated = [1, 2, 3, 4, 5].map(heaviness => after_ratings([heaviness]))
  expect rated.map(recovery => recovery.strain_at(noon)) == [5, 10, 20, 35, 50]
  expect rated.map(recovery => recovery.break_ends() - noon) == [2m, 2m, 5m, 10m, 15m]
}

test "strain fades by a point for each two minutes of rest, down to zero" {
  recovery = after_ratings([3])
  rests = [-1h, 0s, 119s, 2m, 39m, 40m, 24h * 36_500]
  expect rests.map(rest => recovery.strain_at(noon + rest)) == [20, 20, 20, 19, 1, 0, 0]
}

test "time in a conversation isn't rest" {
  recovery = after_ratings([4]).after_conversation("ticket", noon + 10m, noon + 3h)
  expect recovery.strain_at(noon + 3h) == 30
}

test "a break lasts until strain is down to 50" {
  recovery = after_ratings([4, 3, 2])
  expect recovery.strain_at(noon) == 65 and recovery.break_ends() == noon + 30m
  expect recovery.is_on_break(noon + 30m - 1ms) and not recovery.is_on_break(noon + 30m)
}

test "the heaviest conversation calls for a debriefing, and so does a strain of 70" {
  expect after_ratings([5]).calls_for_debriefing(5)
  expect not after_ratings([4]).calls_for_debriefing(4)
  expect not after_ratings([4, 3, 2]).calls_for_debriefing(2)
  expect after_ratings([4, 3, 2, 1]).calls_for_debriefing(1)
}
