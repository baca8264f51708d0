import ./holds { Hold }

test "a sweep takes a batch of purged holds at a time, and stops at the first kept day" {
  var state = State { first_kept_day: 1 }
  for id, created_at in [0, 1, 86_399, 86_400] {
    hold = Hold {
      id,
      pump: "pump-a",
      ref: "r{id}",
      driver: "ann",
      asked_ml: 1,
      granted_ml: 1,
      created_at,
    }

    state.holds.insert(id, hold)
  }

  sweep(edit state, 2)
  expect state.holds.all().keys() == [2, 3]
  sweep(edit state, 2)
  expect state.holds.all().keys() == [3]
}
