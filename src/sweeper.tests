import ./samples { hold_of }

test "a sweep takes a batch of purged holds at a time, and stops at the first kept day" {
  var state = State { first_kept_day: 1 }
  for id, created_at in [0, 1, 86_399, 86_400] {
    state.holds.insert(id, hold_of(id, created_at: created_at))
  }

  sweep(edit state, 2)
  expect state.holds.all().keys() == [2, 3]
  sweep(edit state, 2)
  expect state.holds.all().keys() == [3]
}
