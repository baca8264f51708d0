const usual = Settings { daily_ml: 100_000, daily_fills: 3, blocked: false }

test "at the limit on drivers, a new one is refused and an old one can still be changed" {
  limits = Limits { drivers: 2 }
  var state = State {}
  put_driver(edit state, "ann", usual, limits)
  put_driver(edit state, "bo", usual, limits)
  expect put_driver(edit state, "cy", usual, limits) fails :full

  put_driver(edit state, "ann", Settings { ..usual, blocked: true }, limits)
  expect state.drivers.get("ann")?.blocked == true and state.drivers.size() == 2
}
