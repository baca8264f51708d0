// It's created 400 s before midnight, and expires at 86,900.
const sample = Hold {
  id: 1,
  pump: "pump-a",
  ref: "a1",
  driver: "ann",
  asked_ml: 500,
  granted_ml: 400,
  created_at: 86_000,
}

expect sample.state_at(86_899) == :open and sample.state_at(86_900) == :expired

test "a hold that's settled after midnight stays in its day, and is late only once it has expired" {
  (_, in_time) = settle(sample, 2_000_000, 86_899)
  expect in_time.settlement() == Settlement { ml: 2_000_000, at: 86_899, late: false }
  expect in_time.day() == 0
  expect settle(sample, 1, each(86_900, 4_102_444_800)).1.settlement()?.late == true
}

test "a refusal says how the hold ended" {
  (_, settled) = settle(sample, 300, 86_001)
  expect settle(settled, 301, 86_001).0 == :refused(:already_settled)
  expect cancel(settled).0 == :refused(:already_settled)

  (_, cancelled) = cancel(sample)
  expect settle(cancelled, 300, 86_001).0 == :refused(:cancelled)
  expect cancel(cancelled) == (:accepted, cancelled)
}
