// It's created 400 s before midnight, and expires at 86,900.
const sample = Hold {
  id: 1,
  pump: "pump-a",
  ref: "a1",
  driver: "ann",
  asked_ml: 500,
  granted_ml: 400,
  created_at: 86_000,
}

expect sample.state_at(86_899) == :open and sample.state_at(86_900) == :expired

test "a hold that's settled after midnight stays in its day, and is late only once it has expired" {
  (_, in_time) = settle(sample, 2_000_000, 86_899)
  expect in_time.settlement() == Settlement { ml: 2_000_000, at: 86_899, late: false }
  expect in_time.day() == 0
  expect settle(sample, 1, each(86_900, 4_102_444_800)).1.settlement()?.late == true
}

test "a refusal says how the hold ended" {
  (_, settled) = settle(sample, 300, 86_001)
  expect settle(settled, 301, 86_001).0 == :refused(:already_settled)
  expect cancel(settled).0 == :refused(:already_settled)

  (_, cancelled) = cancel(sample)
  expect settle(cancelled, 300, 86_001).0 == :refused(:cancelled)
  expect cancel(cancelled) == (:accepted, cancelled)
}

test "each extension gives 900 s from now, until the hold has had an hour" {
  var hold = sample
  steps: List<(Time, Int)> = [
    (86_000, 86_900),
    (86_001, 86_901),
    (86_900, 87_800),
    (86_900, 87_800),
    (87_799, 88_699),
    (88_698, 89_598),
    (88_699, 89_599),
    (88_701, 89_600),
    (89_599, 89_600),
  ]

  for (now, expires_at) in steps {
    (verdict, extended) = extend(hold, now)
    expect verdict == :accepted and extended.expires_at() == expires_at and extended.day() == 0
    hold = extended
  }

  expect extend(hold, 89_600) == (:refused(:not_extendable), hold)
}

test "an extended hold is late only from its new expiry" {
  (_, extended) = extend(sample, 86_899)
  expect settle(extended, 1, 87_798).1.settlement()?.late == false
  expect settle(extended, 1, 87_799).1.settlement()?.late == true
}

test "only an open hold is extended" {
  expect extend(sample, each(86_900, 89_600, 4_102_444_800)) == (:refused(:not_extendable), sample)
  for ended in [settle(sample, 300, 86_001).1, cancel(sample).1] {
    expect extend(ended, 86_002) == (:refused(:not_extendable), ended)
  }
}

test "an extension may pass the last time that there is" {
  last = Hold { ..sample, created_at: 4_102_444_000 }
  expect extend(last, 4_102_444_800).1.expires_at() == 4_102_445_700
}
