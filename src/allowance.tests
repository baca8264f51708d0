import ./holds { Settlement }
import ./samples { hold_of }

test "a tally takes one driver's open and settled holds of one day, in any order" {
  stored = [
    hold_of(1, created_at: 86_399, ml: 1),  // open
    hold_of(2, :settled(Settlement { ml: 20, at: 86_400, late: true }), created_at: 0, ml: 10),
    hold_of(3, created_at: 85_500, ml: 100),  // just expired
    hold_of(4, :cancelled, created_at: 86_399, ml: 1_000),
    hold_of(5, created_at: 86_400, ml: 10_000),  // the next day's
    hold_of(6, created_at: 86_399, ml: 100_000, driver: "Ann"),
  ]

  expect tally(stored, "ann", 0, 86_400) == Tally { settled_ml: 20, held_ml: 1, fills: 2 }
  expect tally(stored, "ann", 1, 86_400) == Tally { held_ml: 10_000, fills: 1 }
  expect tally(stored, "ann", 2, 86_400) == Tally {}
}

test "the first reason to refuse is the one that's given" {
  used = Tally { settled_ml: 70, held_ml: 30, fills: 2 }
  expect grant(Settings { daily_ml: 100, daily_fills: 2, blocked: true }, used, 5)
    == :refused(:blocked)
  expect grant(Settings { daily_ml: 100, daily_fills: 2, blocked: false }, used, 5)
    == :refused(:daily_fills)
  expect grant(Settings { daily_ml: 100, daily_fills: 3, blocked: false }, used, 5)
    == :refused(:daily_volume)
  expect grant(Settings { daily_ml: 101, daily_fills: 3, blocked: false }, used, 5) == :granted(1)
}

test "what's available and what's over are never negative" {
  used = Tally { settled_ml: 70, held_ml: 30, fills: 2 }.volumes()
  expect (used.available_ml(130), used.over_ml(130)) == (30, 0)
  expect (used.available_ml(100), used.over_ml(100)) == (0, 0)
  expect (used.available_ml(0), used.over_ml(0)) == (0, 100)
}
