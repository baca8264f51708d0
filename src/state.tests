// Each test breaks a rule in `State.rules` on purpose, so that it's noticed if one is weakened. It
// names the rule that has to object, since another could otherwise hide the loss.
import ./holds { ExtraSeconds, Outcome, Settlement }
import ./samples { hold_of }

const noon = 92 * 86_400 + 43_200  // The changes are made then.

fn settled(ml: Int, at: Time = noon, late: Bool = true) -> Outcome {
  :settled(Settlement { ml, at, late })
}

// Day 0 is purged. Holds 2 to 4 are of day 1, 5 has just expired, and 6 is just open.
fn sample_state() -> State {
  var state = State { now: noon, last_id: 6, first_kept_day: 1 }
  state.drivers.insert("ann", Settings { daily_ml: 18, daily_fills: 2, blocked: false })
  stored = [
    hold_of(2),
    hold_of(3, settled(5)),
    hold_of(4, :cancelled),
    hold_of(5, created_at: noon - 900),
    hold_of(6, created_at: noon - 899),
  ]

  for hold in stored { state.holds.insert(hold.id, hold) }
  state
}

// Returns the name of the first rule that the change breaks.
fn broken_by(caller: Str = "pump-a", change: fn(edit State)) -> Text? {
  broken_from(sample_state(), caller, change)
}

fn broken_from(before: State, caller: Str, change: fn(edit State)) -> Text? {
  var after = copy before, tx = saved_state.fake_tx(caller, Moment.epoch())
  change(edit after)
  saved_state.run_rules(before, after, edit tx)
  "{(try tx.broken_rule).text()}"
}

fn allows(caller: Str = "pump-a", change: fn(edit State)) -> Bool {
  broken_by(caller, change) is none
}

fn State.add(edit self, hold: Hold) {
  @last_id = hold.id
  @holds.insert(hold.id, hold)
}

fn State.end(edit self, id: Int, outcome: Outcome) {
  expect @holds.update(id, hold => { hold.outcome = outcome })
}

fn State.set_extra(edit self, id: Int, seconds: ExtraSeconds) {
  expect @holds.update(id, hold => { hold.extra_seconds = seconds })
}

const new_hold = hold_of(7, created_at: noon)

test "time never goes back" {
  expect allows("admin", state => state.now += 1)
  expect broken_by(state => state.now -= 1) == "time never goes back"
}

test "a driver is never deleted" {
  expect broken_by(state => state.drivers.remove("ann")) == "a driver is never deleted"
}

test "an id is never reused" {
  rule = "an id is never reused"
  expect allows(state => state.add(new_hold))
  expect broken_by(state => state.holds.insert(7, new_hold)) == rule
  expect broken_by(state => state.holds.insert(1, hold_of(1, created_at: noon))) == rule
  expect broken_by(state => state.last_id = 5) == rule
}

test "a new hold is open, and dated now" {
  hold = each(
    Hold { ..new_hold, created_at: noon - 1 },
    Hold { ..new_hold, created_at: noon + 1 },
    Hold { ..new_hold, outcome: settled(5, late: false) },
    Hold { ..new_hold, outcome: :cancelled },
    Hold { ..new_hold, extra_seconds: 1 },
  )

  expect broken_by(state => state.add(hold)) == "a new hold is open, and dated now"
}

test "a new hold leaves its driver within the caps" {
  // Ann has one open hold of 9 today, so another takes exactly her 18 and her two fills.
  expect allows(state => state.add(new_hold))

  rule = "a new hold leaves its driver within the caps"
  expect broken_by(state => state.add(Hold { ..new_hold, asked_ml: 10, granted_ml: 10 })) == rule
  expect broken_by(state => state.add(Hold { ..new_hold, driver: "nobody" })) == rule

  // Each of these would fit alone.
  two_fills = broken_by(state => {
    for id in 7..=8 {
      state.add(Hold { ..hold_of(id, created_at: noon), granted_ml: 1 })
    }
  })

  expect two_fills == rule

  while_blocked = broken_by(state => {
    state.drivers.put("ann", Settings { daily_ml: 18, daily_fills: 2, blocked: true })
    state.add(new_hold)
  })

  expect while_blocked == rule
}

test "a new hold leaves its driver within the budget" {
  // Ann has 9 held today, and nothing else this week or month, so another 9 make 18.
  for cap_ml in [17, 18] {
    for budget in [Budget { weekly_ml: cap_ml }, Budget { monthly_ml: cap_ml }] {
      var before = sample_state()
      before.budgets.put("ann", budget)
      broken = broken_from(before, "pump-a", state => state.add(new_hold))
      expect broken
        == if cap_ml == 18 { none } else { "a new hold leaves its driver within the budget" }
    }
  }
}

test "a settlement or a lower cap may leave a driver over the caps" {
  expect allows(state => state.end(5, settled(2_000_000)))
  expect allows("admin", state => {
    state.drivers.put("ann", Settings { daily_ml: 0, daily_fills: 0, blocked: true })
  })
}

test "a hold changes only by being extended, or by ending once" {
  rule = "a hold changes only by being extended, or by ending once"
  expect allows(state => state.end(2, each(settled(5), :cancelled)))
  expect broken_by(state => state.holds.put(2, Hold { ..hold_of(2), granted_ml: 8 })) == rule
  expect broken_by(state => state.end(3, each(settled(6), :cancelled, :pending))) == rule
  expect broken_by(state => state.end(4, settled(5))) == rule

  extended = Hold { ..hold_of(6, created_at: noon - 899), extra_seconds: 899 }
  expect allows(state => state.holds.put(6, extended))
  expect broken_by(state => state.holds.put(6, Hold { ..extended, granted_ml: 8 })) == rule
  expect broken_by(state => state.holds.put(6, Hold { ..extended, outcome: :cancelled })) == rule
  for id in [3, 4] { expect broken_by(state => state.set_extra(id, 1)) == rule }
}

test "an expired hold never opens again" {
  expect broken_by(state => state.set_extra(5, 900)) == "an expired hold never opens again"
}

test "an expiry never moves earlier" {
  var before = sample_state()
  before.set_extra(6, 899)
  expect broken_from(before, "pump-a", state => state.set_extra(6, 898))
    == "an expiry never moves earlier"
}

test "a settlement has its true time and lateness" {
  rule = "a settlement has its true time and lateness"
  expect allows(state => state.end(5, settled(5, late: true)))
  expect allows(state => state.end(6, settled(5, late: false)))
  expect broken_by(state => state.end(5, settled(5, late: false))) == rule
  expect broken_by(state => state.end(6, settled(5, late: true))) == rule
  expect broken_by(state => state.end(2, settled(5, at: each(noon - 1, noon + 1)))) == rule

  var extended = sample_state()
  extended.set_extra(5, 1)
  expect broken_from(extended, "pump-a", state => state.end(5, settled(5, late: false))) is none
  expect broken_from(extended, "pump-a", state => state.end(5, settled(5, late: true))) == rule
}

test "a purge is final, and spares the last 90 days" {
  expect allows("admin", state => state.first_kept_day = 2)
  expect broken_by(state => state.first_kept_day = each(0, 3))
    == "a purge is final, and spares the last 90 days"
}

test "only a purged hold is removed" {
  expect allows("admin", state => {
    state.first_kept_day = 2
    state.holds.remove(3)
  })

  expect broken_by(state => state.holds.remove(3)) == "only a purged hold is removed"
}

test "usage keeps days apart at the first and last times that there are" {
  var state = State { now: 4_102_444_800 }
  times: List<Time> = [0, 86_399, 86_400, 4_102_444_799, 4_102_444_800]
  for at, created_at in times {
    state.add(hold_of(2 * at + 1, created_at: created_at))
    state.add(hold_of(2 * at + 2, settled(1 << at), created_at))
  }

  expect state.usage("ann", 0) == Tally { settled_ml: 3, fills: 2 }
  expect state.usage("ann", 1) == Tally { settled_ml: 4, fills: 1 }
  expect state.usage("ann", 47_481) == Tally { settled_ml: 8, held_ml: 9, fills: 2 }
  expect state.usage("ann", 47_482) == Tally { settled_ml: 16, held_ml: 9, fills: 2 }
  expect state.usage(each("an", "anne"), 0) == Tally {}
}

test "only the manager sets the time or a driver, or purges" {
  rule = "only the manager sets the time or a driver, or purges"
  caller = each("pump-a", "ann", "")
  more = Settings { daily_ml: 19, daily_fills: 2, blocked: false }
  expect broken_by(caller, state => state.now += 1) == rule
  expect broken_by(caller, state => state.first_kept_day = 2) == rule
  for name in ["ann", "bo"] {
    expect broken_by(caller, state => state.drivers.put(name, more)) == rule
  }
}

test "only the manager sets a budget" {
  expect allows("admin", state => state.budgets.put("ann", Budget { weekly_ml: 5 }))
  expect broken_by(each("pump-a", "ann", ""), state => state.budgets.put("ann", Budget {}))
    == "only the manager sets a budget"
}

test "a hold is its pump's, though the manager may cancel it" {
  rule = "a hold is its pump's, though the manager may cancel it"
  for caller in ["admin", "pump-b", "ann", ""] {
    expect broken_by(caller, state => state.add(new_hold)) == rule
    expect broken_by(caller, state => state.end(2, settled(5))) == rule
    expect broken_by(caller, state => state.set_extra(6, 899)) == rule
    expect allows(caller, state => state.end(2, :cancelled)) == (caller == "admin")
  }

  expect broken_by("ann", state => state.add(Hold { ..new_hold, pump: "ann" })) == rule
}
