// Each test breaks a rule in `State.rules` on purpose, so that it's noticed if one is weakened.
import ./holds { Outcome, Settlement }

fn hold_of(id: HoldId, outcome: Outcome = :pending) -> Hold {
  Hold {
    id,
    pump: "pump-a",
    ref: "r{id}",
    driver: "ann",
    asked_ml: 9,
    granted_ml: 9,
    created_at: 86_400,
    outcome,
  }
}

fn settled(ml: Int) -> Outcome { :settled(Settlement { ml, at: 86_400, late: false }) }

// Returns whether the rules allow a change on day 92. Day 0 is purged, and the holds are of day 1.
fn allows(change: fn(edit State)) -> Bool {
  var before = State { now: 92 * 86_400, last_id: 4, first_kept_day: 1 }
  before.drivers.insert("ann", Settings { daily_ml: 1, daily_fills: 1, blocked: false })
  for hold in [hold_of(2), hold_of(3, settled(5)), hold_of(4, :cancelled)] {
    before.holds.insert(hold.id, hold)
  }

  var after = copy before, tx = saved_state.fake_tx("", Moment.epoch())
  change(edit after)
  saved_state.run_rules(before, after, edit tx)
  tx.broken_rule is none
}

test "time never goes back" {
  expect allows(state => state.now += 1) and not allows(state => state.now -= 1)
}

test "a driver is never deleted" { expect not allows(state => state.drivers.remove("ann")) }

test "an id is never reused" {
  expect allows(state => {
    state.last_id = 5
    state.holds.insert(5, hold_of(5))
  })

  expect not allows(state => state.holds.insert(5, hold_of(5)))
  expect not allows(state => state.holds.insert(1, hold_of(1)))
  expect not allows(state => state.last_id = 3)
}

test "a hold changes only by ending, and only once" {
  expect allows(state => state.holds.put(2, hold_of(2, each(settled(5), :cancelled))))
  expect not allows(state => state.holds.put(2, Hold { ..hold_of(2), granted_ml: 8 }))
  expect not allows(state => state.holds.put(3, hold_of(3, each(settled(6), :cancelled, :pending))))
  expect not allows(state => state.holds.put(4, hold_of(4, settled(5))))
}

test "a purge is final, and spares the last 90 days" {
  expect allows(state => state.first_kept_day = 2)
  expect not allows(state => state.first_kept_day = each(0, 3))
}

test "only a purged hold is removed" {
  expect allows(state => {
    state.first_kept_day = 2
    state.holds.remove(3)
  })

  expect not allows(state => state.holds.remove(3))
}
