import ../allowance { Settings }
import ../budgets { Budget }
import ../holds { Hold }
import ../samples { hold_of }
import ../sweeper
import ../values { Name }
import ./budgeting { put_budget }
import ./drivers { put_driver }
import ./granting { Placed, request_hold }
import ./own_holds { cancel, extend, settle }
import ./upkeep { purge, set_clock }

const usual = Settings { daily_ml: 100_000, daily_fills: 3, blocked: false }

test "at the limit on drivers, a new one is refused and an old one can still be changed" {
  limits = Limits { drivers: 2 }
  var state = State {}
  put_driver(edit state, "ann", usual, limits)
  put_driver(edit state, "bo", usual, limits)
  expect put_driver(edit state, "cy", usual, limits) fails :full

  put_driver(edit state, "ann", Settings { ..usual, blocked: true }, limits)
  expect state.drivers.get("ann")?.blocked == true and state.drivers.size() == 2
}

const roomy = Settings { daily_ml: 100_000, daily_fills: 100, blocked: false }

fn ask(edit state: State, pump: Str, ref: Name, limits: Limits) -> Placed {
  request_hold(edit state, HoldRequest { pump, ref, driver: "ann", ml: 1 }, limits)
}

test "the limits on holds refuse a new one, and never a repeat" {
  limits = Limits { holds: 4, holds_per_pump: 2, open_per_pump: 2 }
  var state = State {}
  put_driver(edit state, "ann", roomy)

  // One pump's name begins with the other's, and their holds are still counted apart.
  for ref in ["1", "2"] {
    expect ask(edit state, "pump-ab", ref, limits) is :created(_)
  }

  for ref in ["1", "2"] { expect ask(edit state, "pump-a", ref, limits) is :created(_) }

  set_clock(edit state, 899)
  expect ask(edit state, "pump-a", "3", limits) fails :too_many_open
  set_clock(edit state, 900)
  expect ask(edit state, "pump-a", "3", Limits { ..limits, holds: 5 }) fails :full
  expect ask(edit state, "pump-b", "3", limits) fails :full
  expect ask(edit state, "pump-a", "2", limits) is :repeated(Hold { id: 4, .. })
  expect ask(edit state, "pump-b", "3", Limits { ..limits, holds: 5 })
    is :created(Hold { id: 5, .. })
}

test "a purge makes room at once" {
  limits = each(Limits { holds: 1 }, Limits { holds_per_pump: 1 })
  var state = State {}
  put_driver(edit state, "ann", roomy)
  _ = ask(edit state, "pump-a", "1", limits)
  set_clock(edit state, 91 * 86_400)
  expect ask(edit state, "pump-a", "2", limits) fails :full

  expect purge(edit state, 1) == 1
  expect ask(edit state, "pump-a", each("1", "2"), limits) is :created(Hold { id: 2, .. })
  expect ask(edit state, "pump-a", "3", limits) fails :full
}

// Room for Ann, and for this many of pump-a's holds whose refs have one character.
fn room_for(holds: Int) -> Limits {
  Limits { bytes: memory.driver_bytes + holds * memory.hold_bytes("pump-a", "1", "ann") }
}

test "full memory refuses a new hold or driver, however the stored holds end" {
  limits = room_for(2)
  var state = State {}
  put_driver(edit state, "ann", roomy, limits)
  _ = ask(edit state, "pump-a", "1", limits)
  expect ask(edit state, "pump-a", "22", limits) fails :memory
  expect ask(edit state, "pump-a", "2", limits) is :created(Hold { id: 2, .. })

  set_clock(edit state, 1)
  _ = match each(0..3) {
    0 => settle(edit state, "pump-a", 1, 5)
    1 => cancel(edit state, "pump-a", 1)
    else => extend(edit state, "pump-a", 1)
  }

  put_driver(edit state, "ann", usual, limits)
  put_budget(edit state, "ann", Budget { weekly_ml: 100 })
  expect state.charged_bytes() == limits.bytes
  expect ask(edit state, "pump-a", "1", limits) is :repeated(Hold { id: 1, .. })
  expect ask(edit state, "pump-a", "3", limits) fails :memory
  expect put_driver(edit state, "bo", usual, limits) fails :memory
}

test "the spec's refusals come before the one for memory" {
  limits = room_for(1)
  var state = State {}
  put_driver(edit state, "ann", roomy, limits)
  _ = ask(edit state, "pump-a", "1", limits)
  expect ask(edit state, "pump-a", "2", Limits { ..limits, open_per_pump: 1 }) fails :too_many_open
  expect ask(edit state, "pump-a", "2", Limits { ..limits, holds: 1 }) fails :full
  expect put_driver(edit state, "bo", usual, Limits { ..limits, drivers: 1 }) fails :full

  put_driver(edit state, "ann", Settings { ..roomy, blocked: true }, limits)
  expect ask(edit state, "pump-a", "2", limits) fails :blocked
}

test "each purged hold that's swept makes room in memory for another" {
  limits = room_for(2)
  var state = State {}
  put_driver(edit state, "ann", roomy, limits)
  for ref in ["1", "2"] { _ = ask(edit state, "pump-a", ref, limits) }
  set_clock(edit state, 91 * 86_400)
  expect purge(edit state, 1) == 2

  for ref in ["3", "4"] {
    expect ask(edit state, "pump-a", ref, limits) fails :memory
    sweeper.sweep(edit state, 1)
    expect ask(edit state, "pump-a", ref, limits) is :created(_)
  }
}

// Stores cancelled holds without asking for them, which is much quicker.
fn stock(edit state: State, pump: Str, count: Int) {
  for id in state.last_id + 1..=state.last_id + count {
    state.holds.insert(id, hold_of(id, :cancelled, state.now, driver: "bo", pump: pump))
  }

  state.last_id += count
}

test "a pump's 100,000th hold and the service's 1,000,000th are the last" {
  set_time_limit(5m)
  limits = Limits {}
  var state = State {}
  put_driver(edit state, "ann", roomy)

  stock(edit state, "pump-0", 99_999)
  expect ask(edit state, "pump-0", "last", limits) is :created(Hold { id: 100_000, .. })
  expect ask(edit state, "pump-0", "more", limits) fails :full

  for n in 1..=8 { stock(edit state, "pump-{n}", 100_000) }
  stock(edit state, "pump-9", 99_999)
  expect ask(edit state, "pump-a", "last", limits) is :created(Hold { id: 1_000_000, .. })
  expect ask(edit state, "pump-a", "more", limits) fails :full

  // Being full blocks no repeat, settlement or cancellation.
  expect ask(edit state, "pump-0", "last", limits) is :repeated(_)
  expect settle(edit state, "pump-0", 100_000, 5).outcome is :settled(_)
  expect cancel(edit state, "pump-a", 1_000_000).outcome is :cancelled
}
