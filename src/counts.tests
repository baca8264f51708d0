// The counts behind `too_many_open`, `full` and `removed` have no proof, so they're compared with a
// recount of a list. So are the settled totals that the store's index keeps, which the claims about
// budgets take for granted, and the memory that's charged. The limits are small, and the sweep
// lags, so that purged rows are still there.
import random
import ./allowance { Settings }
import ./fleet/capacity { Limits }
import ./fleet/drivers { put_driver }
import ./fleet/granting
import ./fleet/own_holds
import ./fleet/upkeep
import ./holds { HoldRequest }
import ./memory
import ./periods { Period }
import ./refusal { Refusal }
import ./state { State }
import ./sweeper

const limits = Limits { holds: 9, holds_per_pump: 4, open_per_pump: 2 }
const pumps: List<Text> = ["pump-", "pump-a", "pump-ab"]  // Each name begins the next.
const clock_steps: List<Int> = [1, 899, 900, 86_400]

data Made { id: Int, pump: Text, created_at: Int, expires_at: Int, has_ended: Bool = false }

fn recounted_refusal(kept: [Made], pump: Str, now: Int) -> Refusal? {
  own = kept.filter(hold => hold.pump == pump)
  open = own.count(hold => not hold.has_ended and now < hold.expires_at)
  if open >= limits.open_per_pump { return :too_many_open }
  if own.size >= limits.holds_per_pump or kept.size >= limits.holds { return :full }
  none
}

test "the limits on holds and a purge's count agree with a recount" (seed: u64) {
  set_time_limit(120s)
  var rng = random.new(seed), state = State {}, kept = List<Made>()
  put_driver(edit state, "ann", Settings { daily_ml: 100, daily_fills: 100, blocked: false })
  for step in 0..100 {
    match rng.below(23) {
      0..=11 => {
        pump = pumps[rng.below(pumps.size)]
        asked = HoldRequest { pump, ref: "r{step}", driver: "ann", ml: 1 }
        refusal: Refusal? = {
          _ = granting.request_hold(edit state, asked, limits)
          none
        } catch refused {
          refused
        }

        expect refusal == recounted_refusal(kept, pump, state.now)
        if refusal is none {
          kept.push(Made {
            id: state.last_id,
            pump,
            created_at: state.now,
            expires_at: state.now + 900,
          })
        }
      }
      12..=13 => if not kept.is_empty() {
        edit hold = kept[rng.below(kept.size)]
        hold.has_ended = true
        _ = if hold.id % 2 == 0 {
          own_holds.settle(edit state, hold.pump, hold.id, 1)
        } else {
          own_holds.cancel(edit state, hold.pump, hold.id)
        }
      }
      14..=16 => state.now += clock_steps[rng.below(clock_steps.size)]
      17 => {
        before_day = state.today() + rng.below(2)
        state.now += 91 * 86_400
        size_before = kept.size
        kept.retain(hold => hold.created_at >= before_day * 86_400)
        expect upkeep.purge(edit state, before_day) == size_before - kept.size
      }
      18..=20 => if edit kept.last_where(it => not it.has_ended and state.now < it.expires_at)
          is some(hold) {
        state.now = hold.expires_at - 1
        hold.expires_at = min(state.now + 900, hold.created_at + 3_600)
        _ = own_holds.extend(edit state, hold.pump, hold.id)
      }
      else => sweeper.sweep(edit state, 1)
    }

    rows = state.holds.all().values()
    holds_bytes = rows.sum(hold => memory.hold_bytes(hold.pump, hold.ref, hold.driver))
    expect state.charged_bytes() == memory.driver_bytes + holds_bytes
  }
}

const driver_names: List<Text> = ["an", "ann"]  // One name begins the other.

fn expect_true_totals(state: State, driver: Str, period: Period) {
  days = List.filled_by(period.last_day - period.first_day + 1, n => period.first_day + n)
  usages = days.map(day => state.usage(driver, day))
  used = state.balance(driver, period, none).used
  expect used.settled_ml == usages.sum(usage => usage.settled_ml)
  expect used.held_ml == usages.sum(usage => usage.held_ml)
}

test "a week's and a month's volumes are the sums of their days' usage" (seed: u64) {
  set_time_limit(120s)
  var rng = random.new(seed), state = State { now: 28 * 86_400 }, made = List<Int>()
  for driver in driver_names {
    settings = Settings { daily_ml: 10_000_000, daily_fills: 100, blocked: false }
    put_driver(edit state, driver, settings)
  }

  for _ in 0..50 {
    (driver, ml) = (driver_names[rng.below(2)], 1 + rng.below(2_000_000))
    id = 1 + rng.below(state.last_id + 1)
    action = rng.below(23)

    // A refused call changes nothing, so it's as good a step as any.
    {
      match action {
        0..=6 => {
          asked = HoldRequest { pump: "pump-a", ref: "r{rng.below(20)}", driver, ml }
          if granting.request_hold(edit state, asked) is :created(hold) { made.push(hold.day()) }
        }
        7..=11 => _ = own_holds.settle(edit state, "pump-a", id, ml)
        12 => _ = own_holds.cancel(edit state, "pump-a", id)
        13..=16 => state.now += clock_steps[rng.below(clock_steps.size)]
        17 => {
          before_day = state.today() + rng.below(2)
          state.now += 91 * 86_400
          _ = upkeep.purge(edit state, before_day)
        }
        18..=20 => {
          state.now += 450
          _ = own_holds.extend(edit state, "pump-a", state.last_id)
        }
        else => sweeper.sweep(edit state, 1)
      }
    } catch _ {}

    day = rng.choice(made) else continue
    for name in driver_names {
      expect_true_totals(state, name, periods.week_of(day))
      expect_true_totals(state, name, periods.month_of(day))
    }
  }
}
