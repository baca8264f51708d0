// A call has to work in what a full server has left, so what it needs mustn't grow with the holds
// that are stored.
import tasks
import ./allowance { Settings }
import ./budgets { Budget }
import ./fleet/budgeting
import ./fleet/drivers
import ./fleet/lists
import ./fleet/own_holds
import ./holds { Hold, Outcome, Settlement }
import ./samples { hold_of }
import ./state { State }
import ./values { Name }

const driver: Name = "d".repeat(64)
const pump: Text = "pump-".pad_end(64, 'p')

// The most fills that a day can have: a hundred expire every 900 seconds, and may be settled late.
fn busiest_day(outcome: Outcome) -> State {
  var state = State { now: 86_399, last_id: 9_600 }
  drivers.put_driver(edit state, driver, Settings {
    daily_ml: 10_000,
    daily_fills: 100,
    blocked: false,
  })

  budgeting.put_budget(edit state, driver, Budget { weekly_ml: 1_000_000, monthly_ml: 1_000_000 })
  for id in 1..=9_600 {
    hold = hold_of(id, outcome, created_at: (id - 1) / 100 * 900, ml: 1, driver: driver, pump: pump)
    state.holds.insert(id, Hold { ..hold, ref: id.zero_pad(64) })
  }

  state
}

// A request for a hold reads the same usage and balances.
test "no read needs much memory, even of the busiest day" {
  set_time_limit(120s)
  settled = Outcome.settled(Settlement { ml: 1, at: 86_399, late: true })
  state = busiest_day(each(:pending, :cancelled, settled))
  tasks.isolated(limits: tasks.Limits { memory: 256 << 10 }, () => {
    _ = state.usage(driver, 0)
    _ = lists.list_holds(state, driver, 0, 0)
    _ = lists.list_standings(state, 0, "")
    _ = own_holds.hold_for(state, driver, 9_600)
  })
}
