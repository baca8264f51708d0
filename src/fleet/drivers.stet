// A driver's daily caps, and whether the driver is blocked.
import ../allowance { Settings }
import ../memory
import ../refusal { Refusal }
import ../state { State }
import ../values { Name }
import ./capacity { Limits, fits }

pub fn settings_of(state: State, driver: Str) -> Settings {
  state.drivers.get(driver) else fail Refusal.not_found
}

// Creates the driver, or replaces its settings (R2).
pub fn put_driver(edit state: State, name: Name, settings: Settings, limits: Limits = Limits {}) {
  claim if (old state).drivers.row(name) is not none {
    succeeds
  } else if (old state).drivers.size() >= limits.drivers {
    fails :full
  } else if fits(old state, memory.driver_bytes, limits) {
    succeeds
  } else {
    fails :memory
  }

  claim if succeeds {
    state.drivers.row(name) == some(settings)
      and state.drivers.differs_only_at((old state).drivers, name)
      and state.budget_of(name) == (old state).budget_of(name)
      and state.budgets.differs_only_at((old state).budgets, name)
      and identical(state, State { ..old state, drivers: state.drivers, budgets: state.budgets })
  }

  if not state.drivers.has(name) {
    if state.drivers.size() >= limits.drivers { fail Refusal.full }
    if not fits(state, memory.driver_bytes, limits) { fail Refusal.memory }

    // A store that's short of memory still changes a row, but won't add one for a first budget.
    state.budgets.put(name, state.budget_of(name))
  }

  state.drivers.put(name, settings)
}
