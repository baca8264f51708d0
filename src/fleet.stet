// What each call does to the stored data. Nothing here knows about HTTP.
import ./allowance { Settings }
import ./clock { Time }
import ./refusal { Refusal }
import ./state { State }
import ./values { Name }

// The most that the service keeps. Tests pass smaller ones.
pub data Limits { drivers: Int = 10_000 }

pub fn set_clock(edit state: State, now: Time) {
  if clock.step_refusal(state.now, now) is some(refusal) { fail refusal }
  state.now = now
}

pub fn settings_of(state: State, driver: Name) -> Settings {
  state.drivers.get(driver) else fail Refusal.not_found
}

// Creates the driver, or replaces its settings (R2).
pub fn put_driver(edit state: State, name: Name, settings: Settings, limits: Limits = Limits {}) {
  if not state.drivers.has(name) and state.drivers.size() >= limits.drivers { fail Refusal.full }
  state.drivers.put(name, settings)
}
