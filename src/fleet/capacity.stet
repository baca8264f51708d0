// How much the service keeps, and whether there's room for more.
import system
import ../holds { HoldRequest }
import ../memory
import ../refusal { Refusal }
import ../state { State }

// The most that the service keeps. Tests pass smaller ones.
pub data Limits {
  drivers: Int = 10_000,
  holds: Int = 1_000_000,
  holds_per_pump: Int = 100_000,
  open_per_pump: Int = 32,
  bytes: Int = system.no_limit,  // as memory.stet charges them
}

// Returns the first of R7's last three reasons to refuse a new hold that applies.
pub fn lack_of_room(state: State, asked: HoldRequest, limits: Limits) -> Refusal? {
  claim result is none | some(:too_many_open) | some(:full) | some(:memory)

  HoldRequest { pump, ref, driver, .. } = asked
  open = state.holds.all_by(it => it.pending).under(pump).after((pump, state.now)).count()
  if open >= limits.open_per_pump { return :too_many_open }

  of_pump =
    state.holds.all_by(it => it.pump_day).under(pump).from((pump, state.first_kept_day)).count()
  if of_pump >= limits.holds_per_pump or stored_holds(state) >= limits.holds { return :full }
  if not fits(state, memory.hold_bytes(pump, ref, driver), limits) { return :memory }
  none
}

// Purged holds don't count, even before they're swept.
pub fn stored_holds(state: State) -> Size {
  state.holds.all_by(it => it.day).from(state.first_kept_day).count()
}

// Whether memory has room for this many more bytes (R20).
pub fn fits(state: State, bytes: Size, limits: Limits) -> Bool {
  state.charged_bytes() + bytes <= limits.bytes
}
