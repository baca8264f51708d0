// How much the service may store under a memory limit.
//
// A hold grows after it's granted, and so does a driver who gets a budget. Neither may be refused
// then, so each is charged from the start for all that it may come to take. Memory isn't measured,
// because what's in use says nothing of that growth, and falls late or not at all after a purge.
//
// The numbers come from the built program, and slow/many_fleets.py tries them.
import runtime
import system

// With the longest name and a budget.
pub const driver_bytes = 768

// A name is in the row, and in up to three indexes, which store some of its repeats only once.
pub fn hold_bytes(pump: Str, ref: Str, driver: Str) -> Size {
  256 + 3 * pump.size + 2 * ref.size + 3 * driver.size
}

const mib = 1 << 20

// Returns the most that this process may be charged.
pub fn room() -> Int {
  limit = runtime.read(:memory_limit) else return system.no_limit
  room_under(limit)
}

// From three quarters of the limit the store refuses new rows, and soon after that any call may be
// stopped. The margin below it is for the server's own use, and for freed memory that can't be used
// again yet.
fn room_under(limit: Int) -> Int { max(limit / 2 - 6 * mib, limit / 4 * 3 - 60 * mib) }

// Whether the store may be near to refusing new rows. That's from three quarters of the limit, but
// it also counts the program's code, which is a tenth of a small one.
pub fn is_short() -> Bool {
  limit = runtime.read(:memory_limit) else return false
  runtime.read(:memory_long_lived) is some(used) and used > limit / 2
}
