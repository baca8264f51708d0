// The stored data. It's kept in memory, and each change is synced to disk before it's answered.
part state/rules, state/caps, state/usage, state/volumes, state/recount, state/sums

import server/saved_state { Tx }
import server/store
import ./allowance { Settings, Tally, Volumes }
import ./budgets { Balance, Budget }
import ./clock { Day, Time }
import ./holds { Hold, expiry }
import ./memory
import ./periods { Period }
import ./values { BudgetVolume, HoldId, Name }

pub type State {
  pub now: Time = 0,
  pub drivers: store.Table<Text, Settings> = store.Table(),                        // by name
  pub budgets: store.Table<Text, Budget> = store.Table(),                          // by driver
  pub holds: store.Table<Int, Hold, store.InMemory, HoldIndexes> = store.Table(),  // by id
  pub last_id: HoldId = 0,

  // The holds of earlier days are purged. A purge has to be all or nothing, and a million rows are
  // too many for one change, so it only moves this. Whatever reads `holds` has to skip those rows,
  // which stay until sweeper.stet reaches them.
  pub first_kept_day: Day = 0,
}

pub State is store.Tables

pub fn State.today(self) -> Day { clock.day_of(@now) }

pub fn State.is_purged(self, day: Day) -> Bool { day < @first_kept_day }

pub fn State.budget_of(self, driver: Str) -> Budget { @budgets.get(driver) else Budget {} }

// The memory that the drivers and holds may come to take. A purged hold counts until it's swept.
pub fn State.charged_bytes(self) -> Int {
  @drivers.size() * memory.driver_bytes + @holds.sum_by(it => it.charged, 0)
}

// What claims may take for granted of the stored data. It holds at the start, and `rules`
// shows that every change keeps it.
pub spec fn State.is_valid(self) -> Bool {
  @first_kept_day <= @now / 86_400 and every id: Int {
    if @holds.row(id) is some(hold) {
      hold.id == id and id <= @last_id and expiry(hold) <= @now + 900
    }
  }
}

pub proof fn new_state_is_valid() { claim State {}.is_valid() }

pub const database = saved_state.Database<State>.new()

// Usage and the limits are counted from these. `driver_day` and `charged` also keep a running total
// for each key, which the store updates with the rows. That those are right is only tested.
pub data HoldIndexes {
  ref: store.Index<(Text, Text)>,  // (pump, ref)
  day: store.Index<Int>,
  pump_day: store.Index<(Text, Int)>,
  driver_day: store.Index<(Text, Int)>,  // Its total is the day's settled volume.

  // (pump, expires_at), for the holds that are open or expired.
  pending: store.Index<(Text, Int)>,

  // (driver, its day and the time at which it stops counting), so that a tally needn't read the
  // day's expired and cancelled holds.
  counted: store.Index<(Text, Int)>,

  // Every hold has the key 0, whose total is what they're charged for memory.
  charged: store.Index<Int>,
}

const never_expires = (1 << 32) - 1  // later than any time or expiry

// Orders by the day and then the time. They share a number, since a proof can follow a range over
// pairs but not over triples.
fn day_and_time(day: Day, time: Int) -> Int { day * (never_expires + 1) + time }

// A cancelled hold doesn't count at all.
fn counts_until(hold: Hold) -> Int? {
  match hold.outcome {
    :pending => day_and_time(hold.day(), hold.expires_at())
    :settled(_) => day_and_time(hold.day(), never_expires)
    :cancelled => none
  }
}

HoldIndexes is store.Indexes<Int, Hold> {
  fn add_keys(edit self, _id: Int, hold: Hold) {
    @ref.add_unique((hold.pump, hold.ref))
    @day.add(hold.day())
    @pump_day.add((hold.pump, hold.day()))
    @driver_day.add_amount((hold.driver, hold.day()), hold.settlement()?.ml else 0)
    if hold.outcome is :pending { @pending.add((hold.pump, hold.expires_at())) }
    if counts_until(hold) is some(key) { @counted.add((hold.driver, key)) }
    @charged.add_amount(0, memory.hold_bytes(hold.pump, hold.ref, hold.driver))
  }
}

pub State is saved_state.Stored {
  // This runs after every change. If a rule is broken, nothing is saved.
  fn rules(before: State, after: State, edit tx: Tx) {
    time_and_driver_rules(before, after, edit tx)
    new_hold_rules(before, after, edit tx)
    cap_rules(before, after, edit tx)
    edited_hold_rules(before, after, edit tx)
    purge_rules(before, after, edit tx)
    caller_rules(before, after, edit tx)
    if not tx.skips_proof {
      proved require if before.is_valid() { after.is_valid() }
    }
  }
}
