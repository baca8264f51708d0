// The stored data. It's kept in memory, and each change is synced to disk before it's answered.
part state/usage, state/volumes, state/recount, state/sums, state/caps

import server/saved_state { Tx }
import server/store
import ./allowance { Settings, Tally, Volumes }
import ./budgets { Balance, Budget }
import ./clock { Day, Time }
import ./holds { Hold, expiry }
import ./memory
import ./periods { Period }
import ./values { BudgetVolume, HoldId, Name }

pub type State {
  pub now: Time = 0,
  pub drivers: store.Table<Text, Settings> = store.Table(),                        // by name
  pub budgets: store.Table<Text, Budget> = store.Table(),                          // by driver
  pub holds: store.Table<Int, Hold, store.InMemory, HoldIndexes> = store.Table(),  // by id
  pub last_id: HoldId = 0,

  // The holds of earlier days are purged. A purge has to be all or nothing, and a million rows are
  // too many for one change, so it only moves this. Whatever reads `holds` has to skip those rows,
  // which stay until sweeper.stet reaches them.
  pub first_kept_day: Day = 0,
}

pub State is store.Tables

pub fn State.today(self) -> Day { clock.day_of(@now) }

pub fn State.is_purged(self, day: Day) -> Bool { day < @first_kept_day }

pub fn State.budget_of(self, driver: Str) -> Budget { @budgets.get(driver) else Budget {} }

// The memory that the drivers and holds may come to take. A purged hold counts until it's swept.
pub fn State.charged_bytes(self) -> Int {
  @drivers.size() * memory.driver_bytes + @holds.sum_by(it => it.charged, 0)
}

// What claims may take for granted of the stored data. It holds at the start, and `rules`
// shows that every change keeps it.
pub spec fn State.is_valid(self) -> Bool {
  @first_kept_day <= @now / 86_400 and every id: Int {
    if @holds.row(id) is some(hold) {
      hold.id == id and id <= @last_id and expiry(hold) <= @now + 900
    }
  }
}

pub proof fn new_state_is_valid() { claim State {}.is_valid() }

pub const database = saved_state.Database<State>.new()

// Usage and the limits are counted from these, so there's no running total to get out of step.
pub data HoldIndexes {
  ref: store.Index<(Text, Text)>,  // (pump, ref)
  day: store.Index<Int>,
  pump_day: store.Index<(Text, Int)>,
  driver_day: store.Index<(Text, Int)>,  // It also adds up the settled volumes.

  // (pump, expires_at), for the holds that are open or expired.
  pending: store.Index<(Text, Int)>,

  // (driver, its day and the time at which it stops counting), so that a tally needn't read the
  // day's expired and cancelled holds.
  counted: store.Index<(Text, Int)>,

  // Every hold has the key 0, whose total is what they're charged for memory.
  charged: store.Index<Int>,
}

const never_expires = (1 << 32) - 1  // later than any time or expiry

// Orders by the day and then the time. They share a number, since a proof can follow a range over
// pairs but not over triples.
fn day_and_time(day: Day, time: Int) -> Int { day * (never_expires + 1) + time }

// A cancelled hold doesn't count at all.
fn counts_until(hold: Hold) -> Int? {
  match hold.outcome {
    :pending => day_and_time(hold.day(), hold.expires_at())
    :settled(_) => day_and_time(hold.day(), never_expires)
    :cancelled => none
  }
}

HoldIndexes is store.Indexes<Int, Hold> {
  fn add_keys(edit self, _id: Int, hold: Hold) {
    @ref.add_unique((hold.pump, hold.ref))
    @day.add(hold.day())
    @pump_day.add((hold.pump, hold.day()))
    @driver_day.add_amount((hold.driver, hold.day()), hold.settlement()?.ml else 0)
    if hold.outcome is :pending { @pending.add((hold.pump, hold.expires_at())) }
    if counts_until(hold) is some(key) { @counted.add((hold.driver, key)) }
    @charged.add_amount(0, memory.hold_bytes(hold.pump, hold.ref, hold.driver))
  }
}

pub State is saved_state.Stored {
  // This runs after every change. If a rule is broken, nothing is saved.
  fn rules(before: State, after: State, edit tx: Tx) {
    State { now, drivers, budgets, holds, last_id, first_kept_day } = after

    kept_time = tx.keeps_rule("time never goes back", before.now <= now)
    proved require kept_time

    none_removed = drivers.all_changes(before.drivers, (_, _, settings) => settings is not none)
    kept_drivers = tx.keeps_rule("a driver is never deleted", none_removed)
    proved require kept_drivers

    ids_are_new = holds.all_changes(before.holds, (id, old_hold, new_hold) => {
      hold = new_hold else return true
      old_hold is not none or (hold.id == id and before.last_id < id <= last_id)
    })

    kept_ids = tx.keeps_rule("an id is never reused", ids_are_new and before.last_id <= last_id)
    proved require kept_ids

    start_open = holds.all_changes(before.holds, (_, old_hold, new_hold) => {
      hold = new_hold else return true
      old_hold is not none
        or (hold.outcome is :pending and hold.created_at == now and hold.expires_at() == now + 900)
    })

    kept_starts = tx.keeps_rule("a new hold is open, and dated now", start_open)
    proved require kept_starts

    // Testing the caps and the budget would add everything up again for each new hold, so they're
    // left to their proofs. Only tests skip those.
    if tx.skips_proof {
      within_caps = holds.all_changes(before.holds, (_, old_hold, new_hold) => {
        hold = new_hold else return true
        old_hold is not none or after.is_within_caps(hold.driver)
      })

      tx.guard_rule("a new hold leaves its driver within the caps", within_caps)

      within_budget = holds.all_changes(before.holds, (_, old_hold, new_hold) => {
        hold = new_hold else return true
        old_hold is not none or after.is_within_budget(hold.driver)
      })

      tx.guard_rule("a new hold leaves its driver within the budget", within_budget)
    } else {
      proved require if before.is_valid() {
        every id: Int {
          if before.holds.row(id) is none and holds.row(id) is some(hold) {
            after.keeps_caps(hold.driver)
          }
        }
      }

      proved require if before.is_valid() {
        every id: Int {
          if before.holds.row(id) is none and holds.row(id) is some(hold) {
            if before.has_true_totals(hold.driver) { after.keeps_budget(hold.driver) }
          }
        }
      }
    }

    ends_once = holds.all_changes(before.holds, (_, old_hold, new_hold) => {
      was = old_hold else return true
      hold = new_hold else return true
      was.outcome is :pending
        and (hold == Hold { ..was, outcome: hold.outcome }
          or hold == Hold { ..was, extra_seconds: hold.extra_seconds })
    })

    kept_outcomes =
      tx.keeps_rule("a hold changes only by being extended, or by ending once", ends_once)
    proved require kept_outcomes

    stay_expired = holds.all_changes(before.holds, (_, old_hold, new_hold) => {
      was = old_hold else return true
      hold = new_hold else return true
      now < was.expires_at() or hold.expires_at() == was.expires_at()
    })

    kept_expired = tx.keeps_rule("an expired hold never opens again", stay_expired)
    proved require kept_expired

    only_later = holds.all_changes(before.holds, (_, old_hold, new_hold) => {
      was = old_hold else return true
      hold = new_hold else return true
      was.expires_at() <= hold.expires_at()
    })

    kept_expiries = tx.keeps_rule("an expiry never moves earlier", only_later)
    proved require kept_expiries

    settled_now = holds.all_changes(before.holds, (_, _, new_hold) => {
      hold = new_hold else return true
      :settled(settlement) = hold.outcome else return true
      settlement.at == now and settlement.late == (now >= hold.expires_at())
    })

    kept_dates = tx.keeps_rule("a settlement has its true time and lateness", settled_now)
    proved require kept_dates

    purge_is_old = first_kept_day == before.first_kept_day
      or before.first_kept_day < first_kept_day <= after.today() - 90
    kept_recent = tx.keeps_rule("a purge is final, and spares the last 90 days", purge_is_old)
    proved require kept_recent

    only_purged = holds.all_changes(before.holds, (_, old_hold, new_hold) => {
      was = old_hold else return true
      new_hold is not none or was.day() < first_kept_day
    })

    kept_holds = tx.keeps_rule("only a purged hold is removed", only_purged)
    proved require kept_holds

    by_manager = tx.user_id == "admin"
    only_manager = by_manager
      or (now == before.now
        and first_kept_day == before.first_kept_day
        and drivers.all_changes(before.drivers, (_, _, _) => false))
    kept_manager =
      tx.keeps_rule("only the manager sets the time or a driver, or purges", only_manager)
    proved require kept_manager

    budgets_by_manager = by_manager or budgets.all_changes(before.budgets, (_, _, _) => false)
    kept_budgets = tx.keeps_rule("only the manager sets a budget", budgets_by_manager)
    proved require kept_budgets

    only_its_pump = holds.all_changes(before.holds, (_, _, new_hold) => {
      hold = new_hold else return true
      (hold.pump == tx.user_id and hold.pump.starts_with("pump-"))
        or (by_manager and hold.outcome is :cancelled)
    })

    kept_pump =
      tx.keeps_rule("a hold is its pump's, though the manager may cancel it", only_its_pump)
    proved require kept_pump

    if not tx.skips_proof {
      proved require if before.is_valid() { after.is_valid() }
    }
  }
}
