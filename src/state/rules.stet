// The rules that every change has to keep, apart from the two in caps.stet. `keeps_rule` tests one
// as the change is made, and the `proved require` after it shows that no route can break it.
part of state

inline fn time_and_driver_rules(before: State, after: State, edit tx: Tx) {
  kept_time = tx.keeps_rule("time never goes back", before.now <= after.now)
  proved require kept_time

  none_removed = after.drivers.all_changes(before.drivers, (_, _, settings) => settings is not none)
  kept_drivers = tx.keeps_rule("a driver is never deleted", none_removed)
  proved require kept_drivers
}

inline fn new_hold_rules(before: State, after: State, edit tx: Tx) {
  State { now, last_id, .. } = after

  ids_are_new =
    all_new_holds(before, after, (id, hold) => hold.id == id and before.last_id < id <= last_id)
  kept_ids = tx.keeps_rule("an id is never reused", ids_are_new and before.last_id <= last_id)
  proved require kept_ids

  start_open = all_new_holds(before, after, (_, hold) => {
    hold.outcome is :pending and hold.created_at == now and hold.expires_at() == now + 900
  })

  kept_starts = tx.keeps_rule("a new hold is open, and dated now", start_open)
  proved require kept_starts
}

inline fn edited_hold_rules(before: State, after: State, edit tx: Tx) {
  now = after.now

  ends_once = all_edited_holds(before, after, (was, hold) => {
    was.outcome is :pending
      and (hold == Hold { ..was, outcome: hold.outcome }
        or hold == Hold { ..was, extra_seconds: hold.extra_seconds })
  })

  kept_outcomes =
    tx.keeps_rule("a hold changes only by being extended, or by ending once", ends_once)
  proved require kept_outcomes

  stay_expired = all_edited_holds(before, after, (was, hold) => {
    now < was.expires_at() or hold.expires_at() == was.expires_at()
  })

  kept_expired = tx.keeps_rule("an expired hold never opens again", stay_expired)
  proved require kept_expired

  only_later = all_edited_holds(before, after, (was, hold) => was.expires_at() <= hold.expires_at())
  kept_expiries = tx.keeps_rule("an expiry never moves earlier", only_later)
  proved require kept_expiries

  settled_now = all_saved_holds(before, after, hold => {
    :settled(settlement) = hold.outcome else return true
    settlement.at == now and settlement.late == (now >= hold.expires_at())
  })

  kept_dates = tx.keeps_rule("a settlement has its true time and lateness", settled_now)
  proved require kept_dates
}

inline fn purge_rules(before: State, after: State, edit tx: Tx) {
  first_kept_day = after.first_kept_day

  purge_is_old = first_kept_day == before.first_kept_day
    or before.first_kept_day < first_kept_day <= after.today() - 90
  kept_recent = tx.keeps_rule("a purge is final, and spares the last 90 days", purge_is_old)
  proved require kept_recent

  only_purged = all_removed_holds(before, after, was => was.day() < first_kept_day)
  kept_holds = tx.keeps_rule("only a purged hold is removed", only_purged)
  proved require kept_holds
}

inline fn caller_rules(before: State, after: State, edit tx: Tx) {
  by_manager = tx.user_id == "admin"

  only_manager = by_manager
    or (after.now == before.now
      and after.first_kept_day == before.first_kept_day
      and after.drivers.all_changes(before.drivers, (_, _, _) => false))
  kept_manager =
    tx.keeps_rule("only the manager sets the time or a driver, or purges", only_manager)
  proved require kept_manager

  budgets_by_manager = by_manager or after.budgets.all_changes(before.budgets, (_, _, _) => false)
  kept_budgets = tx.keeps_rule("only the manager sets a budget", budgets_by_manager)
  proved require kept_budgets

  only_its_pump = all_saved_holds(before, after, hold => {
    (hold.pump == tx.user_id and hold.pump.starts_with("pump-"))
      or (by_manager and hold.outcome is :cancelled)
  })

  kept_pump = tx.keeps_rule("a hold is its pump's, though the manager may cancel it", only_its_pump)
  proved require kept_pump
}

// Whether `rule` is true of each hold that the change added, given the id that it's stored under.
inline fn all_new_holds(before: State, after: State, rule: fn(Int, Hold) -> Bool) -> Bool {
  after.holds.all_changes(before.holds, (id, old_hold, new_hold) => {
    hold = new_hold else return true
    old_hold is not none or rule(id, hold)
  })
}

// Whether `rule` is true of each hold that the change edited, as it was and as it is now.
inline fn all_edited_holds(before: State, after: State, rule: fn(Hold, Hold) -> Bool) -> Bool {
  after.holds.all_changes(before.holds, (_, old_hold, new_hold) => {
    was = old_hold else return true
    hold = new_hold else return true
    rule(was, hold)
  })
}

// Whether `rule` is true of each hold that the change added or edited, as it is now.
inline fn all_saved_holds(before: State, after: State, rule: fn(Hold) -> Bool) -> Bool {
  after.holds.all_changes(before.holds, (_, _, new_hold) => {
    hold = new_hold else return true
    rule(hold)
  })
}

// Whether `rule` is true of each hold that the change removed.
inline fn all_removed_holds(before: State, after: State, rule: fn(Hold) -> Bool) -> Bool {
  after.holds.all_changes(before.holds, (_, old_hold, new_hold) => {
    was = old_hold else return true
    new_hold is not none or rule(was)
  })
}
