// The two rules that a new hold leaves its driver within the day's caps, and within the budget.
part of state

// Testing them would add everything up again for each new hold, so they're left to their proofs.
// Only tests skip those.
inline fn cap_rules(before: State, after: State, edit tx: Tx) {
  if tx.skips_proof {
    within_caps = all_new_holds(before, after, (_, hold) => after.is_within_caps(hold.driver))
    tx.guard_rule("a new hold leaves its driver within the caps", within_caps)

    within_budget = all_new_holds(before, after, (_, hold) => after.is_within_budget(hold.driver))
    tx.guard_rule("a new hold leaves its driver within the budget", within_budget)
  } else {
    proved require if before.is_valid() {
      every id: Int {
        if before.holds.row(id) is none and after.holds.row(id) is some(hold) {
          after.keeps_caps(hold.driver)
        }
      }
    }

    proved require if before.is_valid() {
      every id: Int {
        if before.holds.row(id) is none and after.holds.row(id) is some(hold) {
          if before.has_true_totals(hold.driver) { after.keeps_budget(hold.driver) }
        }
      }
    }
  }
}

// Whether the driver exists, isn't blocked, and has passed neither of today's caps.
spec fn State.keeps_caps(self, driver: Str) -> Bool {
  today = @now / 86_400
  @drivers.row(driver) is some(settings)
    and not settings.blocked
    and @fills(driver, today) <= settings.daily_fills
    and @settled_ml(driver, today) + @held_ml(driver, today) <= settings.daily_ml
}

// The same in code, through which tests check that the rule refuses what it should.
fn State.is_within_caps(self, driver: Str) -> Bool {
  claim if @is_valid() { result == @keeps_caps(driver) }

  settings = @drivers.get(driver) else return false
  used = @usage(driver, @today())
  not settings.blocked
    and used.fills <= settings.daily_fills
    and used.settled_ml + used.held_ml <= settings.daily_ml
}

// Whether the driver has passed neither this week's cap nor this month's.
spec fn State.keeps_budget(self, driver: Name) -> Bool {
  budget = @budgets.row(driver) else return true
  (week, month) = (periods.week_of(@today()), periods.month_of(@today()))
  not (budget.weekly_ml is some(cap_ml) and @taken_in(driver, week) > cap_ml)
    and not (budget.monthly_ml is some(other_ml) and @taken_in(driver, month) > other_ml)
}

// The same in code, through which tests check that the rule refuses what it should.
fn State.is_within_budget(self, driver: Name) -> Bool {
  claim if @has_true_totals(driver) { result == @keeps_budget(driver) }

  budget = @budget_of(driver)
  @balance(driver, periods.week_of(@today()), budget.weekly_ml).over_ml() == 0
    and @balance(driver, periods.month_of(@today()), budget.monthly_ml).over_ml() == 0
}
