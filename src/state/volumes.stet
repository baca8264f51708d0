// A driver's volumes over a period. The settled volume comes from the running total that an index
// keeps for each day, since a month can have 297,600 of one driver's settled holds, and reading
// even 3,100 would hold up every pump for 7 ms.
part of state

pub fn State.balance(self, driver: Str, period: Period, cap_ml: BudgetVolume?) -> Balance {
  Balance { period, cap_ml, used: @volumes(driver, period) }
}

pub fn State.volumes(self, driver: Str, period: Period) -> Volumes {
  claim result.held_ml == @held_in(driver, period.first_day, period.last_day)
  claim if @has_true_totals(driver) {
    result.settled_ml == @settled_in(driver, period.first_day, period.last_day)
  }

  var used = Volumes {}
  start = max(period.first_day, @first_kept_day)
  proof no_days(self, driver, period.first_day, min(start - 1, period.last_day))
  proof no_days(self, driver, period.first_day, start - 1)
  for number in start..period.last_day + 1 {
    // `used` has the days before this one.
    invariant if @has_true_totals(driver) {
      used.settled_ml == @settled_in(driver, period.first_day, number - 1)
    }

    invariant used.held_ml == @held_in(driver, period.first_day, number - 1)

    proof one_more_day(self, driver, period.first_day, number)
    day = Day.of(number) else continue  // No hold is later than the last Day.
    used.settled_ml += @indexed_settled_ml(driver, day)
    used.held_ml += @open_tally(driver, day).held_ml
  }

  used
}

// The store keeps this total in step with the rows, but its claims don't let a proof show that.
fn State.indexed_settled_ml(self, driver: Str, day: Day) -> Size {
  @holds.sum_by(it => it.driver_day, (driver, day))
}

// So a claim about a period's settled volume takes this for granted, and counts.tests tries it.
pub spec fn State.has_true_totals(self, driver: Str) -> Bool {
  driver.size <= 64 and every day: Day {
    if @indexed_settled_ml(driver, day) returns total_ml { total_ml == @settled_ml(driver, day) }
  }
}
