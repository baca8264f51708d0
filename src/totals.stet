// A driver's volumes over a period. It reads no settled hold, since a month can have 297,600 of one
// driver's, and reading even 3,100 would hold up every pump for 7 ms.
part of state

pub fn State.balance(self, driver: Str, period: Period, cap_ml: BudgetVolume?) -> Balance {
  Balance { period, cap_ml, used: @volumes(driver, period) }
}

pub fn State.volumes(self, driver: Str, period: Period) -> Volumes {
  claim result.held_ml == @held_in(driver, period.first_day, period.last_day)
  claim if @has_true_totals(driver) {
    result.settled_ml == @settled_in(driver, period.first_day, period.last_day)
  }

  var used = Volumes {}
  start = max(period.first_day, @first_kept_day)
  proof no_days(self, driver, period.first_day, min(start - 1, period.last_day))
  proof no_days(self, driver, period.first_day, start - 1)
  for number in start..period.last_day + 1 {
    // `used` has the days before this one.
    invariant if @has_true_totals(driver) {
      used.settled_ml == @settled_in(driver, period.first_day, number - 1)
    }

    invariant used.held_ml == @held_in(driver, period.first_day, number - 1)

    proof one_more_day(self, driver, period.first_day, number)
    day = Day.of(number) else continue  // No hold is later than the last Day.
    used.settled_ml += @indexed_settled_ml(driver, day)
    used.held_ml += @open_tally(driver, day).held_ml
  }

  used
}

// The store keeps this total in step with the rows, but its claims don't let a proof show that.
fn State.indexed_settled_ml(self, driver: Str, day: Day) -> Size {
  @holds.sum_by(it => it.driver_day, (driver, day))
}

// So a claim about a period's settled volume takes this for granted, and counts.tests tries it.
pub spec fn State.has_true_totals(self, driver: Str) -> Bool {
  driver.size <= 64 and every day: Day {
    if @indexed_settled_ml(driver, day) returns total_ml { total_ml == @settled_ml(driver, day) }
  }
}

// R15, over every stored hold that isn't purged.
pub spec fn State.settled_in(self, driver: Str, first_day: Int, last_day: Int) -> Int {
  start = max(first_day, @first_kept_day)
  @holds.sum(hold => settled_between(hold, driver, start, last_day))
}

pub spec fn State.held_in(self, driver: Str, first_day: Int, last_day: Int) -> Int {
  start = max(first_day, @first_kept_day)
  @holds.sum(hold => held_between(hold, driver, start, last_day, @now))
}

spec fn settled_between(hold: Hold, driver: Str, first_day: Int, last_day: Int) -> Int {
  day = hold.created_at / 86_400
  if first_day <= day <= last_day { allowance.adds_to_settled(hold, driver, day) } else { 0 }
}

spec fn held_between(hold: Hold, driver: Str, first_day: Int, last_day: Int, now: Int) -> Int {
  day = hold.created_at / 86_400
  if first_day <= day <= last_day { allowance.adds_to_held(hold, driver, day, now) } else { 0 }
}

// A period's volumes are the sums of its days' usage, in which a purged day has none.
pub proof fn days_add_up(state: State, driver: Str, first_day: Int, last_day: Int) {
  decreases last_day - first_day + 1

  spec start = max(first_day, state.first_kept_day)
  spec days = range_list(start, last_day + 1)
  claim state.settled_in(driver, first_day, last_day)
    == days.sum(day => state.settled_ml(driver, day))
  claim state.held_in(driver, first_day, last_day) == days.sum(day => state.held_ml(driver, day))

  if last_day < start {
    no_days(state, driver, first_day, last_day)
  } else {
    days_add_up(state, driver, first_day, last_day - 1)
    one_more_day(state, driver, first_day, last_day)
  }
}

proof fn no_days(state: State, driver: Str, first_day: Int, last_day: Int) {
  spec start = max(first_day, state.first_kept_day)

  require last_day < start

  claim state.settled_in(driver, first_day, last_day) == 0
  claim state.held_in(driver, first_day, last_day) == 0

  sums_to_zero(state, hold => settled_between(hold, driver, start, last_day))
  sums_to_zero(state, hold => held_between(hold, driver, start, last_day, state.now))
}

proof fn one_more_day(state: State, driver: Str, first_day: Int, day: Int) {
  spec start = max(first_day, state.first_kept_day)

  require day >= start

  claim state.settled_in(driver, first_day, day)
    == state.settled_in(driver, first_day, day - 1) + state.settled_ml(driver, day)
  claim state.held_in(driver, first_day, day)
    == state.held_in(driver, first_day, day - 1) + state.held_ml(driver, day)
  claim if day > 47_482 {
    state.settled_ml(driver, day) == 0 and state.held_ml(driver, day) == 0
  }

  sum_splits(
    state,
    hold => settled_between(hold, driver, start, day),
    hold => settled_between(hold, driver, start, day - 1),
    hold => allowance.adds_to_settled(hold, driver, day),
  )
  sum_splits(
    state,
    hold => held_between(hold, driver, start, day, state.now),
    hold => held_between(hold, driver, start, day - 1, state.now),
    hold => allowance.adds_to_held(hold, driver, day, state.now),
  )
  if day > 47_482 {
    sums_to_zero(state, hold => allowance.adds_to_settled(hold, driver, day))
    sums_to_zero(state, hold => allowance.adds_to_held(hold, driver, day, state.now))
  }
}

proof fn sums_to_zero(state: State, amount: pure fn(Hold) -> Int) {
  require every hold: Hold { amount(hold) == 0 }
  claim state.holds.sum(amount) == 0
}

proof fn sum_splits(
  state: State,
  whole: pure fn(Hold) -> Int,
  first: pure fn(Hold) -> Int,
  second: pure fn(Hold) -> Int,
) {
  require every hold: Hold { whole(hold) == first(hold) + second(hold) }
  claim state.holds.sum(whole) == state.holds.sum(first) + state.holds.sum(second)

  prove state.holds.sum(whole) == total(state.holds.contents(), whole)
  prove state.holds.sum(first) == total(state.holds.contents(), first)
  prove state.holds.sum(second) == total(state.holds.contents(), second)
}

pub spec fn State.taken_in(self, driver: Str, period: Period) -> Int {
  @settled_in(driver, period.first_day, period.last_day)
    + @held_in(driver, period.first_day, period.last_day)
}

// Whether the driver has passed neither this week's cap nor this month's.
spec fn State.keeps_budget(self, driver: Name) -> Bool {
  budget = @budgets.row(driver) else return true
  (week, month) = (periods.week_of(@today()), periods.month_of(@today()))
  not (budget.weekly_ml is some(cap_ml) and @taken_in(driver, week) > cap_ml)
    and not (budget.monthly_ml is some(other_ml) and @taken_in(driver, month) > other_ml)
}

// The same in code, through which tests check that the rule refuses what it should.
fn State.is_within_budget(self, driver: Name) -> Bool {
  claim if @has_true_totals(driver) { result == @keeps_budget(driver) }

  budget = @budget_of(driver)
  @balance(driver, periods.week_of(@today()), budget.weekly_ml).over_ml() == 0
    and @balance(driver, periods.month_of(@today()), budget.monthly_ml).over_ml() == 0
}
