// Setting a driver's budget, and where the driver stands against it.
import ../budgets { Balance, Budget }
import ../clock { Day }
import ../periods { Period }
import ../state { State }
import ../values { Name }
import ./drivers { settings_of }
import ./terms { is_balance, within_budget }

// Replaces the driver's budget (R16).
pub fn put_budget(edit state: State, driver: Name, budget: Budget) {
  claim if state.drivers.row(driver) is none { fails :not_found } else { succeeds }
  claim if succeeds {
    state.budgets.row(driver) == some(budget)
      and state.budgets.differs_only_at((old state).budgets, driver)
      and identical(state, State { ..old state, budgets: state.budgets })
  }

  _ = settings_of(state, driver)
  state.budgets.put(driver, budget)
}

pub data Standing { driver: Text, day: Day, available_ml: Int, week: Balance, month: Balance }

// Where a driver stands in the week and the month that `day` is in (R17).
pub fn standing(state: State, driver: Str, day: Day) -> Standing {
  claim if state.drivers.row(driver) is none { fails :not_found } else { succeeds }
  claim if succeeds { result.driver == driver and result.day == day }
  claim if succeeds and state.has_true_totals(driver) {
    caps = state.budgets.row(driver) else Budget {}
    is_balance(state, driver, result.week, periods.week_of(day), caps.weekly_ml)
      and is_balance(state, driver, result.month, periods.month_of(day), caps.monthly_ml)
  }

  claim if succeeds and state.has_true_totals(driver) and state.drivers.row(driver) is some(caps) {
    left = caps.daily_ml - state.taken_in(driver, Period { first_day: day, last_day: day })
    result.available_ml == max(within_budget(state, driver, day, left), 0)
  }

  daily_ml = settings_of(state, driver).daily_ml
  budget = state.budget_of(driver)
  week = state.balance(driver, periods.week_of(day), budget.weekly_ml)
  month = state.balance(driver, periods.month_of(day), budget.monthly_ml)

  // The day's usage has the same volumes, but it would read every settled hold to count the fills.
  day_ml = state.volumes(driver, Period { first_day: day, last_day: day }).available_ml(daily_ml)
  available_ml = budgets.least(day_ml, week.available_ml(), month.available_ml())
  Standing { driver, day, available_ml, week, month }
}
