// The spec functions that the claims about the calls use. They never run. Each says a rule again in
// SPEC.md's own words, so don't merge one with the code that it checks.
import ../allowance
import ../budgets { Balance, Budget }
import ../clock { Day }
import ../holds { Hold, HoldRequest }
import ../periods { Period }
import ../refusal { Refusal }
import ../roles
import ../state { State }
import ./capacity { Limits }

// The hold with this id, unless it's purged.
pub spec fn kept_hold(state: State, id: Int) -> Hold? {
  hold = try state.holds.row(id)
  if hold.created_at / 86_400 >= state.first_kept_day { hold } else { none }
}

// The hold with this id, unless it's purged or R14 hides it from the caller.
pub spec fn own_hold(state: State, caller: Str, id: Int) -> Hold? {
  hold = try kept_hold(state, id)
  if roles.is_theirs(caller, hold) { hold } else { none }
}

pub spec fn is_listed(state: State, id: Int, driver: Str, day: Int, after: Int) -> Bool {
  id > after and kept_hold(state, id) is some(hold) and allowance.belongs_to(hold, driver, day)
}

pub spec fn has_ended(state: State, id: Int) -> Bool {
  state.holds.row(id) is some(hold) and hold.outcome is not :pending
}

// Whether `hold` is now stored under `id`, and all else is as it was.
pub spec fn saves_only(was: State, state: State, id: Int, hold: Hold) -> Bool {
  state.holds.row(id) == some(hold)
    and state.holds.differs_only_at(was.holds, id)
    and identical(state, State { ..was, holds: state.holds })
}

pub spec fn is_balance(
  state: State,
  driver: Str,
  shown: Balance,
  period: Period,
  cap_ml: Int?,
) -> Bool {
  shown.period == period
    and shown.cap_ml == cap_ml
    and shown.used.settled_ml == state.settled_in(driver, period.first_day, period.last_day)
    and shown.used.held_ml == state.held_in(driver, period.first_day, period.last_day)
}

pub spec fn has_no_budget(state: State, driver: Str) -> Bool {
  (state.budgets.row(driver) else Budget {}) == Budget {}
}

pub spec fn left_in_week(state: State, driver: Str, day: Day) -> Int? {
  budget = try state.budgets.row(driver)
  (try budget.weekly_ml) - state.taken_in(driver, periods.week_of(day))
}

pub spec fn left_in_month(state: State, driver: Str, day: Day) -> Int? {
  budget = try state.budgets.row(driver)
  (try budget.monthly_ml) - state.taken_in(driver, periods.month_of(day))
}

// The least of `ml` and what the caps of the day's week and month leave, which may be negative.
pub spec fn within_budget(state: State, driver: Str, day: Day, ml: Int) -> Int {
  min(ml, min(left_in_week(state, driver, day) else ml, left_in_month(state, driver, day) else ml))
}

spec fn left_today(state: State, driver: Str) -> Int {
  today = state.now / 86_400
  daily_ml = state.drivers.row(driver)?.daily_ml else 0
  daily_ml - state.settled_ml(driver, today) - state.held_ml(driver, today)
}

pub spec fn has_ref(state: State, id: Int, asked: HoldRequest) -> Bool {
  kept_hold(state, id) is some(hold) and hold.pump == asked.pump and hold.ref == asked.ref
}

// R7 in the spec's own words, apart from its last three reasons, whose counts are only tested.
pub spec fn due_refusal(state: State, asked: HoldRequest, limits: Limits) -> Refusal? {
  settings = state.drivers.row(asked.driver) else return :not_found
  if settings.blocked { return :blocked }
  if state.fills(asked.driver, state.now / 86_400) >= settings.daily_fills { return :daily_fills }
  if left_today(state, asked.driver) <= 0 { return :daily_volume }
  today = state.today()
  if left_in_week(state, asked.driver, today) is some(ml) and ml <= 0 { return :weekly_volume }
  if left_in_month(state, asked.driver, today) is some(ml) and ml <= 0 { return :monthly_volume }
  capacity.lack_of_room(state, asked, limits)
}

// Whether this is the hold that R8 gives the request.
pub spec fn is_due(state: State, asked: HoldRequest, hold: Hold) -> Bool {
  day_ml = min(asked.ml, left_today(state, asked.driver))
  hold.id == state.last_id + 1
    and hold.pump == asked.pump
    and hold.ref == asked.ref
    and hold.driver == asked.driver
    and hold.asked_ml == asked.ml
    and hold.granted_ml == within_budget(state, asked.driver, state.today(), day_ml)
    and hold.created_at == state.now
    and holds.expiry(hold) == state.now + 900
    and hold.outcome is :pending
}
