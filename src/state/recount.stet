// What a day's usage and a period's volumes have to equal, which is a recount of every stored hold,
// and the lemmas about that recount. Nothing here runs.
part of state

// R5, over every stored hold.
pub spec fn State.settled_ml(self, driver: Str, day: Int) -> Int {
  @holds.sum(hold => allowance.adds_to_settled(hold, driver, day))
}

pub spec fn State.held_ml(self, driver: Str, day: Int) -> Int {
  @holds.sum(hold => allowance.adds_to_held(hold, driver, day, @now))
}

pub spec fn State.fills(self, driver: Str, day: Int) -> Int {
  @holds.sum(hold => Int(allowance.is_fill(hold, driver, day, @now)))
}

spec fn State.settled_fills(self, driver: Str, day: Int) -> Int {
  @holds.sum(hold => settled_fill(hold, driver, day))
}

spec fn settled_fill(hold: Hold, driver: Str, day: Int) -> Int {
  Int(allowance.belongs_to(hold, driver, day) and hold.outcome is :settled(_))
}

spec fn open_fill(hold: Hold, driver: Str, day: Int, now: Int) -> Int {
  Int(allowance.belongs_to(hold, driver, day) and allowance.is_open(hold, now))
}

// R15, over every stored hold that isn't purged.
pub spec fn State.settled_in(self, driver: Str, first_day: Int, last_day: Int) -> Int {
  start = max(first_day, @first_kept_day)
  @holds.sum(hold => settled_between(hold, driver, start, last_day))
}

pub spec fn State.held_in(self, driver: Str, first_day: Int, last_day: Int) -> Int {
  start = max(first_day, @first_kept_day)
  @holds.sum(hold => held_between(hold, driver, start, last_day, @now))
}

pub spec fn State.taken_in(self, driver: Str, period: Period) -> Int {
  @settled_in(driver, period.first_day, period.last_day)
    + @held_in(driver, period.first_day, period.last_day)
}

spec fn settled_between(hold: Hold, driver: Str, first_day: Int, last_day: Int) -> Int {
  day = hold.created_at / 86_400
  if first_day <= day <= last_day { allowance.adds_to_settled(hold, driver, day) } else { 0 }
}

spec fn held_between(hold: Hold, driver: Str, first_day: Int, last_day: Int, now: Int) -> Int {
  day = hold.created_at / 86_400
  if first_day <= day <= last_day { allowance.adds_to_held(hold, driver, day, now) } else { 0 }
}

// A period's volumes are the sums of its days' usage, in which a purged day has none.
pub proof fn days_add_up(state: State, driver: Str, first_day: Int, last_day: Int) {
  decreases last_day - first_day + 1

  spec start = max(first_day, state.first_kept_day)
  spec days = range_list(start, last_day + 1)
  claim state.settled_in(driver, first_day, last_day)
    == days.sum(day => state.settled_ml(driver, day))
  claim state.held_in(driver, first_day, last_day) == days.sum(day => state.held_ml(driver, day))

  if last_day < start {
    no_days(state, driver, first_day, last_day)
  } else {
    days_add_up(state, driver, first_day, last_day - 1)
    one_more_day(state, driver, first_day, last_day)
  }
}

// A period with no days that are kept has no volumes.
proof fn no_days(state: State, driver: Str, first_day: Int, last_day: Int) {
  spec start = max(first_day, state.first_kept_day)

  require last_day < start

  claim state.settled_in(driver, first_day, last_day) == 0
  claim state.held_in(driver, first_day, last_day) == 0

  sums_to_zero(state, hold => settled_between(hold, driver, start, last_day))
  sums_to_zero(state, hold => held_between(hold, driver, start, last_day, state.now))
}

// A period that's a day longer gains that day's usage. No hold is later than day 47,482.
proof fn one_more_day(state: State, driver: Str, first_day: Int, day: Int) {
  spec start = max(first_day, state.first_kept_day)

  require day >= start

  claim state.settled_in(driver, first_day, day)
    == state.settled_in(driver, first_day, day - 1) + state.settled_ml(driver, day)
  claim state.held_in(driver, first_day, day)
    == state.held_in(driver, first_day, day - 1) + state.held_ml(driver, day)
  claim if day > 47_482 {
    state.settled_ml(driver, day) == 0 and state.held_ml(driver, day) == 0
  }

  sum_splits(
    state,
    hold => settled_between(hold, driver, start, day),
    hold => settled_between(hold, driver, start, day - 1),
    hold => allowance.adds_to_settled(hold, driver, day),
  )
  sum_splits(
    state,
    hold => held_between(hold, driver, start, day, state.now),
    hold => held_between(hold, driver, start, day - 1, state.now),
    hold => allowance.adds_to_held(hold, driver, day, state.now),
  )
  if day > 47_482 {
    sums_to_zero(state, hold => allowance.adds_to_settled(hold, driver, day))
    sums_to_zero(state, hold => allowance.adds_to_held(hold, driver, day, state.now))
  }
}

// A day's settled volume over just some of the rows, such as those that a walk has still to reach.
spec fn settled_ml_among(rows: SpecMap<Int, Hold>, driver: Str, day: Int) -> Int {
  rows.entry_list().sum(entry => allowance.adds_to_settled(entry.value, driver, day))
}

spec fn settled_fills_among(rows: SpecMap<Int, Hold>, driver: Str, day: Int) -> Int {
  rows.entry_list().sum(entry => settled_fill(entry.value, driver, day))
}

// A day's settled holds may be recounted over any rows that include them all.
proof fn recount_settled(state: State, found: SpecMap<Int, Hold>, driver: Str, day: Int) {
  require every id: Int {
    if found.has(id) { identical(state.holds.row(id), found.get(id)) }
  }

  require every id: Int {
    if state.holds.row(id) is some(hold) and settled_fill(hold, driver, day) != 0 { found.has(id) }
  }

  claim state.settled_ml(driver, day) == settled_ml_among(found, driver, day)
  claim state.settled_fills(driver, day) == settled_fills_among(found, driver, day)

  sums_to_found(state, found, hold => allowance.adds_to_settled(hold, driver, day))
  sums_to_found(state, found, hold => settled_fill(hold, driver, day))
}

// Taking a row away takes just that row's share from each sum.
proof fn one_row_less(
  rows: SpecMap<Int, Hold>,
  rest: SpecMap<Int, Hold>,
  id: Int,
  hold: Hold,
  driver: Str,
  day: Int,
) {
  require identical(rows.get(id), some(hold))
  require every other: Int { identical(rest.get(other), rows.without(id).get(other)) }
  claim settled_ml_among(rows, driver, day)
    == settled_ml_among(rest, driver, day) + allowance.adds_to_settled(hold, driver, day)
  claim settled_fills_among(rows, driver, day)
    == settled_fills_among(rest, driver, day) + settled_fill(hold, driver, day)

  sums_agree(rows.without(id), rest, it => allowance.adds_to_settled(it, driver, day))
  sums_agree(rows.without(id), rest, it => settled_fill(it, driver, day))
}
