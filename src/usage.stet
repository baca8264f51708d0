// A driver's usage of a day. It's found through an index, and proved to be a recount of the table.
part of state

pub fn State.usage(self, driver: Str, day: Day) -> Tally {
  claim if day < @first_kept_day { result == Tally {} }
  claim if day >= @first_kept_day { result.settled_ml == @settled_ml(driver, day) }
  claim if day >= @first_kept_day { result.held_ml == @held_ml(driver, day) }
  claim if day >= @first_kept_day { result.fills == @fills(driver, day) }

  if @is_purged(day) { return Tally {} }
  proof sum_splits(
    self,
    hold => Int(allowance.is_fill(hold, driver, day, @now)),
    hold => settled_fill(hold, driver, day),
    hold => open_fill(hold, driver, day, @now),
  )
  (settled, open) = (@settled_tally(driver, day), @open_tally(driver, day))
  Tally { settled_ml: settled.settled_ml, held_ml: open.held_ml, fills: settled.fills + open.fills }
}

spec fn settled_fill(hold: Hold, driver: Str, day: Int) -> Int {
  Int(allowance.belongs_to(hold, driver, day) and hold.outcome is :settled(_))
}

spec fn open_fill(hold: Hold, driver: Str, day: Int, now: Int) -> Int {
  Int(allowance.belongs_to(hold, driver, day) and allowance.is_open(hold, now))
}

// It reads one hold at a time, since a day's 9,600 wouldn't fit in what a full server has left.
fn State.settled_tally(self, driver: Str, day: Day) -> Tally {
  claim result.settled_ml == @settled_ml(driver, day)
  claim result.fills == @settled_fills(driver, day)

  var walk = @holds.all_with_key(it => it.counted, (driver, day_and_time(day, never_expires)))
  prove every id: Int {
    if @holds.row(id) is some(hold) and settled_fill(hold, driver, day) != 0 {
      walk.rows_left().has(id)
    }
  }

  proof recount_settled(self, walk.rows_left(), driver, day)
  spec (all_ml, all_fills) = (@settled_ml(driver, day), @settled_fills(driver, day))
  var used = Tally {}
  loop {
    // What's been added up and what's still to come make the whole.
    invariant used.settled_ml + settled_ml_in(walk.rows_left(), driver, day) == all_ml
    invariant used.fills + settled_fills_in(walk.rows_left(), driver, day) == all_fills

    spec left = walk.rows_left()
    row = walk.next() else break
    hold = row.value()
    proof one_less(left, walk.rows_left(), row.key(), hold, driver, day)
    ml = allowance.tally([hold], driver, day, @now).settled_ml
    used.settled_ml += ml
    if ml > 0 { used.fills += 1 }
  }

  used
}

spec fn State.settled_fills(self, driver: Str, day: Int) -> Int {
  @holds.sum(hold => settled_fill(hold, driver, day))
}

spec fn settled_ml_in(rows: SpecMap<Int, Hold>, driver: Str, day: Int) -> Int {
  rows.entry_list().sum(entry => allowance.adds_to_settled(entry.value, driver, day))
}

spec fn settled_fills_in(rows: SpecMap<Int, Hold>, driver: Str, day: Int) -> Int {
  rows.entry_list().sum(entry => settled_fill(entry.value, driver, day))
}

proof fn recount_settled(state: State, found: SpecMap<Int, Hold>, driver: Str, day: Int) {
  require every id: Int {
    if found.has(id) { identical(state.holds.row(id), found.get(id)) }
  }

  require every id: Int {
    if state.holds.row(id) is some(hold) and settled_fill(hold, driver, day) != 0 { found.has(id) }
  }

  claim state.settled_ml(driver, day) == settled_ml_in(found, driver, day)
  claim state.settled_fills(driver, day) == settled_fills_in(found, driver, day)

  recount_rows(state, found, hold => allowance.adds_to_settled(hold, driver, day))
  recount_rows(state, found, hold => settled_fill(hold, driver, day))
}

proof fn one_less(
  rows: SpecMap<Int, Hold>,
  rest: SpecMap<Int, Hold>,
  id: Int,
  hold: Hold,
  driver: Str,
  day: Int,
) {
  require identical(rows.get(id), some(hold))
  require every other: Int { identical(rest.get(other), rows.without(id).get(other)) }
  claim settled_ml_in(rows, driver, day)
    == settled_ml_in(rest, driver, day) + allowance.adds_to_settled(hold, driver, day)
  claim settled_fills_in(rows, driver, day)
    == settled_fills_in(rest, driver, day) + settled_fill(hold, driver, day)

  totals_agree(rows.without(id), rest, it => allowance.adds_to_settled(it, driver, day))
  totals_agree(rows.without(id), rest, it => settled_fill(it, driver, day))
}

// At most 100 are open, since each was granted within the day's cap on fills.
fn State.open_tally(self, driver: Str, day: Day) -> Tally {
  claim result.held_ml == @held_ml(driver, day)
  claim result.fills == @holds.sum(hold => open_fill(hold, driver, day, @now))

  open = @open_holds(driver, day)
  stored = open.values()
  proof recount(self, open, stored, hold => allowance.adds_to_held(hold, driver, day, @now))
  proof recount(self, open, stored, hold => open_fill(hold, driver, day, @now))
  prove @held_ml(driver, day) == stored.sum(hold => allowance.adds_to_held(hold, driver, day, @now))
  prove every hold in stored { hold.outcome is :pending }
  allowance.tally(stored, driver, day, @now)
}

// Whether the driver exists, isn't blocked, and has passed neither of today's caps.
spec fn State.keeps_caps(self, driver: Str) -> Bool {
  today = @now / 86_400
  @drivers.row(driver) is some(settings)
    and not settings.blocked
    and @fills(driver, today) <= settings.daily_fills
    and @settled_ml(driver, today) + @held_ml(driver, today) <= settings.daily_ml
}

// The same in code, through which tests check that the rule refuses what it should.
fn State.is_within_caps(self, driver: Str) -> Bool {
  claim if @is_valid() { result == @keeps_caps(driver) }

  settings = @drivers.get(driver) else return false
  used = @usage(driver, @today())
  not settings.blocked
    and used.fills <= settings.daily_fills
    and used.settled_ml + used.held_ml <= settings.daily_ml
}

// R5, over every stored hold.
pub spec fn State.settled_ml(self, driver: Str, day: Int) -> Int {
  @holds.sum(hold => allowance.adds_to_settled(hold, driver, day))
}

pub spec fn State.held_ml(self, driver: Str, day: Int) -> Int {
  @holds.sum(hold => allowance.adds_to_held(hold, driver, day, @now))
}

pub spec fn State.fills(self, driver: Str, day: Int) -> Int {
  @holds.sum(hold => Int(allowance.is_fill(hold, driver, day, @now)))
}

// A Map shows a proof that none of them comes twice.
fn State.open_holds(self, driver: Str, day: Day) -> Map<Int, Hold> {
  claim every id, hold in result { @holds.row(id) == some(hold) and hold.outcome is :pending }
  claim every id: Int {
    if @holds.row(id) is some(hold) and allowance.adds_to_held(hold, driver, day, @now) != 0 {
      result.has(id)
    }
  }

  (now, settled) = (day_and_time(day, @now), day_and_time(day, never_expires))
  walk = @holds.all_by(it => it.counted).after((driver, now)).before((driver, settled))

  // An open hold has a key in the index, and that key is in the walk's range.
  prove every id: Int {
    if @holds.row(id) is some(hold) and allowance.adds_to_held(hold, driver, day, @now) != 0 {
      walk.rows_left().has(id)
    }
  } by {
    if @holds.row(id) is some(hold) and counts_until(hold) is some(key) {
      prove now < key < settled
      prove @holds.rows_with(it => it.counted, (hold.driver, key)).has(id)
    }
  }

  var open = walk.to_map()
  open.retain((_, hold) => hold.outcome is :pending)  // They all are, but a proof can't tell.
  open
}

// A total over the table is the same over `found`, if that has each row whose amount isn't 0.
proof fn recount_rows(state: State, found: SpecMap<Int, Hold>, amount: pure fn(Hold) -> Int) {
  require every id: Int {
    if found.has(id) { identical(state.holds.row(id), found.get(id)) }
  }

  require every id: Int {
    if state.holds.row(id) is some(hold) and amount(hold) != 0 { found.has(id) }
  }

  claim state.holds.sum(amount) == total(found, amount)

  totals_agree(state.holds.contents(), found, amount)
  prove state.holds.sum(amount) == total(state.holds.contents(), amount)
}

// The same, for a list of those rows.
proof fn recount(
  state: State,
  found: Map<Int, Hold>,
  values: [Hold],
  amount: pure fn(Hold) -> Int,
) {
  require every id, hold in found { state.holds.row(id) == some(hold) }
  require every id: Int {
    if state.holds.row(id) is some(hold) and amount(hold) != 0 { found.has(id) }
  }

  require identical(values, found.entry_list().map(entry => entry.value))
  claim state.holds.sum(amount) == values.sum(amount)

  recount_rows(state, SpecMap.of(found), amount)
}

spec fn total(rows: SpecMap<Int, Hold>, amount: fn(Hold) -> Int) -> Int {
  rows.entry_list().sum(entry => amount(entry.value))
}

proof fn totals_agree(all: SpecMap<Int, Hold>, found: SpecMap<Int, Hold>, amount: fn(Hold) -> Int) {
  require every id: Int {
    if all.get(id) is some(hold) and amount(hold) != 0 { found.has(id) }
  }

  require every id: Int {
    if found.has(id) { identical(all.get(id), found.get(id)) }
  }

  decreases all.size()
  claim total(all, amount) == total(found, amount)

  if all.size() > 0 {
    id = all.entry_list()[0].key
    totals_agree(all.without(id), found.without(id), amount)
  }
}
