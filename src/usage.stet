// A driver's usage of a day. It's found through an index, and proved to be a recount of the table.
part of state

pub fn State.usage(self, driver: Str, day: Day) -> Tally {
  claim if day < @first_kept_day { result == Tally {} }
  claim if day >= @first_kept_day { result.settled_ml == @settled_ml(driver, day) }
  claim if day >= @first_kept_day { result.held_ml == @held_ml(driver, day) }
  claim if day >= @first_kept_day { result.fills == @fills(driver, day) }

  if @is_purged(day) { return Tally {} }
  counted = @counted_holds(driver, day)
  stored = counted.values()
  proof recount(self, counted, stored, hold => allowance.adds_to_settled(hold, driver, day))
  proof recount(self, counted, stored, hold => allowance.adds_to_held(hold, driver, day, @now))
  proof recount(self, counted, stored, hold => Int(allowance.is_fill(hold, driver, day, @now)))
  prove @held_ml(driver, day) == stored.sum(hold => allowance.adds_to_held(hold, driver, day, @now))
  allowance.tally(stored, driver, day, @now)
}

// Whether the driver exists, isn't blocked, and has passed neither of today's caps.
spec fn State.keeps_caps(self, driver: Str) -> Bool {
  today = @now / 86_400
  @drivers.row(driver) is some(settings)
    and not settings.blocked
    and @fills(driver, today) <= settings.daily_fills
    and @settled_ml(driver, today) + @held_ml(driver, today) <= settings.daily_ml
}

// The same in code, through which tests check that the rule refuses what it should.
fn State.is_within_caps(self, driver: Str) -> Bool {
  claim if @is_valid() { result == @keeps_caps(driver) }

  settings = @drivers.get(driver) else return false
  used = @usage(driver, @today())
  not settings.blocked
    and used.fills <= settings.daily_fills
    and used.settled_ml + used.held_ml <= settings.daily_ml
}

// R5, over every stored hold.
pub spec fn State.settled_ml(self, driver: Str, day: Int) -> Int {
  @holds.sum(hold => allowance.adds_to_settled(hold, driver, day))
}

pub spec fn State.held_ml(self, driver: Str, day: Int) -> Int {
  @holds.sum(hold => allowance.adds_to_held(hold, driver, day, @now))
}

pub spec fn State.fills(self, driver: Str, day: Int) -> Int {
  @holds.sum(hold => Int(allowance.is_fill(hold, driver, day, @now)))
}

// Returns the day's open and settled holds. A Map shows a proof that none of them comes twice.
fn State.counted_holds(self, driver: Str, day: Day) -> Map<Int, Hold> {
  claim every id, hold in result { @holds.row(id) == some(hold) }
  claim every id: Int {
    if @holds.row(id) is some(hold) and allowance.is_fill(hold, driver, day, @now) {
      result.has(id)
    }
  }

  (now, last) = (day_and_time(day, @now), day_and_time(day, never_expires))
  walk = @holds.all_by(it => it.counted).after((driver, now)).through((driver, last))

  // A hold that counts has a key in the index, and that key is in the walk's range.
  prove every id: Int {
    if @holds.row(id) is some(hold) and allowance.is_fill(hold, driver, day, @now) {
      walk.rows_left().has(id)
    }
  } by {
    if @holds.row(id) is some(hold) and counts_until(hold) is some(key) {
      prove now < key <= last
      prove @holds.rows_with(it => it.counted, (hold.driver, key)).has(id)
      prove walk.rows_left().has(id) by { cases hold.outcome }
    }
  }

  walk.to_map()
}

// A total over the table is the same over `found`, if that has each row whose amount isn't 0.
proof fn recount(
  state: State,
  found: Map<Int, Hold>,
  values: [Hold],
  amount: pure fn(Hold) -> Int,
) {
  require every id, hold in found { state.holds.row(id) == some(hold) }
  require every id: Int {
    if state.holds.row(id) is some(hold) and amount(hold) != 0 { found.has(id) }
  }

  require identical(values, found.entry_list().map(entry => entry.value))
  claim state.holds.sum(amount) == values.sum(amount)

  totals_agree(state.holds.contents(), SpecMap.of(found), amount)
  prove state.holds.sum(amount) == total(state.holds.contents(), amount)
  prove total(SpecMap.of(found), amount) == found.entry_list().sum(entry => amount(entry.value))
  prove values.sum(amount) == found.entry_list().sum(entry => amount(entry.value))
}

spec fn total(rows: SpecMap<Int, Hold>, amount: fn(Hold) -> Int) -> Int {
  rows.entry_list().sum(entry => amount(entry.value))
}

proof fn totals_agree(all: SpecMap<Int, Hold>, found: SpecMap<Int, Hold>, amount: fn(Hold) -> Int) {
  require every id: Int {
    if all.get(id) is some(hold) and amount(hold) != 0 { found.has(id) }
  }

  require every id: Int {
    if found.has(id) { identical(all.get(id), found.get(id)) }
  }

  decreases all.size()
  claim total(all, amount) == total(found, amount)

  if all.size() > 0 {
    id = all.entry_list()[0].key
    totals_agree(all.without(id), found.without(id), amount)
  }
}
