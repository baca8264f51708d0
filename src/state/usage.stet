// A driver's usage of a day. It's found through an index, and proved to be a recount of the table.
part of state

pub fn State.usage(self, driver: Str, day: Day) -> Tally {
  claim if day < @first_kept_day { result == Tally {} }
  claim if day >= @first_kept_day { result.settled_ml == @settled_ml(driver, day) }
  claim if day >= @first_kept_day { result.held_ml == @held_ml(driver, day) }
  claim if day >= @first_kept_day { result.fills == @fills(driver, day) }

  if @is_purged(day) { return Tally {} }
  proof sum_splits(
    self,
    hold => Int(allowance.is_fill(hold, driver, day, @now)),
    hold => settled_fill(hold, driver, day),
    hold => open_fill(hold, driver, day, @now),
  )
  (settled, open) = (@settled_tally(driver, day), @open_tally(driver, day))
  Tally { settled_ml: settled.settled_ml, held_ml: open.held_ml, fills: settled.fills + open.fills }
}

// Adds up the day's settled holds. It reads one at a time, since a day's 9,600 wouldn't fit in what
// a full server has left.
fn State.settled_tally(self, driver: Str, day: Day) -> Tally {
  claim result.settled_ml == @settled_ml(driver, day)
  claim result.fills == @settled_fills(driver, day)

  // Only this driver's settled holds of this day have this key, and they all do.
  var walk = @holds.all_with_key(it => it.counted, (driver, day_and_time(day, never_expires)))
  prove every id: Int {
    if @holds.row(id) is some(hold) and settled_fill(hold, driver, day) != 0 {
      walk.rows_left().has(id)
    }
  }

  proof recount_settled(self, walk.rows_left(), driver, day)
  spec (all_ml, all_fills) = (@settled_ml(driver, day), @settled_fills(driver, day))
  var used = Tally {}
  loop {
    // What's been added up and what's still to come make the whole.
    invariant used.settled_ml + settled_ml_among(walk.rows_left(), driver, day) == all_ml
    invariant used.fills + settled_fills_among(walk.rows_left(), driver, day) == all_fills

    spec left = walk.rows_left()
    row = walk.next() else break
    hold = row.value()
    proof one_row_less(left, walk.rows_left(), row.key(), hold, driver, day)
    if hold.settlement() is some(settlement) {
      used.settled_ml += settlement.ml
      used.fills += 1
    }
  }

  used
}

// Adds up the day's open holds. There are at most 100, since each was granted within the day's cap
// on fills.
fn State.open_tally(self, driver: Str, day: Day) -> Tally {
  claim result.held_ml == @held_ml(driver, day)
  claim result.fills == @holds.sum(hold => open_fill(hold, driver, day, @now))

  open = @open_holds(driver, day)
  stored = open.values()
  proof sums_to_listed(self, open, stored, hold => allowance.adds_to_held(hold, driver, day, @now))
  proof sums_to_listed(self, open, stored, hold => open_fill(hold, driver, day, @now))
  prove @held_ml(driver, day) == stored.sum(hold => allowance.adds_to_held(hold, driver, day, @now))
  allowance.tally(stored, driver, day, @now)
}

// Returns the day's open holds. A Map shows a proof that none of them comes twice.
fn State.open_holds(self, driver: Str, day: Day) -> Map<Int, Hold> {
  claim every id, hold in result { @holds.row(id) == some(hold) and hold.outcome is :pending }
  claim every id: Int {
    if @holds.row(id) is some(hold) and allowance.adds_to_held(hold, driver, day, @now) != 0 {
      result.has(id)
    }
  }

  (now, settled) = (day_and_time(day, @now), day_and_time(day, never_expires))
  walk = @holds.all_by(it => it.counted).after((driver, now)).before((driver, settled))

  // An open hold has a key in the index, and that key is in the walk's range.
  prove every id: Int {
    if @holds.row(id) is some(hold) and allowance.adds_to_held(hold, driver, day, @now) != 0 {
      walk.rows_left().has(id)
    }
  } by {
    if @holds.row(id) is some(hold) and counts_until(hold) is some(key) {
      prove now < key < settled
      prove @holds.rows_with(it => it.counted, (hold.driver, key)).has(id)
    }
  }

  var open = walk.to_map()
  open.retain((_, hold) => hold.outcome is :pending)  // They all are, but a proof can't tell.
  open
}
