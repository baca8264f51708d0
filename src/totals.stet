// A driver's volumes over a period. It reads no settled hold, since a month can have 297,600 of one
// driver's, and reading even 3,100 would hold up every pump for 7 ms.
part of state

pub fn State.volumes(self, driver: Str, period: Period) -> Volumes {
  var used = Volumes {}
  for number in max(period.first_day, @first_kept_day)..period.last_day + 1 {
    day = Day.of(number) else continue  // No hold is later than the last Day.
    used.settled_ml += @indexed_settled_ml(driver, day)
    used.held_ml += @open_ml(driver, day)
  }

  used
}

// The store keeps this total in step with the rows.
fn State.indexed_settled_ml(self, driver: Str, day: Day) -> Size {
  @holds.sum_by(it => it.driver_day, (driver, day))
}

fn State.open_ml(self, driver: Str, day: Day) -> Size {
  allowance.tally(@open_holds(driver, day).values(), driver, day, @now).held_ml
}

fn State.open_holds(self, driver: Str, day: Day) -> Map<Int, Hold> {
  (now, settled) = (day_and_time(day, @now), day_and_time(day, never_expires))
  @holds.all_by(it => it.counted).after((driver, now)).before((driver, settled)).to_map()
}
