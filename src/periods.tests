import ./model

test week_of {
  0      => Period { first_day: 0, last_day: 3 }
  3      => Period { first_day: 0, last_day: 3 }
  4      => Period { first_day: 4, last_day: 10 }
  47_482 => Period { first_day: 47_478, last_day: 47_484 }
}

// These are January 1970, February 1970, February 2000 and January 2100.
test month_of {
  30     => Period { first_day: 0, last_day: 30 }
  31     => Period { first_day: 31, last_day: 58 }
  11_016 => Period { first_day: 10_988, last_day: 11_016 }
  47_482 => Period { first_day: 47_482, last_day: 47_512 }
}

test "every day has the week and the month that the model counts out" {
  set_time_limit(120s)
  for day in 0..=47_482 {
    (week, month) = (week_of(day), month_of(day))
    expect (week.first_day, week.last_day) == model.week_of(day)
    expect (month.first_day, month.last_day) == model.month_of(day)
  }
}
