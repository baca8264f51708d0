// The week and the month that a day is in (R15).
import time
import ./clock { Day }

// A run of days, with both ends included. The last week and month end after the last Day.
pub data Period { first_day: Int, last_day: Int }

pub fn week_of(day: Day) -> Period {
  // It ends on the next Sunday, as day 3 is one. It has seven days, but none before day 0.
  claim result.last_day % 7 == 3 and day <= result.last_day < day + 7
  claim result.first_day == max(result.last_day - 6, 0)

  monday = day - (day + 3) % 7
  Period { first_day: max(monday, 0), last_day: monday + 6 }
}

pub fn month_of(day: Day) -> Period {
  claim result.first_day <= day <= result.last_day
  claim never panics

  date = time.Date.from_day_number(day)
  first_day = day - date.day + 1
  Period { first_day, last_day: first_day + time.days_in_month(date.year, date.month) - 1 }
}
