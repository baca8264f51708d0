// A slow, plain version of the service, written from SPEC.md. It keeps all holds in a list and
// recounts them each time. It must call nothing of the real code, or one slip would be in both.
// The limits on drivers and stored holds are out of a run's reach, so capacity.tests has those.
import json { Json }

pub data Answer { status: Int, body: Text }

pub data Driver is Json { name: Text, daily_ml: Int, daily_fills: Int, blocked: Bool }

pub data Hold {
  id: Int,
  pump: Text,
  ref: Text,
  driver: Text,
  asked_ml: Int,
  granted_ml: Int,
  day: Int,
  created_at: Int,
  expires_at: Int,
  state: Text = "open",
  settled_ml: Int? = none,
  settled_at: Int? = none,
  late: Bool = false,
}

Hold is Json { writes_null = true }

data Usage is Json {
  driver: Text,
  day: Int,
  settled_ml: Int,
  held_ml: Int,
  fills: Int,
  available_ml: Int,
  over_ml: Int,
}

data Page { holds: List<Hold>, next: Int? }
Page is Json { writes_null = true }

pub data Budget { driver: Text, weekly_ml: Int? = none, monthly_ml: Int? = none }
Budget is Json { writes_null = true }

data Period {
  first_day: Int,
  last_day: Int,
  cap_ml: Int?,
  settled_ml: Int,
  held_ml: Int,
  available_ml: Int?,
  over_ml: Int,
}

Period is Json { writes_null = true }

data Standing is Json { driver: Text, day: Int, available_ml: Int, week: Period, month: Period }

data Standings { budgets: List<Standing>, next: Text? }
Standings is Json { writes_null = true }

pub data Model {
  now: Int = 0,
  last_id: Int = 0,
  drivers: Map<Text, Driver> = Map(),
  budgets: Map<Text, Budget> = Map(),
  holds: List<Hold> = [],
}

fn ok<T: Json>(value: T, status: Int = 200) -> Answer {
  Answer { status, body: json.encode(value) }
}

fn refuse(status: Int, word: Str) -> Answer {
  Answer { status, body: json.object().put("error", word).finish() }
}

fn is_pump(caller: Str) -> Bool { caller.starts_with("pump-") }

// Returns the week's first and last days.
pub fn week_of(day: Int) -> (Int, Int) {
  if day <= 3 { return (0, 3) }
  monday = 4 + (day - 4) / 7 * 7
  (monday, monday + 6)
}

// Returns the month's first and last days.
pub fn month_of(day: Int) -> (Int, Int) {
  var first_day = 0, year = 1970
  loop {
    is_leap = year % 4 == 0 and (year % 100 != 0 or year % 400 == 0)
    for length in [31, if is_leap { 29 } else { 28 }, 31, 30, 31, 30, 31, 31, 30, 31, 30, 31] {
      if day < first_day + length { return (first_day, first_day + length - 1) }
      first_day += length
    }

    year += 1
  }
}

pub fn Model.today(self) -> Int { @now / 86_400 }

pub fn Model.set_clock(edit self, now: Int) -> Answer {
  if now < @now { return refuse(409, "clock_backward") }
  if @now != 0 and now - @now > 2_678_400 { return refuse(409, "clock_jump") }
  @now = now
  for edit hold in @holds {
    if hold.state == "open" and now >= hold.expires_at { hold.state = "expired" }
  }

  Answer { status: 200, body: json.object().put("now", now).put("day", @today()).finish() }
}

pub fn Model.put_driver(edit self, driver: Driver) -> Answer {
  @drivers[driver.name] = driver
  ok(driver)
}

fn Model.recount(self, driver: Driver, day: Int) -> Usage {
  theirs = @holds.filter(hold => hold.driver == driver.name and hold.day == day)
  settled_ml = theirs.filter_map(hold => hold.settled_ml).sum()
  held_ml = theirs.filter(hold => hold.state == "open").sum(hold => hold.granted_ml)
  fills = theirs.count(hold => hold.state == "open" or hold.state == "settled")
  left = driver.daily_ml - settled_ml - held_ml
  Usage {
    driver: driver.name,
    day,
    settled_ml,
    held_ml,
    fills,
    available_ml: max(left, 0),
    over_ml: max(-left, 0),
  }
}

pub fn Model.usage(self, caller: Str, name: Str, day: Int) -> Answer {
  if caller != "admin" and caller != name { return refuse(403, "forbidden") }
  driver = @drivers.get(name) else return refuse(404, "not_found")
  ok(@recount(driver, day))
}

pub fn Model.put_budget(edit self, budget: Budget) -> Answer {
  if not @drivers.has(budget.driver) { return refuse(404, "not_found") }
  @budgets[budget.driver] = budget
  ok(budget)
}

fn Model.period(self, driver: Driver, days: (Int, Int), cap_ml: Int?) -> Period {
  (first_day, last_day) = days
  usages = List.filled_by(last_day - first_day + 1, n => @recount(driver, first_day + n))
  settled_ml = usages.sum(usage => usage.settled_ml)
  held_ml = usages.sum(usage => usage.held_ml)
  left = cap_ml.map(cap => cap - settled_ml - held_ml)
  Period {
    first_day,
    last_day,
    cap_ml,
    settled_ml,
    held_ml,
    available_ml: left.map(ml => max(ml, 0)),
    over_ml: max(-(left else 0), 0),
  }
}

fn Model.standing(self, driver: Driver, day: Int) -> Standing {
  budget = @budgets.get(driver.name) else Budget { driver: driver.name }
  week = @period(driver, week_of(day), budget.weekly_ml)
  month = @period(driver, month_of(day), budget.monthly_ml)
  var available_ml = @recount(driver, day).available_ml
  for left in [week.available_ml, month.available_ml] {
    if left is some(ml) and ml < available_ml { available_ml = ml }
  }

  Standing { driver: driver.name, day, available_ml, week, month }
}

pub fn Model.budget(self, caller: Str, name: Str, day: Int) -> Answer {
  if caller != "admin" and caller != name { return refuse(403, "forbidden") }
  driver = @drivers.get(name) else return refuse(404, "not_found")
  ok(@standing(driver, day))
}

pub fn Model.fleet(self, caller: Str, day: Int, after: Str) -> Answer {
  if caller != "admin" { return refuse(403, "forbidden") }
  later = @drivers.values().filter(driver => driver.name > after).sorted_by(it => copy it.name)
  next = if later.size > 100 { some(later[99].name) } else { none }
  ok(Standings { budgets: later.first_items(100).map(driver => @standing(driver, day)), next })
}

pub fn Model.list(self, caller: Str, name: Str, day: Int, after: Int) -> Answer {
  if caller != "admin" and caller != name { return refuse(403, "forbidden") }
  if not @drivers.has(name) { return refuse(404, "not_found") }
  matching = @holds.filter(hold => hold.driver == name and hold.day == day and hold.id > after)
  next = if matching.size > 100 { some(matching[99].id) } else { none }
  ok(Page { holds: matching.first_items(100), next })
}

pub fn Model.ask(edit self, pump: Str, ref: Str, name: Str, ml: Int) -> Answer {
  if not is_pump(pump) { return refuse(403, "forbidden") }
  if @holds.first_where(hold => hold.pump == pump and hold.ref == ref) is some(first) {
    return if first.driver == name and first.asked_ml == ml {
      ok(first)
    } else {
      refuse(409, "ref_conflict")
    }
  }

  driver = @drivers.get(name) else return refuse(404, "not_found")
  usage = @recount(driver, @today())
  if driver.blocked { return refuse(409, "blocked") }
  if usage.fills >= driver.daily_fills { return refuse(409, "daily_fills") }
  if usage.available_ml == 0 { return refuse(409, "daily_volume") }
  standing = @standing(driver, @today())
  if standing.week.available_ml == 0 { return refuse(409, "weekly_volume") }
  if standing.month.available_ml == 0 { return refuse(409, "monthly_volume") }
  if @holds.count(hold => hold.pump == pump and hold.state == "open") >= 32 {
    return refuse(409, "too_many_open")
  }

  @last_id += 1
  hold = Hold {
    id: @last_id,
    pump,
    ref,
    driver: name,
    asked_ml: ml,
    granted_ml: min(ml, standing.available_ml),
    day: @today(),
    created_at: @now,
    expires_at: @now + 900,
  }

  @holds.push(hold)
  ok(hold, 201)
}

fn Model.position(self, caller: Str, id: Int) -> Int? {
  @holds.find_where(hold => {
    hold.id == id
      and (caller == "admin" or caller == if is_pump(caller) { hold.pump } else { hold.driver })
  })
}

pub fn Model.show(self, caller: Str, id: Int) -> Answer {
  ok(@holds[@position(caller, id) else return refuse(404, "not_found")])
}

pub fn Model.settle(edit self, caller: Str, id: Int, ml: Int) -> Answer {
  if not is_pump(caller) { return refuse(403, "forbidden") }
  at = @position(caller, id) else return refuse(404, "not_found")
  hold = @holds[at]
  if hold.state == "cancelled" { return refuse(409, "cancelled") }
  if hold.state == "settled" {
    return if hold.settled_ml == ml { ok(hold) } else { refuse(409, "already_settled") }
  }

  @holds[at] = Hold {
    ..hold,
    state: "settled",
    settled_ml: ml,
    settled_at: @now,
    late: hold.state == "expired",
  }

  ok(@holds[at])
}

pub fn Model.cancel(edit self, caller: Str, id: Int) -> Answer {
  if not is_pump(caller) and caller != "admin" { return refuse(403, "forbidden") }
  at = @position(caller, id) else return refuse(404, "not_found")
  if @holds[at].state == "settled" { return refuse(409, "already_settled") }
  @holds[at].state = "cancelled"
  ok(@holds[at])
}

pub fn Model.extend(edit self, caller: Str, id: Int) -> Answer {
  if not is_pump(caller) { return refuse(403, "forbidden") }
  at = @position(caller, id) else return refuse(404, "not_found")
  if @holds[at].state != "open" { return refuse(409, "not_extendable") }
  @holds[at].expires_at = min(@now + 900, @holds[at].created_at + 3_600)
  ok(@holds[at])
}

pub fn Model.purge(edit self, before_day: Int) -> Answer {
  if before_day > @today() - 90 { return refuse(409, "too_recent") }
  removed = @holds.count(hold => hold.day < before_day)
  @holds.retain(hold => hold.day >= before_day)
  Answer { status: 200, body: json.object().put("removed", removed).finish() }
}
