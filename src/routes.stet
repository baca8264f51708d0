// The routes. Each reads its request, calls a module in fleet/ and words the answer.
import json { Json }
import server/http { Later, Request, Response, SignedIn }
import server/rules
import server/saved_state
import server/verbs { Verbs }
import ./allowance { Settings }
import ./budgets { Balance, Budget }
import ./callers { Manager, ManagerOrPump, ManagerOrThatDriver, Pump, Writer }
import ./clock { Day, Time }
import ./fleet/budgeting { Standing }
import ./fleet/capacity { Limits }
import ./fleet/drivers
import ./fleet/granting
import ./fleet/lists
import ./fleet/own_holds
import ./fleet/upkeep
import ./holds { Hold, HoldRequest, HoldState }
import ./memory
import ./refusal { Refusal }
import ./state { State, database }
import ./values { DailyFills, DailyVolume, Name, Volume }
import ./wire { integer, valid }

pub fn add_routes(edit router: http.Router<Text>) {
  // No route is public, which is why main.stet may accept any host name.
  claim before http.Router.adds(_, route, _) { route.entry is :credential }

  // Only a hold's ref marks a repeat (R6).
  router.ignore_idempotency_keys()

  router.read("GET /clock", show_clock)
  router.write("PUT /clock", set_clock)
  router.write("PUT /drivers/:name", put_driver)
  router.read("GET /drivers/:name", show_driver)
  router.read("GET /drivers/:name/usage", show_usage)
  router.read("GET /drivers/:name/holds", list_holds)
  router.write("PUT /drivers/:name/budget", put_budget)
  router.read("GET /drivers/:name/budget", show_budget)
  router.read("GET /budgets", list_budgets)
  router.write("POST /holds", request_hold)
  router.read("GET /holds/:id", show_hold)
  router.write("POST /holds/:id/settle", settle)
  router.write("POST /holds/:id/cancel", cancel)
  router.write("POST /holds/:id/extend", extend)
  router.write("POST /purge", purge)
}

// Makes one change to the data, which is on disk before the answer is sent. A refusal saves
// nothing. `change` is given the caller's name. The store's reserve lets a small change through
// when memory or the disk is full.
inline fn save<W: Writer>(
  request: Request,
  by: W,
  may_use_reserve: Bool = false,
  change: pure fn(edit State, Str) -> Response fails Refusal,
) -> Response {
  database.write(request, rules.caller(by.signed_in()).ignore_idempotency_key(), (state, tx) => {
    // The role was tested before the body was read, but the rules' proofs see only this change.
    if not W.allows(tx.user_id) { fail Refusal.forbidden.as_error() }
    if may_use_reserve { tx.allow_when_full() }
    change(edit state, tx.user_id) catch refusal { fail refusal.as_error() }
  })
}

// Whether the store gave this answer, which it does only once the change is saved.
spec fn is_from_store(answer: Response) -> Bool {
  last saved_state.Database.write returned saved and identical(saved, answer)
}

// Answers from the data as it was at one moment.
inline fn look_up<T: Copy + Owned>(request: Request, find: pure fn(State) -> T fails Refusal) -> T {
  database.read(request, state => find(state) catch refusal { fail refusal.as_error() })
}

data ClockReply is Json { now: Int, day: Int }

fn clock_reply(now: Time) -> ClockReply { ClockReply { now, day: clock.day_of(now) } }

fn show_clock(_: SignedIn<Text>) -> ClockReply { clock_reply(database.state().now) }

data ClockSent is Json { now: json.Number }

fn set_clock(by: Manager, request: Request, sent: ClockSent) -> Response {
  now = valid(Time.of(integer(sent.now)))
  save(request, by, (state, _) => {
    upkeep.set_clock(edit state, now)
    http.json_of(200, clock_reply(now))
  })
}

data DriverReply is Json { name: Text, daily_ml: Int, daily_fills: Int, blocked: Bool }

fn driver_reply(name: Str, settings: Settings) -> DriverReply {
  Settings { daily_ml, daily_fills, blocked } = settings
  DriverReply { name, daily_ml, daily_fills, blocked }
}

data SettingsSent is Json { daily_ml: json.Number, daily_fills: json.Number, blocked: Bool }

fn put_driver(by: Manager, request: Request, name: Later<Text>, sent: SettingsSent) -> Response {
  driver = wire.name_in(name)
  settings = Settings {
    daily_ml: valid(DailyVolume.of(integer(sent.daily_ml))),
    daily_fills: valid(DailyFills.of(integer(sent.daily_fills))),
    blocked: sent.blocked,
  }

  bytes = memory.room()
  save(request, by, (state, _) => {
    drivers.put_driver(edit state, driver, settings, Limits { bytes })
    http.json_of(200, driver_reply(driver, settings))
  })
}

fn show_driver(_: ManagerOrThatDriver, request: Request, name: Later<Text>) -> DriverReply {
  driver = wire.name_in(name)
  driver_reply(driver, look_up(request, state => drivers.settings_of(state, driver)))
}

// With `null_is_none` off, `?day=` is malformed, and doesn't mean today.
data DayWanted { day: Text? }
DayWanted is http.Query { null_is_none = false }

fn DayWanted.read(self) -> Day? { wire.day(try @day) }

data UsageReply is Json {
  driver: Text,
  day: Int,
  settled_ml: Int,
  held_ml: Int,
  fills: Int,
  available_ml: Int,
  over_ml: Int,
}

fn show_usage(
  _: ManagerOrThatDriver,
  request: Request,
  name: Later<Text>,
  wanted: DayWanted,
) -> UsageReply {
  driver = wire.name_in(name)
  wanted_day = wanted.read()
  look_up(request, state => {
    daily_ml = drivers.settings_of(state, driver).daily_ml
    day = wanted_day else state.today()
    used = state.usage(driver, day)
    UsageReply {
      driver,
      day,
      settled_ml: used.settled_ml,
      held_ml: used.held_ml,
      fills: used.fills,
      available_ml: used.volumes().available_ml(daily_ml),
      over_ml: used.volumes().over_ml(daily_ml),
    }
  })
}

data PageWanted is http.Query { after: Text = "0" }

data PageReply { holds: List<HoldReply>, next: Int? }
PageReply is Json { writes_null = true }

fn list_holds(
  _: ManagerOrThatDriver,
  request: Request,
  name: Later<Text>,
  wanted: DayWanted,
  page_wanted: PageWanted,
) -> PageReply {
  driver = wire.name_in(name)
  wanted_day = wanted.read()
  after = wire.hold_id(page_wanted.after)
  look_up(request, state => {
    page = lists.list_holds(state, driver, wanted_day else state.today(), after)
    PageReply { holds: page.holds.map(hold => hold_reply(hold, state.now)), next: page.next }
  })
}

// Each may be null but has to be sent, and an optional field would let it be left out.
data BudgetSent is Json { weekly_ml: json.RawJson, monthly_ml: json.RawJson }

data BudgetReply { driver: Text, weekly_ml: Int?, monthly_ml: Int? }
BudgetReply is Json { writes_null = true }

fn put_budget(by: Manager, request: Request, name: Later<Text>, sent: BudgetSent) -> Response {
  driver = wire.name_in(name)
  (weekly_ml, monthly_ml) = (wire.cap(sent.weekly_ml), wire.cap(sent.monthly_ml))

  // A driver from an earlier release may have no row for a budget yet. If only the disk is full,
  // the reserve is kept for purges.
  save(request, by, may_use_reserve: memory.is_short(), (state, _) => {
    budgeting.put_budget(edit state, driver, Budget { weekly_ml, monthly_ml })
    http.json_of(200, BudgetReply { driver, weekly_ml, monthly_ml })
  })
}

data PeriodReply {
  first_day: Int,
  last_day: Int,
  cap_ml: Int?,
  settled_ml: Int,
  held_ml: Int,
  available_ml: Int?,
  over_ml: Int,
}

PeriodReply is Json { writes_null = true }

fn period_reply(balance: Balance) -> PeriodReply {
  PeriodReply {
    first_day: balance.period.first_day,
    last_day: balance.period.last_day,
    cap_ml: balance.cap_ml,
    settled_ml: balance.used.settled_ml,
    held_ml: balance.used.held_ml,
    available_ml: balance.available_ml(),
    over_ml: balance.over_ml(),
  }
}

data StandingReply is Json {
  driver: Text,
  day: Int,
  available_ml: Int,
  week: PeriodReply,
  month: PeriodReply,
}

fn standing_reply(standing: Standing) -> StandingReply {
  Standing { driver, day, available_ml, week, month } = standing
  StandingReply { driver, day, available_ml, week: period_reply(week), month: period_reply(month) }
}

fn show_budget(
  _: ManagerOrThatDriver,
  request: Request,
  name: Later<Text>,
  wanted: DayWanted,
) -> StandingReply {
  driver = wire.name_in(name)
  wanted_day = wanted.read()
  look_up(request, state => {
    standing_reply(budgeting.standing(state, driver, wanted_day else state.today()))
  })
}

data NamesWanted { after: Text? }
NamesWanted is http.Query { null_is_none = false }

data StandingsReply { budgets: List<StandingReply>, next: Text? }
StandingsReply is Json { writes_null = true }

fn list_budgets(
  _: Manager,
  request: Request,
  wanted: DayWanted,
  names_wanted: NamesWanted,
) -> StandingsReply {
  wanted_day = wanted.read()
  after: Text = if names_wanted.after is some(name) { valid(Name.of(name)) } else { "" }
  look_up(request, state => {
    page = lists.list_standings(state, wanted_day else state.today(), after)
    StandingsReply { budgets: page.budgets.map(one => standing_reply(one)), next: page.next }
  })
}

data HoldReply {
  id: Int,
  pump: Text,
  ref: Text,
  driver: Text,
  asked_ml: Int,
  granted_ml: Int,
  day: Int,
  created_at: Int,
  expires_at: Int,
  state: HoldState,
  settled_ml: Int?,
  settled_at: Int?,
  late: Bool,
}

HoldReply is Json { writes_null = true }

fn hold_reply(hold: Hold, now: Time) -> HoldReply {
  settlement = hold.settlement()
  HoldReply {
    id: hold.id,
    pump: hold.pump,
    ref: hold.ref,
    driver: hold.driver,
    asked_ml: hold.asked_ml,
    granted_ml: hold.granted_ml,
    day: hold.day(),
    created_at: hold.created_at,
    expires_at: hold.expires_at(),
    state: hold.state_at(now),
    settled_ml: settlement?.ml,
    settled_at: settlement?.at,
    late: settlement?.late else false,
  }
}

data HoldSent is Json { ref: Name, driver: Name, ml: json.Number }

fn request_hold(by: Pump, request: Request, sent: HoldSent) -> Response {
  claim if succeeds { is_from_store(result) }

  ml = valid(Volume.of(integer(sent.ml)))
  bytes = memory.room()
  save(request, by, (state, pump) => {
    // After a success, the pump has a hold with the ref, driver and volume that were sent.
    claim if succeeds and (old state).is_valid() {
      any id: Int {
        state.holds.row(id) is some(stored)
          and stored.pump == pump
          and stored.ref == sent.ref
          and stored.driver == sent.driver
          and stored.asked_ml == ml
      }
    }

    asked = HoldRequest { pump, ref: sent.ref, driver: sent.driver, ml }
    match granting.request_hold(edit state, asked, Limits { bytes }) {
      :created(hold) => http.json_of(201, hold_reply(hold, state.now))
      :repeated(hold) => http.json_of(200, hold_reply(hold, state.now))
    }
  })
}

fn show_hold(caller: SignedIn<Text>, request: Request, id: Later<Text>) -> HoldReply {
  claim before own_holds.hold_for(_, viewer, _) { viewer == caller.id }

  hold_id = wire.id_in(id)
  look_up(request, state => hold_reply(own_holds.hold_for(state, caller.id, hold_id), state.now))
}

data SettlementSent is Json { ml: json.Number }

fn settle(by: Pump, request: Request, id: Later<Text>, sent: SettlementSent) -> Response {
  claim if succeeds { is_from_store(result) }

  hold_id = wire.id_in(id)
  ml = valid(Volume.of(integer(sent.ml)))
  save(request, by, (state, pump) => {
    // This route records the volume that was sent, on the hold that was named.
    claim if succeeds {
      state.holds.row(hold_id) is some(stored) and holds.is_settled_with(stored, ml)
    }

    hold = own_holds.settle(edit state, pump, hold_id, ml)
    http.json_of(200, hold_reply(hold, state.now))
  })
}

fn cancel(by: ManagerOrPump, request: Request, id: Later<Text>) -> Response {
  claim if succeeds { is_from_store(result) }

  hold_id = wire.id_in(id)
  save(request, by, (state, caller) => {
    // This route cancels the hold that was named.
    claim if succeeds {
      state.holds.row(hold_id) is some(stored) and stored.outcome is :cancelled
    }

    hold = own_holds.cancel(edit state, caller, hold_id)
    http.json_of(200, hold_reply(hold, state.now))
  })
}

fn extend(by: Pump, request: Request, id: Later<Text>) -> Response {
  claim if succeeds { is_from_store(result) }

  hold_id = wire.id_in(id)
  save(request, by, (state, pump) => {
    // This route extends the hold that was named.
    claim if succeeds and (old state).is_valid() {
      state.holds.row(hold_id) is some(stored)
        and holds.expiry(stored) == min(state.now + 900, stored.created_at + 3_600)
    }

    hold = own_holds.extend(edit state, pump, hold_id)
    http.json_of(200, hold_reply(hold, state.now))
  })
}

data PurgeSent is Json { before_day: json.Number }
data PurgeReply is Json { removed: Int }

fn purge(by: Manager, request: Request, sent: PurgeSent) -> Response {
  before_day = valid(Day.of(integer(sent.before_day)))
  save(request, by, may_use_reserve: true, (state, _) => {
    http.json_of(200, PurgeReply { removed: upkeep.purge(edit state, before_day) })
  })
}
