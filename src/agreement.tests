// P6: Over random calls, the server's answers are those of the model in model.tests. The calls are
// drawn with an eye on the model, so that they often name real holds and land on the rules' edges.
import random
import runtime
import server/scenarios { Reply, kill, start }
import ./clients { client, outcome, with_server }
import ./model { Answer, Budget, Driver, Model }

with scenarios

const callers: List<Text> = ["admin", "pump-a", "pump-b", "ann", "bo"]
const drivers: List<Text> = ["ann", "bo"]
const volumes: List<Int> = [1, 30, 70, 2_000_000]
const caps: List<Int?> = [none, none, none, 0, 100, 171, 1_000_000_000]

type Run {
  rng: random.Rng,
  is_memory_short: Bool,
  model: Model = Model {},
  outcomes: Set<Text> = Set(),  // all that have been seen
}

fn Run.pick<T: Copy + Owned>(edit self, choices: [T]) -> T { choices[@rng.below(choices.size)] }

// Usually returns `likely`, and sometimes any of the choices.
fn Run.mostly(edit self, likely: Str, choices: [Text]) -> Text {
  if @rng.below(5) == 0 { @pick(choices) } else { likely }
}

fn Run.compare(edit self, reply: Reply, wanted: Answer) {
  expect Answer { status: reply.status(), body: reply.body } == wanted
  @outcomes.add(outcome(reply))
}

// While memory is short, a call that adds a hold or a driver is refused, and changes nothing (R20).
// It's then let through, so that the run goes on.
fn Run.compare_adding(edit self, is_new: Bool, wanted: Answer, call: fn() -> Reply) {
  if not (@is_memory_short and is_new) { return @compare(call(), wanted) }
  expect outcome(call()) == "507 memory"
  runtime.simulate_memory_shortage(false)
  @compare(call(), wanted)
  runtime.simulate_memory_shortage(true)
}

fn Run.set_clock(edit self, now: Int) {
  wanted = @model.set_clock(now)
  @compare(clients.set_clock(now), wanted)
}

fn Run.put_driver(edit self, name: Str, daily_ml: Int, daily_fills: Int, blocked: Bool) {
  is_new = not @model.drivers.has(name)
  wanted = @model.put_driver(Driver { name, daily_ml, daily_fills, blocked })
  @compare_adding(is_new, wanted, () => clients.put_driver(name, daily_ml, daily_fills, blocked))
}

fn Run.put_budget(edit self, driver: Str, weekly_ml: Int?, monthly_ml: Int?) {
  wanted = @model.put_budget(Budget { driver, weekly_ml, monthly_ml })
  @compare(clients.put_budget(driver, weekly_ml, monthly_ml), wanted)
}

fn Run.ask(edit self, pump: Str, ref: Str, driver: Str, ml: Int) {
  wanted = @model.ask(pump, ref, driver, ml)
  @compare_adding(wanted.status == 201, wanted, () => clients.ask(pump, ref, driver, ml))
}

fn Run.extend(edit self, pump: Str, id: Int) {
  wanted = @model.extend(pump, id)
  @compare(clients.extend(pump, id), wanted)
}

fn Run.look_at_day(edit self, caller: Str, driver: Str, day: Int, after: Int) {
  usage = @model.usage(caller, driver, day)
  @compare(client(caller).get("/drivers/{driver}/usage?day={day}"), usage)
  page = @model.list(caller, driver, day, after)
  @compare(client(caller).get("/drivers/{driver}/holds?day={day}&after={after}"), page)
  budget = @model.budget(caller, driver, day)
  @compare(client(caller).get("/drivers/{driver}/budget?day={day}"), budget)
}

fn Run.step(edit self) {
  id = max(@model.last_id - @rng.below(@pick([2, 5, 40])), 0)
  hold = copy @model.holds.first_where(stored => stored.id == id)
  pump = @mostly(hold?.pump else "pump-a", callers)
  driver = @mostly(hold?.driver else "ann", drivers)
  ml = @pick(volumes)
  match @rng.below(50) {
    0..=9 => @ask(@mostly("pump-a", callers), "r{@rng.below(40)}", @pick(drivers), ml)
    10..=11 => @ask(pump, hold?.ref else "r0", driver, hold?.asked_ml else ml)
    12..=17 => {
      wanted = @model.settle(pump, id, ml)
      @compare(clients.settle(pump, id, ml), wanted)
    }
    18..=20 => {
      wanted = @model.cancel(pump, id)
      @compare(clients.cancel(pump, id), wanted)
    }
    21..=22 => {
      caller = @pick(callers)
      wanted = @model.show(caller, id)
      @compare(client(caller).get("/holds/{id}"), wanted)
    }
    23..=26 => {
      day = hold?.day else @model.today()
      @look_at_day(@mostly(driver, callers), driver, day, @pick([0, id]))
    }
    27..=30 => {
      @put_driver(
        @pick(drivers),
        @pick([0, 100, 101, 10_000_000]),
        @pick([0, 2, 5, 100]),
        @rng.below(8) == 0,
      )
    }
    31..=34 => {
      to_midnight = 86_400 - @model.now % 86_400
      by = @pick([-1, 0, 1, 899, 900, to_midnight - 1, to_midnight, 2_678_401])
      @set_clock(max(@model.now + by, 0))
    }
    35 => for _ in 0..3 { @set_clock(@model.now + @pick([2_592_000, 2_678_400])) }
    36..=37 => {
      before_day = max(@model.today() - @pick([89, 90, 91, 200]), 0)
      wanted = @model.purge(before_day)
      @compare(clients.purge(before_day), wanted)
    }
    38 => if @rng.below(3) == 0 {
      @put_driver(driver, 10_000_000, 100, false)
      @put_budget(driver, none, none)
      for _ in 0..33 { @ask(pump, "burst-{@model.last_id}", driver, 1) }
    }
    39..=40 => @put_budget(@pick(drivers), @pick(caps), @pick(caps))
    41..=42 => {
      (caller, after) = (@mostly("admin", callers), @mostly("a", drivers))
      day = max(@model.today() - @pick([0, 1, 7, 91]), 0)
      wanted = @model.fleet(caller, day, after)
      @compare(client(caller).get("/budgets?day={day}&after={after}"), wanted)
    }
    43 => @set_clock(@model.now + @pick([1, 2, 6]) * 86_400)
    44..=47 => @extend(pump, id)
    // A slow fill, which may use up its hour.
    48 => for _ in 0..@pick([1, 2, 5]) {
      @set_clock(@model.now + @pick([800, 899]))
      @extend("pump-a", @model.last_id)
    }
    else => {
      kill()
      start([])
    }
  }
}

// Returns the outcomes that came up.
fn compare_run(seed: u64, steps: Int, is_memory_short: Bool = false) -> Set<Text> {
  var run = Run { rng: random.new(seed), is_memory_short }
  with_server(() => {
    runtime.simulate_memory_shortage(is_memory_short)
    for _ in 0..steps { run.step() }
    for driver in drivers { run.look_at_day("admin", driver, run.model.today(), 0) }
  })

  run.outcomes
}

test "short runs agree with the model" (seed: u64) {
  set_time_limit(120s)
  _ = compare_run(seed, 60)
}

test "when memory is short, only new holds and drivers get another answer" {
  set_time_limit(120s)
  _ = compare_run(each(2, 3), 500, is_memory_short: true)
}

test "a long run agrees with the model, and meets every refusal that the model has" {
  set_time_limit(120s)
  expect compare_run(1, 3_000).keys().sorted() == [
    "200",
    "201",
    "403 forbidden",
    "404 not_found",
    "409 already_settled",
    "409 blocked",
    "409 cancelled",
    "409 clock_backward",
    "409 clock_jump",
    "409 daily_fills",
    "409 daily_volume",
    "409 monthly_volume",
    "409 not_extendable",
    "409 ref_conflict",
    "409 too_many_open",
    "409 too_recent",
    "409 weekly_volume",
  ]
}
