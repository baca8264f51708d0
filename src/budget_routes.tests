// The rules about budgets (R15 to R18), tried through the routes.
import server/scenarios { Reply }
import ./clients {
  advance_to_day, ask, cancel, client, outcome, purge, put_budget, put_driver, set_clock, settle,
  with_server,
}

with scenarios

test "R16: the manager sets a driver's budget, and either cap may be null or the smaller" {
  with_server(() => {
    expect outcome(put_budget("ann", 1, 1)) == "404 not_found"
    settings = put_driver("ann", 100, 9)
    expect put_budget("ann", 1_000_000_000, 0).body
      == `{"driver":"ann","weekly_ml":1000000000,"monthly_ml":0}`
    expect put_budget("ann", none, 5).body == `{"driver":"ann","weekly_ml":null,"monthly_ml":5}`
    expect put_budget("ann", 5, none).body == `{"driver":"ann","weekly_ml":5,"monthly_ml":null}`
    expect client("ann").get("/drivers/ann").body == settings.body
  })
}

fn budget_on(day: Int) -> Reply { client("ann").get("/drivers/ann/budget?day={day}") }

// Returns the settled and held volumes of the "week" or the "month" that the day is in.
fn volumes(period: Str, day: Int) -> (Int, Int) {
  reply = budget_on(day)
  (reply.int_at("{period}.settled_ml"), reply.int_at("{period}.held_ml"))
}

test "R16, R17: there are sums with no cap, and a new cap counts the fuel that's been taken" {
  with_server(() => {
    _ = put_driver("ann", 100, 9)
    _ = ask("pump-a", "a1", "ann", 60)
    _ = settle("pump-a", 1, 55)
    advance_to_day(4)
    hold = ask("pump-a", "a2", "ann", 30)
    expect client("admin").get("/drivers/ann/budget").body
      == `{"driver":"ann","day":4,"available_ml":70,`
        + `"week":{"first_day":4,"last_day":10,"cap_ml":null,"settled_ml":0,"held_ml":30,`
        + `"available_ml":null,"over_ml":0},`
        + `"month":{"first_day":0,"last_day":30,"cap_ml":null,"settled_ml":55,"held_ml":30,`
        + `"available_ml":null,"over_ml":0}}`

    // Neither new settings nor blocking touch the budget, and the budget touches no hold or usage.
    _ = put_budget("ann", 40, 80)
    _ = put_driver("ann", 100, 0, blocked: true)
    expect budget_on(4).body
      == `{"driver":"ann","day":4,"available_ml":0,`
        + `"week":{"first_day":4,"last_day":10,"cap_ml":40,"settled_ml":0,"held_ml":30,`
        + `"available_ml":10,"over_ml":0},`
        + `"month":{"first_day":0,"last_day":30,"cap_ml":80,"settled_ml":55,"held_ml":30,`
        + `"available_ml":0,"over_ml":5}}`
    expect client("ann").get("/holds/2").body == hold.body
    expect client("ann").get("/drivers/ann/usage").int_at("available_ml") == 70

    _ = put_budget("ann", 40, none)
    expect budget_on(4).int_at("available_ml") == 10
  })
}

test "R15: a period follows an expiry, a late settlement, a cancellation and a purge" {
  with_server(() => {
    _ = put_driver("ann", 100, 9)
    advance_to_day(30)  // This is Saturday 31 January.
    _ = set_clock(31 * 86_400 - 1)
    for ml in [1, 2, 4] { _ = ask("pump-a", "a{ml}", "ann", ml) }
    advance_to_day(31)
    _ = ask("pump-a", "a8", "ann", 8)
    expect [volumes("week", 25), volumes("month", 0), volumes("month", 58)]
      == [(0, 15), (0, 7), (0, 8)]

    _ = (cancel("pump-a", 1), settle("pump-a", 2, 20))
    expect [volumes("week", 31), volumes("month", 30)] == [(20, 12), (20, 4)]
    _ = set_clock(31 * 86_400 + 899)
    expect [volumes("week", 31), volumes("month", 30)] == [(20, 8), (20, 0)]

    advance_to_day(121)
    _ = (settle("pump-a", 3, 40), settle("pump-a", 4, 80))
    expect [volumes("week", 31), volumes("month", 30), volumes("month", 121)]
      == [(140, 0), (60, 0), (0, 0)]

    _ = purge(31)
    expect [volumes("week", 25), volumes("month", 30), volumes("month", 31)]
      == [(80, 0), (0, 0), (80, 0)]
  })
}

test "R17: the last week and month end after the last day" {
  with_server(() => {
    _ = put_driver("ann", 100, 9)
    _ = set_clock(4_102_444_800)
    _ = ask("pump-a", "a1", "ann", 7)
    reply = budget_on(47_482)
    expect (reply.int_at("week.last_day"), reply.int_at("month.last_day")) == (47_484, 47_512)
    expect [volumes("week", 47_478), volumes("month", 47_482)] == [(0, 7), (0, 7)]
  })
}

test "R7: a budget's refusals follow the day's and precede the pump's, and a repeat comes first" {
  with_server(() => {
    _ = put_driver("ann", 100, 100)
    for n in 1..=32 { _ = ask("pump-a", "a{n}", "ann", 1) }

    _ = (put_driver("ann", 32, 100), put_budget("ann", 32, 32))
    expect outcome(ask("pump-a", "new", "ann", 5)) == "409 daily_volume"
    _ = put_driver("ann", 100, 100)
    expect outcome(ask("pump-a", "new", "ann", 5)) == "409 weekly_volume"
    expect outcome(ask("pump-a", "a1", "ann", 1)) == "200"
    _ = put_budget("ann", 33, 0)
    expect outcome(ask("pump-a", "new", "ann", 5)) == "409 monthly_volume"
    _ = put_budget("ann", 33, 33)
    expect outcome(ask("pump-a", "new", "ann", 5)) == "409 too_many_open"
    _ = set_clock(900)
    expect ask("pump-a", "new", "ann", 6).int_at("id") == 33
  })
}

test "R8, R9: a grant is the least that any cap leaves, and a settlement may pass them all" {
  with_server(() => {
    (daily_ml, weekly_ml, monthly_ml, asked_ml) =
      each((9, 9, 9, 5), (5, 9, 9, 9), (9, 5, 6, 9), (9, 6, 5, 9))
    _ = (put_driver("ann", daily_ml, 9), put_budget("ann", weekly_ml, monthly_ml))
    expect ask("pump-a", "a1", "ann", asked_ml).int_at("granted_ml") == 5
    expect settle("pump-a", 1, 100).int_at("settled_ml") == 100
    expect budget_on(0).int_at("week.over_ml") == 100 - weekly_ml
  })
}

test "R15: a new week or month starts afresh, with nothing carried over either way" {
  with_server(() => {
    _ = (put_driver("ann", 100, 9), put_budget("ann", 40, 50))
    advance_to_day(24)  // This is a Sunday.
    expect ask("pump-a", "a1", "ann", 100).int_at("granted_ml") == 40
    _ = settle("pump-a", 1, 45)
    advance_to_day(25)
    expect ask("pump-a", "a2", "ann", 100).int_at("granted_ml") == 5
    _ = settle("pump-a", 2, 5)
    advance_to_day(30)
    expect outcome(ask("pump-a", "a3", "ann", 100)) == "409 monthly_volume"
    advance_to_day(31)
    expect ask("pump-a", "a3", "ann", 100).int_at("granted_ml") == 35
  })
}

fn names_in(page: Reply) -> List<Text> {
  List.filled_by(page.int_at("budgets.size"), at => page.text_at("budgets.{at}.driver"))
}

test "R18: the fleet is listed in ASCII order, from after any name" {
  with_server(() => {
    admin = client("admin")
    expect admin.get("/budgets").body == `{"budgets":[],"next":null}`
    names: List<Text> = ["-", "10", "9", "Zed", "an", "an-", "anN", "ann", "b"]
    for name in names.reversed() { _ = put_driver(name, 100, 9) }
    _ = (put_budget("ann", 50, 60), ask("pump-a", "a1", "ann", 7))

    expect names_in(admin.get("/budgets")) == names
    for (after, skipped) in [("an", 5), ("a", 4), ("b", 9), ("z".repeat(64), 9)] {
      expect names_in(admin.get("/budgets?after={after}")) == names[skipped..]
    }

    advance_to_day(4)
    expect admin.get("/budgets").json_at("budgets.7") == budget_on(4).body
    expect admin.get("/budgets?day=0").json_at("budgets.7") == budget_on(0).body
  })
}

test "R18: a page has at most 100 drivers, and a next only if more follow" {
  with_server(() => {
    names = List.filled_by(101, n => "d{n.zero_pad(3)}")
    for name in names { _ = put_driver(name, 100, 9) }

    admin = client("admin")
    first = admin.get("/budgets")
    expect names_in(first) == names[..100] and first.text_at("next") == "d099"
    for (after, skipped) in [("d099", 100), ("d000", 1)] {
      rest = admin.get("/budgets?after={after}")
      expect names_in(rest) == names[skipped..] and rest.json_at("next") == "null"
    }
  })
}
