// The rule about extending a hold (R19), tried through the routes.
import server/scenarios
import ./clients {
  advance_to_day, ask, cancel, client, extend, outcome, purge, put_budget, put_driver, set_clock,
  settle, with_server,
}

with scenarios

test "R19: an extension changes only that hold's expiry, wherever the hold is shown" {
  with_server(() => {
    _ = put_driver("ann", 100, 9)
    (first, other) = (ask("pump-a", "a1", "ann", 60), ask("pump-a", "a2", "ann", 10))
    expect extend("pump-a", 1).body == first.body

    _ = set_clock(899)
    extended = first.body.replace(`"expires_at":900`, `"expires_at":1799`)
    expect extend("pump-a", 1).body == extended
    expect client("pump-a").post("/holds/1/extend", "not JSON").body == extended
    expect client("ann").get("/holds/2").body == other.body

    for (now, state) in [(1_798, "open"), (1_799, "expired")] {
      _ = set_clock(now)
      wanted = extended.replace("open", state)
      expect client("ann").get("/holds/1").body == wanted
      expect client("ann").get("/drivers/ann/holds").json_at("holds.0") == wanted
      expect ask("pump-a", "a1", "ann", 60).body == wanted
    }

    expect cancel("admin", 1).body == extended.replace("open", "cancelled")
  })
}

test "R19: a hold lasts an hour at most, whatever the driver's settings now say" {
  with_server(() => {
    _ = (put_driver("ann", 100, 1), ask("pump-a", "a1", "ann", 100))
    _ = (put_driver("ann", 0, 0, blocked: true), put_budget("ann", 0, 0))
    for (now, expires_at) in [
      (800, 1_700),
      (1_600, 2_500),
      (2_400, 3_300),
      (3_200, 3_600),
      (3_599, 3_600),
    ] {
      _ = set_clock(now)
      expect extend("pump-a", 1).int_at("expires_at") == expires_at
    }

    _ = set_clock(3_600)
    expect outcome(extend("pump-a", 1)) == "409 not_extendable"
    expect settle("pump-a", 1, 90).json_at("late") == "true"
  })
}

test "R19: an expired hold stays expired, so its fuel isn't held twice" {
  with_server(() => {
    _ = (put_driver("ann", 100, 1), ask("pump-a", "a1", "ann", 100))
    _ = set_clock(900)
    expect outcome(extend("pump-a", 1)) == "409 not_extendable"
    expect ask("pump-b", "b1", "ann", 100).int_at("granted_ml") == 100
    expect outcome(extend("pump-a", 1)) == "409 not_extendable"
    expect client("ann").get("/drivers/ann/usage").int_at("held_ml") == 100

    advance_to_day(91)
    _ = purge(1)
    expect outcome(extend("pump-a", 1)) == "404 not_found"
  })
}

test "R19: an extended hold counts once, in its own day, week and month, until its new expiry" {
  with_server(() => {
    midnight = 151 * 86_400  // It begins Monday 1 June.
    _ = (put_driver("ann", 100, 9), set_clock(midnight - 1), ask("pump-a", "a1", "ann", 60))
    _ = (set_clock(midnight + 800), extend("pump-a", 1))
    for (seconds, day, fills) in [(1_699, 150, 1), (1_699, 151, 0), (1_700, 150, 0)] {
      _ = set_clock(midnight + seconds)
      usage = client("ann").get("/drivers/ann/usage?day={day}")
      expect usage.int_at("fills") == fills and usage.int_at("held_ml") == 60 * fills
      budget = client("ann").get("/drivers/ann/budget?day={day}")
      for period in ["week", "month"] { expect budget.int_at("{period}.held_ml") == 60 * fills }
    }
  })
}

test "R19: a pump at its most of open holds can extend them, and they then still count" {
  with_server(() => {
    _ = put_driver("ann", 100, 100)
    for id in 1..=32 { _ = ask("pump-a", "a{id}", "ann", 1) }
    _ = set_clock(500)
    for id in 1..=32 { expect outcome(extend("pump-a", id)) == "200" }

    _ = set_clock(1_399)
    expect outcome(ask("pump-a", "more", "ann", 1)) == "409 too_many_open"
    _ = set_clock(1_400)
    expect outcome(ask("pump-a", "more", "ann", 1)) == "201"
  })
}

test "R14, R19: only a hold's own pump extends it" {
  with_server(() => {
    driver = each("ann", "pump-b")
    _ = put_driver(driver, 100, 9)
    first = ask("pump-a", "a1", driver, 60)
    _ = set_clock(500)
    for name in ["admin", "ann"] { expect outcome(extend(name, 1)) == "403 forbidden" }
    expect outcome(extend("pump-b", 1)) == "404 not_found"
    expect client("admin").get("/holds/1").body == first.body
  })
}
