// P4: Calls made at once act as if made one at a time. `simulate` with no faults runs each test
// many times, with the server's tasks in different orders.
import tasks
import server/scenarios
import ./clients {
  advance_to_day, ask, cancel, client, extend, outcome, purge, put_budget, put_driver, set_clock,
  settle, with_server,
}

with scenarios

const pumps: List<Text> = ["pump-a", "pump-b"]

fn used(field: Str) -> Int { client("ann").get("/drivers/ann/usage?day=0").int_at(field) }

test "racing pumps are never granted the same volume" {
  with_server(() => {
    _ = put_driver("ann", 100, 9)
    replies =
      simulate(only: [], () => tasks.map_index(4, i => ask(pumps[i % 2], "r{i}", "ann", 60)))
    granted = replies.filter(reply => reply.status() == 201)
    expect granted.map(reply => (reply.int_at("id"), reply.int_at("granted_ml"))).sorted()
      == [(1, 60), (2, 40)]
    expect replies.count(reply => outcome(reply) == "409 daily_volume") == 2
    expect used("held_ml") == 100
  })
}

test "racing pumps are never granted the same part of a budget" {
  with_server(() => {
    is_weekly = each(true, false)
    _ = put_driver("ann", 1_000, 9)
    _ = if is_weekly { put_budget("ann", 130, none) } else { put_budget("ann", none, 130) }
    _ = (ask("pump-a", "earlier", "ann", 30), settle("pump-a", 1, 30))
    advance_to_day(1)
    replies =
      simulate(only: [], () => tasks.map_index(4, i => ask(pumps[i % 2], "r{i}", "ann", 60)))
    granted = replies.filter(reply => reply.status() == 201)
    expect granted.map(reply => reply.int_at("granted_ml")).sorted() == [40, 60]
    refusal = if is_weekly { "409 weekly_volume" } else { "409 monthly_volume" }
    expect replies.count(reply => outcome(reply) == refusal) == 2
  })
}

test "racing pumps are never granted the same fill" {
  with_server(() => {
    _ = put_driver("ann", 100, 1)
    outcomes =
      simulate(only: [], () => tasks.map_index(2, i => outcome(ask(pumps[i], "r", "ann", 1))))
    expect outcomes.sorted() == ["201", "409 daily_fills"]
  })
}

test "a page of budgets shows one moment, though the clock moves as it's read" {
  with_server(() => {
    for name in ["ann", "bo"] {
      _ = (put_driver(name, 100, 9), ask("pump-a", name, name, 10))
    }

    (page, _) = simulate(only: [], () => {
      tasks.all(() => client("admin").get("/budgets"), () => set_clock(86_400))
    })

    seen = [0, 1].map(at => {
      (page.int_at("budgets.{at}.day"), page.int_at("budgets.{at}.week.held_ml"))
    })

    expect seen[0] == seen[1] and seen[0] is (0, 10) | (1, 0)
  })
}

test "racing repeats of a request make one hold" {
  with_server(() => {
    _ = put_driver("ann", 100, 9)
    replies = simulate(only: [], () => tasks.map_index(3, _ => ask("pump-a", "r", "ann", 10)))
    expect replies.map(reply => reply.status()).sorted() == [200, 200, 201]
    expect replies.all(reply => reply.int_at("id") == 1) and used("held_ml") == 10
  })
}

test "of racing settlements and a cancellation, one decides and counts once" {
  with_server(() => {
    _ = put_driver("ann", 100, 9)
    _ = ask("pump-a", "r", "ann", 10)
    volumes = [7, 7, 8]
    outcomes = simulate(only: [], () => tasks.map_index(4, i => {
      outcome(if i < 3 { settle("pump-a", 1, volumes[i]) } else { cancel("admin", 1) })
    }))

    (settled, cancelled) = ("409 already_settled", "409 cancelled")
    match used("settled_ml") {
      7 => expect outcomes == ["200", "200", settled, settled]
      8 => expect outcomes == [settled, settled, "200", settled]
      else => expect outcomes == [cancelled, cancelled, cancelled, "200"] and used("fills") == 0
    }
  })
}

test "a settlement that races with the clock is late exactly if it's dated after the expiry" {
  with_server(() => {
    _ = put_driver("ann", 100, 9)
    _ = ask("pump-a", "r", "ann", 10)
    (reply, _) =
      simulate(only: [], () => tasks.all(() => settle("pump-a", 1, 7), () => set_clock(900)))
    expect (reply.int_at("settled_at"), reply.json_at("late")) is (0, "false") | (900, "true")
    expect client("ann").get("/holds/1").body == reply.body
  })
}

test "an extension that races with the clock and another pump never has the fuel held twice" {
  with_server(() => {
    _ = (put_driver("ann", 100, 9), ask("pump-a", "r", "ann", 100), set_clock(899))
    outcomes = simulate(only: [], () => {
      tasks.all(
        () => {
          _ = client("pump-a").get("/holds/1")
          outcome(extend("pump-a", 1))
        },
        () => {
          _ = set_clock(900)
          outcome(ask("pump-b", "r", "ann", 100))
        },
      )
    })

    expect outcomes is ("200", "409 daily_volume") | ("409 not_extendable", "201")
    expect used("held_ml") == 100
  })
}

test "an extension that races with a settlement never undoes it" {
  with_server(() => {
    _ = (put_driver("ann", 100, 9), ask("pump-a", "r", "ann", 10), set_clock(500))
    (extended, settled) =
      simulate(only: [], () => tasks.all(() => extend("pump-a", 1), () => settle("pump-a", 1, 7)))
    expect (outcome(extended), settled.int_at("expires_at")) is ("200", 1_400)
      | ("409 not_extendable", 900)
    expect client("ann").get("/holds/1").body == settled.body and used("settled_ml") == 7
  })
}

test "a ref that's used again as its old hold is purged and swept keeps its new hold" {
  with_server(() => {
    _ = put_driver("ann", 100, 9)
    _ = ask("pump-a", "r", "ann", 10)
    advance_to_day(91)
    (purged, asked) =
      simulate(only: [], () => tasks.all(() => purge(1), () => ask("pump-a", "r", "ann", 10)))
    expect purged.int_at("removed") == 1
    expect (asked.status(), asked.int_at("id")) is (200, 1) | (201, 2)

    again = ask("pump-a", "r", "ann", 10)
    expect again.int_at("id") == 2 and (again.status() == 200) == (asked.status() == 201)
  })
}
