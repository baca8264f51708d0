// The spec's rules, tried through the routes.
import server/scenarios { anonymous, becomes_true, kill, start, stored_rows, wait }
import ./clients {
  advance_to_day, ask, cancel, client, outcome, purge, put_driver, set_clock, settle, with_server,
}

with scenarios

test "fuel isn't recorded if the manager cancels its hold during the fill" {
  with_server(() => {
    _ = put_driver("ann", 100_000, 3)
    _ = ask("pump-a", "a1", "ann", 60_000)
    expect outcome(cancel("admin", 1)) == "200"
    expect outcome(settle("pump-a", 1, 55_000)) == "409 cancelled"
    expect client("ann").get("/drivers/ann/usage").int_at("settled_ml") == 0
  })
}

test "R1: time moves only when the manager moves it, and only forward" {
  with_server(() => {
    wait(1m)
    for name in ["admin", "pump-a", "ann"] {
      expect client(name).get("/clock").body == `{"now":0,"day":0}`
    }

    expect outcome(anonymous().get("/clock")) == "401 unauthorized"
    expect outcome(client("pump-a").put("/clock", `{"now":1}`)) == "403 forbidden"
    expect outcome(set_clock(4_102_444_801)) == "400 malformed"

    expect set_clock(4_000_000_000).body == `{"now":4000000000,"day":46296}`
    expect outcome(set_clock(4_000_000_000)) == "200"
    expect outcome(set_clock(3_999_999_999)) == "409 clock_backward"
    expect outcome(set_clock(4_002_678_401)) == "409 clock_jump"
    expect client("ann").get("/clock").int_at("now") == 4_000_000_000
    expect outcome(set_clock(4_002_678_400)) == "200"
  })
}

test "R2: the manager creates a driver, and replaces its settings" {
  with_server(() => {
    expect put_driver("cy", 0, 0).body
      == `{"name":"cy","daily_ml":0,"daily_fills":0,"blocked":false}`
    expect put_driver("cy", 10_000_000, 100, blocked: true).body
      == `{"name":"cy","daily_ml":10000000,"daily_fills":100,"blocked":true}`
    expect outcome(put_driver("cy", 10_000_001, 100)) == "400 malformed"
    expect outcome(put_driver("cy", 1, 101)) == "400 malformed"
    expect outcome(client("ann").put("/drivers/ann", "\{}")) == "403 forbidden"
  })
}

test "R14: a driver is shown to the manager and to that driver" {
  with_server(() => {
    expect outcome(client(each("admin", "ann")).get("/drivers/ann")) == "404 not_found"
    saved = put_driver("ann", 5, 1)
    expect client("ann").get("/drivers/ann").body == saved.body
    expect client("admin").get("/drivers/ann").body == saved.body
    for other in ["ann", "nobody", "Bo", "a_b", "a%2Fb"] {
      expect outcome(client("bo").get("/drivers/{other}")) == "403 forbidden"
    }

    _ = put_driver("pump-a", 5, 1)
    expect outcome(client("pump-a").get("/drivers/pump-a")) == "403 forbidden"
  })
}

test "R6: a repeat gets the hold as it now stands, even if a new request would be refused" {
  with_server(() => {
    _ = put_driver("ann", 100, 1)
    _ = set_clock(86_400)
    first = ask("pump-a", "a1", "ann", 150)
    expect first.status() == 201
    expect first.body
      == `{"id":1,"pump":"pump-a","ref":"a1","driver":"ann","asked_ml":150,`
        + `"granted_ml":100,"day":1,"created_at":86400,"expires_at":87300,"state":"open",`
        + `"settled_ml":null,"settled_at":null,"late":false}`

    _ = put_driver("ann", 0, 0, blocked: true)
    _ = set_clock(87_300)
    again = ask("pump-a", "a1", "ann", 150)
    expect again.status() == 200 and again.body == first.body.replace("open", "expired")
    expect outcome(ask("pump-a", "a1", "ann", 100)) == "409 ref_conflict"
    expect outcome(ask("pump-a", "a1", "nobody", 150)) == "409 ref_conflict"

    // Another pump's ref, or one in another case, is a new request.
    expect outcome(ask("pump-b", "a1", "ann", 150)) == "409 blocked"
    expect outcome(ask("pump-a", "A1", "ann", 150)) == "409 blocked"
  })
}

test "R7: a refused request gets the first reason, and uses up neither its ref nor an id" {
  with_server(() => {
    _ = put_driver("bo", 100, 100)
    for n in 1..=32 { expect ask("pump-a", "b{n}", "bo", 1).int_at("id") == n }

    expect outcome(ask("pump-a", "a1", "ann", 5)) == "404 not_found"
    _ = put_driver("ann", 0, 0, blocked: true)
    expect outcome(ask("pump-a", "a1", "ann", 5)) == "409 blocked"
    _ = put_driver("ann", 0, 0)
    expect outcome(ask("pump-a", "a1", "ann", 5)) == "409 daily_fills"
    _ = put_driver("ann", 0, 1)
    expect outcome(ask("pump-a", "a1", "ann", 5)) == "409 daily_volume"
    _ = put_driver("ann", 9, 1)
    expect outcome(ask("pump-a", "a1", "ann", 5)) == "409 too_many_open"
    _ = set_clock(900)
    expect ask("pump-a", "a1", "ann", 6).int_at("id") == 33
  })
}

test "only a pump asks for a hold, with a valid ref, driver and volume" {
  with_server(() => {
    _ = put_driver("ann", 10_000_000, 9)
    for name in ["admin", "ann"] { expect outcome(ask(name, "a1", "ann", 1)) == "403 forbidden" }
    for ml in [0, 2_000_001] {
      expect outcome(ask("pump-a", "a1", "ann", ml)) == "400 malformed"
    }

    for name in ["", "a b", "a".repeat(65)] {
      expect outcome(ask("pump-a", name, "ann", 1)) == "400 malformed"
      expect outcome(ask("pump-a", "a1", name, 1)) == "400 malformed"
    }

    expect outcome(client("pump-a").post("/holds", `{"ref":"","driver":1}`)) == "400 missing_field"
    expect ask("pump-a", "a".repeat(64), "ann", 2_000_000).int_at("granted_ml") == 2_000_000
  })
}

test "an idempotency-key header means nothing" {
  with_server(() => {
    _ = put_driver("ann", 100, 9)
    pump = client("pump-a").with_header("idempotency-key", "same")
    expect pump.post("/holds", `{"ref":"a1","driver":"ann","ml":1}`).status() == 201
    expect pump.post("/holds", `{"ref":"a1","driver":"ann","ml":1}`).status() == 200
    expect pump.post("/holds", `{"ref":"a2","driver":"ann","ml":1}`).status() == 201
  })
}

test "R9, R10: a settlement is recorded in full whatever the caps now say, and only once" {
  with_server(() => {
    _ = put_driver("ann", 100, 1)
    _ = ask("pump-a", "a1", "ann", 100)
    _ = put_driver("ann", 0, 0, blocked: true)
    _ = set_clock(899)
    first = settle("pump-a", 1, 2_000_000)
    expect first.contains(`"state":"settled","settled_ml":2000000,"settled_at":899,"late":false`)

    _ = set_clock(5_000)
    expect settle("pump-a", 1, 2_000_000).body == first.body
    expect outcome(settle("pump-a", 1, 100)) == "409 already_settled"
    expect outcome(cancel("admin", 1)) == "409 already_settled"
    expect client("ann").get("/holds/1").body == first.body
  })
}

test "R11: cancelling frees the allowance, and the hold can't then be settled" {
  with_server(() => {
    _ = put_driver("ann", 100, 1)
    _ = ask("pump-a", "a1", "ann", 100)
    _ = set_clock(each(0, 900))
    first = cancel(each("admin", "pump-a"), 1)
    expect first.text_at("state") == "cancelled"
    expect client("pump-a").post("/holds/1/cancel", "not JSON").body == first.body
    expect outcome(settle("pump-a", 1, 100)) == "409 cancelled"
    expect ask("pump-a", "a2", "ann", 100).int_at("granted_ml") == 100
  })
}

test "R14: a role that isn't listed is forbidden, and someone else's hold isn't found" {
  with_server(() => {
    for (driver, ref) in [("ann", "a1"), ("pump-b", "a2")] {
      _ = put_driver(driver, 100, 1)
      _ = ask("pump-a", ref, driver, 100)
    }

    for name in ["admin", "pump-a", "ann"] { expect outcome(client(name).get("/holds/1")) == "200" }
    expect outcome(client("bo").get("/holds/1")) == "404 not_found"
    for name in ["admin", "ann"] { expect outcome(settle(name, 1, 5)) == "403 forbidden" }
    expect outcome(cancel("ann", 1)) == "403 forbidden"

    // The second hold's driver has this pump's name, and there's no third hold.
    for id in 1..=3 {
      expect outcome(client("pump-b").get("/holds/{id}")) == "404 not_found"
      expect outcome(settle("pump-b", id, 5)) == "404 not_found"
      expect outcome(cancel("pump-b", id)) == "404 not_found"
    }
  })
}

test "R4, R5: a hold counts toward the day of its creation, against the present cap" {
  with_server(() => {
    ann = client("ann")
    _ = put_driver("ann", 100, 1)
    _ = set_clock(86_000)
    _ = ask("pump-a", "a1", "ann", 100)
    _ = set_clock(86_500)
    expect ann.get("/drivers/ann/usage?day=0").int_at("held_ml") == 100
    expect settle("pump-a", 1, 90).json_at("late") == "false"

    _ = put_driver("ann", 80, 1)
    expect ann.get("/drivers/ann/usage?day=0").body
      == `{"driver":"ann","day":0,"settled_ml":90,"held_ml":0,"fills":1,"available_ml":0,"over_ml":10}`
    expect ann.get("/drivers/ann/usage").body
      == `{"driver":"ann","day":1,"settled_ml":0,"held_ml":0,"fills":0,"available_ml":80,"over_ml":0}`
    expect ann.get("/drivers/ann/holds").body == `{"holds":[],"next":null}`
    expect ann.get("/drivers/ann/holds?day=0").json_at("holds.0") == ann.get("/holds/1").body
  })
}

test "R12: a list has at most 100 holds, and a next only if more match" {
  with_server(() => {
    for driver in ["ann", "bo"] { _ = put_driver(driver, 100, 1) }
    for id in 1..=101 {
      _ = ask("pump-a", "a{id}", "ann", 1)
      _ = cancel("pump-a", id)
    }

    expect ask("pump-a", "b1", "bo", 1).status() == 201

    ann = client("ann")
    first = ann.get("/drivers/ann/holds")
    expect first.int_at("holds.size") == 100 and first.int_at("next") == 100
    for at in 0..100 { expect first.int_at("holds.{at}.id") == at + 1 }

    rest = ann.get("/drivers/ann/holds?after=100")
    expect rest.int_at("holds.size") == 1 and rest.json_at("next") == "null"
    exactly_100 = ann.get("/drivers/ann/holds?after=1")
    expect exactly_100.int_at("holds.size") == 100 and exactly_100.json_at("next") == "null"
  })
}

test "R13: a purge removes old holds in every state, and frees their refs but not their ids" {
  with_server(() => {
    admin = client("admin")
    _ = put_driver("ann", 100, 9)
    for ref in ["a1", "a2", "a3"] { _ = ask("pump-a", ref, "ann", 10) }
    _ = settle("pump-a", 1, 10)
    _ = cancel("pump-a", 2)
    expect outcome(purge(0)) == "409 too_recent"
    advance_to_day(1)
    _ = ask("pump-a", "a4", "ann", 10)

    advance_to_day(91)
    expect outcome(client("pump-a").post("/purge", `{"before_day":1}`)) == "403 forbidden"
    expect outcome(purge(47_483)) == "400 malformed"
    expect outcome(purge(2)) == "409 too_recent"
    expect purge(1).body == `{"removed":3}`
    for day in [1, 0] { expect purge(day).body == `{"removed":0}` }

    for id in 1..=3 {
      expect outcome(admin.get("/holds/{id}")) == "404 not_found"
      expect outcome(settle("pump-a", id, 10)) == "404 not_found"
      expect outcome(cancel("admin", id)) == "404 not_found"
    }

    expect admin.get("/drivers/ann/usage?day=0").int_at("settled_ml") == 0
    expect admin.get("/drivers/ann/holds?day=0").int_at("holds.size") == 0
    expect ask("pump-a", "a1", "ann", 20).int_at("id") == 5
    expect settle("pump-a", 4, 10).json_at("late") == "true"
  })
}

test "each purge's rows are swept from the disk, and no others" {
  with_server(() => {
    _ = put_driver("ann", 100, 9)
    for day in 0..3 {
      advance_to_day(day)
      _ = ask("pump-a", "a{day}", "ann", 10)
    }

    advance_to_day(92)
    for (before_day, left) in [(1, 2), (2, 1)] {
      expect purge(before_day).int_at("removed") == 1
      expect becomes_true(1s, () => stored_rows("holds").size == left)
    }

    expect outcome(client("ann").get("/holds/3")) == "200"
  })
}

test "the sweep goes on until it has taken every batch" {
  set_time_limit(120s)
  with_server(() => {
    _ = put_driver("ann", 100, 9)
    for id in 1..=1_001 {
      _ = ask("pump-a", "a{id}", "ann", 10)
      _ = cancel("pump-a", id)
    }

    advance_to_day(91)
    expect purge(1).int_at("removed") == 1_001
    expect becomes_true(1s, () => stored_rows("holds").is_empty())
  })
}

test "Reach: it writes nothing to standard output" {
  with_server(() => {
    kill()
    since = scenarios.checkpoint()
    start([])
    expect outcome(set_clock(1)) == "200"
    scenarios.send_sigterm()
    expect since.output() == ""
  })
}
