// The spec's rules, tried through the routes.
import server/scenarios { anonymous, wait }
import ./clients { client, outcome, put_driver, set_clock, with_server }

with scenarios

test "R1: time moves only when the manager moves it, and only forward" {
  with_server(() => {
    wait(1m)
    for name in ["admin", "pump-a", "ann"] {
      expect client(name).get("/clock").body == `{"now":0,"day":0}`
    }

    expect outcome(anonymous().get("/clock")) == "401 unauthorized"
    expect outcome(client("pump-a").put("/clock", `{"now":1}`)) == "403 forbidden"
    expect outcome(set_clock(4_102_444_801)) == "400 malformed"

    expect set_clock(4_000_000_000).body == `{"now":4000000000,"day":46296}`
    expect outcome(set_clock(4_000_000_000)) == "200"
    expect outcome(set_clock(3_999_999_999)) == "409 clock_backward"
    expect outcome(set_clock(4_002_678_401)) == "409 clock_jump"
    expect client("ann").get("/clock").int_at("now") == 4_000_000_000
    expect outcome(set_clock(4_002_678_400)) == "200"
  })
}

test "R2: the manager creates a driver, and replaces its settings" {
  with_server(() => {
    expect put_driver("cy", 0, 0).body
      == `{"name":"cy","daily_ml":0,"daily_fills":0,"blocked":false}`
    expect put_driver("cy", 10_000_000, 100, blocked: true).body
      == `{"name":"cy","daily_ml":10000000,"daily_fills":100,"blocked":true}`
    expect outcome(put_driver("cy", 10_000_001, 100)) == "400 malformed"
    expect outcome(put_driver("cy", 1, 101)) == "400 malformed"
    expect outcome(client("ann").put("/drivers/ann", "\{}")) == "403 forbidden"
  })
}

test "R14: a driver is shown to the manager and to that driver" {
  with_server(() => {
    expect outcome(client(each("admin", "ann")).get("/drivers/ann")) == "404 not_found"
    saved = put_driver("ann", 5, 1)
    expect client("ann").get("/drivers/ann").body == saved.body
    expect client("admin").get("/drivers/ann").body == saved.body
    for other in ["ann", "nobody", "Bo", "a_b", "a%2Fb"] {
      expect outcome(client("bo").get("/drivers/{other}")) == "403 forbidden"
    }

    _ = put_driver("pump-a", 5, 1)
    expect outcome(client("pump-a").get("/drivers/pump-a")) == "403 forbidden"
  })
}
