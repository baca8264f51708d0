// The spec's rules, tried through the routes.
import server/scenarios
import ./clients { client, outcome, put_driver, with_server }

with scenarios

test "R2: the manager creates a driver, and replaces its settings" {
  with_server(() => {
    expect put_driver("cy", 0, 0).body
      == `{"name":"cy","daily_ml":0,"daily_fills":0,"blocked":false}`
    expect put_driver("cy", 10_000_000, 100, blocked: true).body
      == `{"name":"cy","daily_ml":10000000,"daily_fills":100,"blocked":true}`
    expect outcome(put_driver("cy", 10_000_001, 100)) == "400 malformed"
    expect outcome(put_driver("cy", 1, 101)) == "400 malformed"
    expect outcome(client("ann").put("/drivers/ann", "\{}")) == "403 forbidden"
  })
}

test "R14: a driver is shown to the manager and to that driver" {
  with_server(() => {
    expect outcome(client(each("admin", "ann")).get("/drivers/ann")) == "404 not_found"
    saved = put_driver("ann", 5, 1)
    expect client("ann").get("/drivers/ann").body == saved.body
    expect client("admin").get("/drivers/ann").body == saved.body
    for other in ["ann", "nobody", "Bo", "a_b", "a%2Fb"] {
      expect outcome(client("bo").get("/drivers/{other}")) == "403 forbidden"
    }

    _ = put_driver("pump-a", 5, 1)
    expect outcome(client("pump-a").get("/drivers/pump-a")) == "403 forbidden"
  })
}
