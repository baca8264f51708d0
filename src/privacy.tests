// Each scene is played with and without a secret, and outsiders have to get the same bytes in both.
// Ids run across the service (R8), so that a hold was made at all is no secret.
import server/scenarios { Reply, anonymous }
import server/two_worlds
import ./clients {
  ask, cancel, client, extend, put_budget, put_driver, set_clock, settle, with_server,
}

with scenarios

const paths: List<Text> = [
  "/holds/1", "/holds/2", "/drivers/ann", "/drivers/ann/usage", "/drivers/ann/holds",
  "/drivers/bo/usage", "/drivers/bo/holds", "/drivers/ann/budget", "/drivers/bo/budget", "/budgets",
]

// Both secrets are about hold 2. Hold 1 is the outsiders' own.
fn expect_hidden(first: fn() -> Reply, second: fn() -> Reply) {
  // R7 and R8 tell any pump that asks what a driver has left.
  two_worlds.run(with_server, except: ["POST /holds"], worlds => {
    for driver in ["ann", "bo", "pump-b"] { _ = put_driver(driver, 100, 9) }
    _ = ask("pump-b", "r1", "bo", 10)
    outsiders = [client("bo"), client("pump-b"), anonymous()]
    _ = worlds.secretly_either(owner: client("ann"), outsiders, first, second)
    for caller in ["bo", "pump-b"] {
      for id in [2, 1] {
        _ = (extend(caller, id), settle(caller, id, 7), cancel(caller, id))
      }
    }

    _ = ask("pump-b", "r2", "bo", 100)
    worlds.also_get(paths)
  })
}

test "other drivers and pumps can't tell how a hold ended" {
  expect_hidden(
    () => settle("pump-a", ask("pump-a", "r2", "ann", 10).int_at("id"), 7),
    () => cancel("pump-a", ask("pump-a", "r2", "ann", 10).int_at("id")),
  )
}

fn slow_fill(is_extended: Bool) -> Reply {
  asked = ask("pump-a", "r2", "ann", 10)
  _ = set_clock(500)
  reply = if is_extended { extend("pump-a", 2) } else { asked }
  _ = set_clock(900)
  reply
}

test "other drivers and pumps can't tell whether a hold was extended" {
  expect_hidden(() => slow_fill(true), () => slow_fill(false))
}

test "other drivers and pumps can't tell whose a hold is, its ref or its volume" {
  expect_hidden(() => ask("pump-a", "r2", "ann", 10), () => ask("pump-a", "r3", "pump-b", 20))
}

test "other drivers and pumps can't read a driver's budget" {
  expect_hidden(() => put_budget("ann", 50, none), () => put_budget("ann", none, 60))
}

test "a driver can't tell that another exists" {
  two_worlds.run(with_server, worlds => {
    _ = put_driver("bo", 100, 9)
    _ = worlds.secretly(
      owner: client("ann"),
      outsiders: [client("bo"), anonymous()],
      () => put_driver("ann", 100, 9),
    )
    worlds.also_get(paths)
  })
}
