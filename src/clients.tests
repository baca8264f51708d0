// Helpers for the tests that run the real server on a simulated network and disk.
import json
import server/scenarios { Reply, TestClient, as_user }
import ./main

const caller_names: List<Text> = ["admin", "pump-a", "pump-b", "ann", "bo"]

fn token_of(name: Str) -> Text { "token-of-{name}-for-tests" }

pub fn with_server(scene: fn()) { with_settings([], scene) }

// Runs the scene on a server that has these variables as well as TOKENS.
pub fn with_settings(more: List<Text>, scene: fn()) {
  tokens = caller_names.map(name => "{name}:{token_of(name)}").join(",")
  scenarios.run(main.main, settings: more + ["TOKENS={tokens}"], scene)
}

pub fn client(name: Str) -> TestClient {
  as_user(name).with_header("authorization", "Bearer {token_of(name)}")
}

// Returns a success's status, or a failure's status and word, as in "409 full".
pub fn outcome(reply: Reply) -> Text {
  if reply.status() < 400 { return "{reply.status()}" }
  word = reply.text_at("error")
  expect reply.body == json.object().put("error", word).finish()
  "{reply.status()} {word}"
}

pub fn put_driver(name: Str, daily_ml: Int, daily_fills: Int, blocked: Bool = false) -> Reply {
  body = json.object().put("daily_ml", daily_ml).put("daily_fills", daily_fills)
  client("admin").put("/drivers/{name}", body.put("blocked", blocked).finish())
}

data Caps { weekly_ml: Int?, monthly_ml: Int? }
Caps is json.Json { writes_null = true }

pub fn put_budget(name: Str, weekly_ml: Int?, monthly_ml: Int?) -> Reply {
  client("admin").put("/drivers/{name}/budget", json.encode(Caps { weekly_ml, monthly_ml }))
}

pub fn set_clock(now: Int) -> Reply {
  client("admin").put("/clock", json.object().put("now", now).finish())
}

pub fn ask(pump: Str, ref: Str, driver: Str, ml: Int) -> Reply {
  body = json.object().put("ref", ref).put("driver", driver).put("ml", ml)
  client(pump).post("/holds", body.finish())
}

pub fn settle(pump: Str, id: Int, ml: Int) -> Reply {
  client(pump).post("/holds/{id}/settle", json.object().put("ml", ml).finish())
}

pub fn cancel(caller: Str, id: Int) -> Reply { client(caller).post("/holds/{id}/cancel", "") }

pub fn extend(pump: Str, id: Int) -> Reply { client(pump).post("/holds/{id}/extend", "") }

pub fn purge(before_day: Int) -> Reply {
  client("admin").post("/purge", json.object().put("before_day", before_day).finish())
}

// Moves the time to the start of `day`, in steps that are short enough.
pub fn advance_to_day(day: Int) {
  for step in client("admin").get("/clock").int_at("day") + 1..day by 30 {
    expect set_clock(step * 86_400).status() == 200
  }

  expect set_clock(day * 86_400).status() == 200
}
