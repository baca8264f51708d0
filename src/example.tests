// The owner's example, call for call. It's one story on one server, so each chapter begins with the
// time and the holds that the one before it left.
import json
import server/scenarios { Reply, kill, start }
import ./clients {
  ask, cancel, client, extend, outcome, purge, put_budget, put_driver, set_clock, settle,
  with_server,
}

with scenarios

test "the owner's example" {
  with_server(() => {
    two_pumps_share_a_day()
    a_late_settlement_counts_once()
    a_budget_cuts_the_grants()
    an_extension_keeps_a_hold_open()
    an_expired_hold_can_only_be_settled()
    a_purge_frees_the_refs()
    a_hold_is_repeated_and_cancelled()
    a_blocked_driver_still_sees_her_holds()
    the_clock_never_goes_back()
  })
}

// Expects the status, and each of the fields that `wanted` lists.
fn expect_reply(reply: Reply, status: Int, wanted: Str) {
  expect reply.status() == status
  fields = json.parse(wanted)
  for field in fields.root().entries() { expect reply.json_at(field.name) == field.value.json() }
}

fn two_pumps_share_a_day() {
  expect_reply(
    put_driver("ann", 100_000, 3),
    200,
    `{"name":"ann","daily_ml":100000,"daily_fills":3,"blocked":false}`,
  )
  expect_reply(
    ask("pump-a", "a1", "ann", 60_000),
    201,
    `{"id":1,"pump":"pump-a","granted_ml":60000,"state":"open","day":0,"expires_at":900,"late":false}`,
  )
  expect_reply(
    ask("pump-b", "a1", "ann", 60_000),
    201,
    `{"id":2,"pump":"pump-b","asked_ml":60000,"granted_ml":40000,"state":"open"}`,
  )
  expect outcome(ask("pump-a", "a2", "ann", 1_000)) == "409 daily_volume"
}

fn a_late_settlement_counts_once() {
  expect_reply(set_clock(900), 200, `{"now":900,"day":0}`)
  expect_reply(
    ask("pump-a", "a2", "ann", 70_000),
    201,
    `{"id":3,"granted_ml":70000,"created_at":900,"expires_at":1800}`,
  )
  settled_late = `{"id":1,"state":"settled","settled_ml":55000,"settled_at":900,"late":true}`
  expect_reply(settle("pump-a", 1, 55_000), 200, settled_late)

  kill()
  start([])
  expect_reply(settle("pump-a", 1, 55_000), 200, settled_late)
  expect outcome(settle("pump-a", 1, 56_000)) == "409 already_settled"
  expect outcome(settle("pump-b", 3, 1_000)) == "404 not_found"
  expect_reply(
    client("ann").get("/drivers/ann/usage?day=0"),
    200,
    `{"driver":"ann","day":0,"settled_ml":55000,"held_ml":70000,"fills":2,"available_ml":0,"over_ml":25000}`,
  )
}

fn a_budget_cuts_the_grants() {
  expect_reply(
    put_budget("ann", 140_000, 170_000),
    200,
    `{"driver":"ann","weekly_ml":140000,"monthly_ml":170000}`,
  )
  expect_reply(set_clock(345_500), 200, `{"now":345500,"day":3}`)
  expect_reply(
    ask("pump-a", "a3", "ann", 100_000),
    201,
    `{"id":4,"asked_ml":100000,"granted_ml":85000,"day":3,"expires_at":346400}`,
  )
  expect outcome(ask("pump-b", "b2", "ann", 100_000)) == "409 weekly_volume"

  expect_reply(set_clock(345_600), 200, `{"now":345600,"day":4}`)
  expect_reply(
    ask("pump-b", "b2", "ann", 100_000),
    201,
    `{"id":5,"asked_ml":100000,"granted_ml":30000,"day":4}`,
  )
  month = `"month":{"first_day":0,"last_day":30,"cap_ml":170000,"settled_ml":55000,`
    + `"held_ml":115000,"available_ml":0,"over_ml":0}`
  expect_reply(
    client("ann").get("/drivers/ann/budget"),
    200,
    `{"driver":"ann","day":4,"available_ml":0,"week":{"first_day":4,"last_day":10,`
      + `"cap_ml":140000,"settled_ml":0,"held_ml":30000,"available_ml":110000,"over_ml":0},`
      + month
      + `}`,
  )
  expect_reply(
    client("admin").get("/budgets?day=1"),
    200,
    `{"budgets":[{"driver":"ann","day":1,"available_ml":0,"week":{"first_day":0,"last_day":3,`
      + `"cap_ml":140000,"settled_ml":55000,"held_ml":85000,"available_ml":0,"over_ml":0},`
      + month
      + `}],"next":null}`,
  )
}

fn an_extension_keeps_a_hold_open() {
  expect_reply(set_clock(346_399), 200, `{"now":346399,"day":4}`)
  expect_reply(
    extend("pump-a", 4),
    200,
    `{"id":4,"state":"open","granted_ml":85000,"day":3,"created_at":345500,`
      + `"expires_at":347299,"late":false}`,
  )
  expect outcome(extend("pump-a", 5)) == "404 not_found"

  kill()
  start([])
  expect_reply(set_clock(347_298), 200, `{"now":347298,"day":4}`)
  expect_reply(
    client("ann").get("/drivers/ann/budget"),
    200,
    `{"driver":"ann","day":4,"available_ml":30000,"week":{"first_day":4,"last_day":10,`
      + `"cap_ml":140000,"settled_ml":0,"held_ml":0,"available_ml":140000,"over_ml":0},`
      + `"month":{"first_day":0,"last_day":30,"cap_ml":170000,"settled_ml":55000,`
      + `"held_ml":85000,"available_ml":30000,"over_ml":0}}`,
  )
  expect_reply(
    settle("pump-a", 4, 80_000),
    200,
    `{"id":4,"state":"settled","day":3,"expires_at":347299,"settled_ml":80000,`
      + `"settled_at":347298,"late":false}`,
  )
  expect outcome(extend("pump-a", 4)) == "409 not_extendable"
}

fn an_expired_hold_can_only_be_settled() {
  expect outcome(extend("pump-b", 5)) == "409 not_extendable"
  expect_reply(
    settle("pump-b", 5, 30_000),
    200,
    `{"id":5,"state":"settled","day":4,"expires_at":346500,"settled_ml":30000,`
      + `"settled_at":347298,"late":true}`,
  )
}

fn a_purge_frees_the_refs() {
  expect_reply(set_clock(3_025_698), 200, `{"now":3025698,"day":35}`)
  expect_reply(set_clock(5_704_098), 200, `{"now":5704098,"day":66}`)
  expect_reply(set_clock(8_382_498), 200, `{"now":8382498,"day":97}`)
  expect_reply(purge(5), 200, `{"removed":5}`)
  expect_reply(
    ask("pump-b", "b2", "ann", 100_000),
    201,
    `{"id":6,"state":"open","granted_ml":100000,"day":97,"expires_at":8383398}`,
  )
  expect_reply(
    client("ann").get("/drivers/ann/usage?day=4"),
    200,
    `{"driver":"ann","day":4,"settled_ml":0,"held_ml":0,"fills":0,"available_ml":100000,"over_ml":0}`,
  )
}

fn a_hold_is_repeated_and_cancelled() {
  expect_reply(
    ask("pump-b", "b2", "ann", 100_000),
    200,
    `{"id":6,"state":"open","granted_ml":100000,"expires_at":8383398}`,
  )
  expect outcome(ask("pump-b", "b2", "ann", 90_000)) == "409 ref_conflict"
  expect_reply(
    cancel("admin", 6),
    200,
    `{"id":6,"state":"cancelled","granted_ml":100000,"late":false}`,
  )
  expect outcome(settle("pump-b", 6, 55_000)) == "409 cancelled"
}

fn a_blocked_driver_still_sees_her_holds() {
  expect_reply(
    put_driver("ann", 100_000, 3, blocked: true),
    200,
    `{"name":"ann","daily_ml":100000,"daily_fills":3,"blocked":true}`,
  )
  expect outcome(ask("pump-a", "a1", "ann", 60_000)) == "409 blocked"
  expect_reply(
    client("ann").get("/drivers/ann/holds"),
    200,
    `{"holds":[{"id":6,"pump":"pump-b","ref":"b2","driver":"ann","asked_ml":100000,`
      + `"granted_ml":100000,"day":97,"created_at":8382498,"expires_at":8383398,`
      + `"state":"cancelled","settled_ml":null,"settled_at":null,"late":false}],"next":null}`,
  )
}

fn the_clock_never_goes_back() { expect outcome(set_clock(8_382_497)) == "409 clock_backward" }
