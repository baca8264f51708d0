// The rules about budgets (R15 to R18), tried through the routes.
import server/scenarios
import ./clients { client, outcome, put_budget, put_driver, with_server }

with scenarios

test "R16: the manager sets a driver's budget, and either cap may be null or the smaller" {
  with_server(() => {
    expect outcome(put_budget("ann", 1, 1)) == "404 not_found"
    settings = put_driver("ann", 100, 9)
    expect put_budget("ann", 1_000_000_000, 0).body
      == `{"driver":"ann","weekly_ml":1000000000,"monthly_ml":0}`
    expect put_budget("ann", none, 5).body == `{"driver":"ann","weekly_ml":null,"monthly_ml":5}`
    expect put_budget("ann", 5, none).body == `{"driver":"ann","weekly_ml":5,"monthly_ml":null}`
    expect client("ann").get("/drivers/ann").body == settings.body
  })
}
