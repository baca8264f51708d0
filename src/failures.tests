// The spec's table of failures: what's refused, and which check comes first.
import server/scenarios { anonymous }
import ./clients { client, outcome, put_driver, with_server }

with scenarios

const settings: Str = `{"daily_ml":7,"daily_fills":1,"blocked":false}`

fn put_ann(body: Str) -> Text { outcome(client("admin").put("/drivers/ann", body)) }

test "the first check that fails decides" {
  with_server(() => {
    admin = client("admin")
    too_long = "x".repeat(4097)
    expect outcome(anonymous().post("/nowhere", too_long)) == "401 unauthorized"
    expect outcome(client("stranger").post("/drivers/a_b", too_long)) == "401 unauthorized"
    expect outcome(client("ann").post("/nowhere", too_long)) == "404 not_found"
    expect outcome(client("ann").post("/drivers/a_b", too_long)) == "405 method_not_allowed"
    expect outcome(client("ann").put("/drivers/a_b", too_long)) == "403 forbidden"
    expect outcome(admin.put("/drivers/a_b", too_long)) == "413 too_large"
    expect outcome(admin.put("/drivers/a_b", "[]")) == "400 malformed"
    expect outcome(admin.put("/drivers/a_b", `{"daily_ml":null}`)) == "400 missing_field"
    expect outcome(admin.put("/drivers/a%2Fb", `{"blocked":1}`)) == "400 missing_field"
    expect outcome(admin.get("/drivers/a_b")) == "400 malformed"
    expect outcome(admin.get("/drivers/ann")) == "404 not_found"
  })
}

test "a 401 says how to sign in, as RFC 9110 requires" {
  with_server(() => {
    expect anonymous().get("/clock").header("www-authenticate") == `Bearer realm="api"`
  })
}

test "a body is a JSON object of at most 4,096 bytes" {
  with_server(() => {
    for body in ["", "null", "7", `"x"`, "[7,1,false]", `{"daily_ml":7`, "{settings}x"] {
      expect put_ann(body) == "400 malformed"
    }

    expect put_ann(settings.pad_end(4096)) == "200"
    expect put_ann(settings.pad_end(4097)) == "413 too_large"
    expect outcome(client("ann").call("GET", "/drivers/ann", " ".repeat(4097))) == "413 too_large"
  })
}

test "an integer has no fraction, exponent or quotes, and isn't null" {
  with_server(() => {
    for written in ["7.0", "7e0", `"7"`, "null", "true", "[7]", "-1", "07", "9".repeat(30)] {
      expect put_ann(settings.replace("7", written)) == "400 malformed"
    }

    for written in ["0", `"false"`, "null"] {
      expect put_ann(settings.replace("false", written)) == "400 malformed"
    }
  })
}

test "unknown fields and query parameters are ignored, but a known field can't come twice" {
  with_server(() => {
    expect put_ann(settings.replace("}", `,"x":1.5,"x":[null]}`)) == "200"
    expect outcome(client("admin").put("/drivers/ann?x=%zz&x=1", settings)) == "200"
    expect put_ann(settings.replace("}", `,"blocked":true}`)) == "400 malformed"
  })
}

test "a name in the path is 1 to 64 letters, digits and hyphens" {
  with_server(() => {
    admin = client("admin")
    expect outcome(admin.put("/drivers/{"a".repeat(64)}", settings)) == "200"
    for name in ["a".repeat(65), "a_b", "a%20b", "a%2Fb", "%C3%A9", "%ff", "%zz", "a%00", ".."] {
      expect outcome(admin.put("/drivers/{name}", settings)) == "400 malformed"
      expect outcome(admin.get("/drivers/{name}")) == "400 malformed"
    }

    for path in ["/drivers", "/drivers/", "/drivers/ann/", "/drivers//ann", "/Drivers/ann"] {
      expect outcome(admin.get(path)) == "404 not_found"
    }
  })
}

test "an id is decimal digits, up to 2^53 - 1" {
  with_server(() => {
    pump = client("pump-a")
    for id in ["0", "007", "9007199254740991"] {
      expect outcome(pump.get("/holds/{id}")) == "404 not_found"
    }

    for id in ["9007199254740992", "9".repeat(30), "-0", "+1", "1.0", "1e1", "1_0", "x", "%ff"] {
      expect outcome(pump.get("/holds/{id}")) == "400 malformed"
      expect outcome(pump.post("/holds/{id}/cancel", "")) == "400 malformed"
      expect outcome(pump.post("/holds/{id}/extend", "")) == "400 malformed"
      expect outcome(pump.post("/holds/{id}/settle", `{"ml":1}`)) == "400 malformed"
      expect outcome(pump.post("/holds/{id}/settle", `{}`)) == "400 missing_field"
    }

    expect outcome(pump.post("/holds/1/settle", `{"ml":0}`)) == "400 malformed"
    expect outcome(pump.post("/holds/1/cancel", " ".repeat(4097))) == "413 too_large"
  })
}

test "an extension checks the caller, the body's size, the id, whose hold it is, and then its state" {
  with_server(() => {
    _ = put_driver("ann", 100, 9)
    _ = (clients.ask("pump-a", "r", "ann", 10), clients.cancel("pump-a", 1))
    (pump, too_long) = (client("pump-a"), "x".repeat(4097))
    expect outcome(anonymous().post("/holds/x/extend", too_long)) == "401 unauthorized"
    expect outcome(client("ann").get("/holds/x/extend")) == "405 method_not_allowed"
    for name in ["admin", "ann", "bo"] {
      expect outcome(client(name).post("/holds/x/extend", too_long)) == "403 forbidden"
    }

    expect outcome(pump.post("/holds/x/extend", too_long)) == "413 too_large"
    expect outcome(pump.post("/holds/x/extend", "")) == "400 malformed"
    expect outcome(clients.extend("pump-a", 2)) == "404 not_found"
    expect outcome(clients.extend("pump-b", 1)) == "404 not_found"
    expect outcome(pump.post("/holds/1/extend", "x".repeat(4096))) == "409 not_extendable"
  })
}

test "usage, lists and budgets check the caller, the query, and then that the driver exists" {
  with_server(() => {
    path = "/drivers/ann/{each("usage", "holds", "budget")}"
    ann = client("ann")
    for name in ["bo", "pump-a"] {
      expect outcome(client(name).get("{path}?day=x")) == "403 forbidden"
    }

    for day in ["", "47483", "-0", "%2B1", "+1", "1.0", "x", "%ff", "1&day=1"] {
      expect outcome(ann.get("{path}?day={day}")) == "400 malformed"
    }

    expect outcome(ann.get("{path}?day=47482")) == "404 not_found"
    _ = put_driver("ann", 1, 1)
    expect outcome(ann.get("{path}?day=47482&x=%zz&x=1&%ff")) == "200"
  })
}

test "`after` is read as an id, and only by the list" {
  with_server(() => {
    _ = put_driver("ann", 1, 1)
    ann = client("ann")
    expect outcome(ann.get("/drivers/ann/holds?after=9007199254740991")) == "200"
    for after in ["", "9007199254740992", "-1", "x"] {
      expect outcome(ann.get("/drivers/ann/holds?after={after}")) == "400 malformed"
      expect outcome(ann.get("/drivers/ann/usage?after={after}")) == "200"
    }
  })
}

const budget: Str = `{"weekly_ml": 7 ,"monthly_ml": null }`

test "setting a budget checks the caller, the body, the name, and then that the driver exists" {
  with_server(() => {
    (admin, path) = (client("admin"), "/drivers/ann/budget")
    too_long = budget.pad_end(4097)
    expect outcome(anonymous().put(path, too_long)) == "401 unauthorized"
    expect outcome(client("ann").post(path, too_long)) == "405 method_not_allowed"
    for name in ["ann", "bo", "pump-a"] {
      expect outcome(client(name).put(path, too_long)) == "403 forbidden"
    }

    expect outcome(admin.put(path, too_long)) == "413 too_large"
    for body in ["", "null", "[7,7]"] { expect outcome(admin.put(path, body)) == "400 malformed" }
    for body in [`{}`, `{"weekly_ml":null}`, `{"weekly_ml":"x"}`, `{"monthly_ml":-1}`] {
      expect outcome(admin.put("/drivers/a_b/budget", body)) == "400 missing_field"
    }

    expect outcome(admin.put("/drivers/a_b/budget", budget)) == "400 malformed"
    expect outcome(admin.put(path, budget.pad_end(4096))) == "404 not_found"
  })
}

test "a budget's cap is null, or an integer from 0 to 1,000,000,000" {
  with_server(() => {
    (admin, path) = (client("admin"), "/drivers/ann/budget")
    bad = ["7.0", "7e0", `"7"`, `"null"`, "true", "[7]", `{}`, "-1", "07", "+7", "1000000001"]
    for written in bad {
      expect outcome(admin.put(path, budget.replace("7", written))) == "400 malformed"
      expect outcome(admin.put(path, budget.replace("null", written))) == "400 malformed"
    }

    _ = put_driver("ann", 1, 1)
    expect outcome(admin.put(path, budget.replace("}", `,"weekly_ml":7}`))) == "400 malformed"
    expect outcome(admin.put(path, budget.replace("}", `,"x":1.5}`))) == "200"
  })
}

test "the fleet's budgets check the caller, and then `day` and `after`, which has a name's form" {
  with_server(() => {
    admin = client("admin")
    expect outcome(anonymous().get("/budgets?day=x")) == "401 unauthorized"
    expect outcome(client("ann").put("/budgets", budget)) == "405 method_not_allowed"
    for name in ["ann", "pump-a"] {
      expect outcome(client(name).get("/budgets?day=x&after=")) == "403 forbidden"
    }

    for day in ["", "47483", "-0", "x", "1&day=1"] {
      expect outcome(admin.get("/budgets?day={day}")) == "400 malformed"
    }

    for after in ["", "a".repeat(65), "a_b", "a+b", "%ff", "a&after=a"] {
      expect outcome(admin.get("/budgets?after={after}")) == "400 malformed"
    }

    expect outcome(admin.get("/budgets?day=47482&after=%61&x=%zz")) == "200"
  })
}
