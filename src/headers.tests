// Of a call's headers, the spec lets only its token decide the answer. The server library has
// checks of its own on those that a proxy or a browser adds.
import server/scenarios { TestClient, anonymous }
import ./clients { ask, client, outcome, put_driver, settle, with_server, with_settings }

with scenarios

// One call for each route. After the test's set-up, none of them changes anything.
const calls: List<(Text, Text, Text)> = [
  ("GET", "/clock", ""),
  ("PUT", "/clock", `{"now":0}`),
  ("PUT", "/drivers/ann", `{"daily_ml":100,"daily_fills":9,"blocked":false}`),
  ("GET", "/drivers/ann", ""),
  ("GET", "/drivers/ann/usage", ""),
  ("GET", "/drivers/ann/holds", ""),
  ("PUT", "/drivers/ann/budget", `{"weekly_ml":null,"monthly_ml":null}`),
  ("GET", "/drivers/ann/budget", ""),
  ("GET", "/budgets", ""),
  ("POST", "/holds", `{"ref":"settled","driver":"ann","ml":10}`),
  ("GET", "/holds/1", ""),
  ("POST", "/holds/1/settle", `{"ml":7}`),
  ("POST", "/holds/2/cancel", ""),
  ("POST", "/holds/3/extend", ""),
  ("POST", "/purge", `{"before_day":0}`),
]

const added_headers: List<(Text, Text)> = [
  ("host", "fuel.example:8443"),
  ("x-forwarded-for", "8.8.8.8"),
  ("origin", "https://office.example"),
  ("sec-fetch-site", "cross-site"),
  ("cookie", "proxy=1"),
]

fn answers_to(caller: TestClient) -> List<(Int, Text)> {
  calls.map(((method, path, body)) => {
    reply = caller.call(method, path, body, :text)
    (reply.status(), copy reply.body)
  })
}

// The one exception (NOTES.md): the library takes such a caller's POST of text for a forged form.
fn looks_forged(caller: TestClient) -> Bool {
  names = caller.headers.map(((name, _)) => copy name)
  names.has("cookie") and (names.has("origin") or names.has("sec-fetch-site"))
}

test "a proxy's and a browser's headers change no answer, unless the call looks forged" {
  set_time_limit(120s)
  with_server(() => {
    _ = put_driver("ann", 100, 9)
    for ref in ["settled", "cancelled", "open"] { _ = ask("pump-a", ref, "ann", 10) }
    _ = (settle("pump-a", 1, 7), clients.cancel("pump-a", 2))

    strangers: List<TestClient> = [
      anonymous(),
      anonymous().with_header("authorization", "Bearer short"),
    ]
    for plain in ["admin", "pump-a", "ann", "stranger"].map(name => client(name)) + strangers {
      wanted = answers_to(plain)
      for mix in 1..(1 << added_headers.size) {
        var caller = copy plain
        for at, (name, value) in added_headers {
          if ((mix >> at) & 1) == 1 { caller = caller.with_header(name, value) }
        }

        for at, answer in answers_to(caller) {
          if looks_forged(caller) and calls[at].0 == "POST" {
            expect answer.0 == 401 and answer.1 == `{"error":"unauthorized"}`
          } else {
            expect answer == wanted[at]
          }
        }
      }
    }
  })
}

test "a page that has another origin and a cookie has to label its POST as JSON" {
  with_server(() => {
    _ = put_driver("ann", 100, 9)
    _ = ask("pump-a", "r", "ann", 10)
    page = client("admin").with_header("origin", "https://office.example")
    with_cookie = page.with_header("cookie", "proxy=1")
    expect outcome(with_cookie.post("/holds/1/cancel", "", :text)) == "401 unauthorized"
    expect outcome(with_cookie.post("/holds/1/cancel", `{}`, :json)) == "200"
  })
}

fn clock_at_host(caller: Str, host: Str) -> Text {
  outcome(client(caller).with_header("host", host).get("/clock"))
}

test "without HOSTS, the name that a caller uses for the server makes no difference" {
  with_server(() => {
    expect clock_at_host("ann", "fuel.example") == "200"
    expect clock_at_host("stranger", "fuel.example") == "401 unauthorized"
  })
}

test "an unknown token is unauthorized when the server's name has a port" {
  with_server(() => {
    expect clock_at_host("stranger", "fuel.example:8443") == "401 unauthorized"
  })
}

test "with HOSTS, another dotted name is refused before the token is looked at" {
  with_settings(["HOSTS=fuel.example"], () => {
    for host in ["fuel.example", "localhost", "intranet", "10.1.2.3"] {
      expect clock_at_host("ann", host) == "200"
    }

    for caller in ["ann", "stranger"] {
      expect clock_at_host(caller, "other.example") == "421 other_host"
    }
  })
}
