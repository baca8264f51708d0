// The server library's own rules on wrong tokens, URLs and slow clients, which NOTES.md lists. Its
// rules on hosts and cookies are in headers.tests.
import server/scenarios { anonymous }
import ./clients { client, outcome, with_server }
import ./main

with scenarios

const settings: Str = `{"daily_ml":7,"daily_fills":1,"blocked":false}`

// Sends a wrong token that's short enough to guess, as a proxy passes it on from a public address.
fn guess(number: Int) -> Text {
  guesser = anonymous().with_header("x-forwarded-for", "8.8.8.8")
  outcome(guesser.with_header("authorization", "Bearer guess-{number}").get("/clock"))
}

test "an unknown token is unauthorized however many came before it" {
  with_server(() => {
    for number in 0..100 { expect guess(number) == "401 unauthorized" }
  })
}

test "guesses are still limited if TOKENS has one that's shorter than the spec allows" {
  scenarios.run(main.main, settings: ["TOKENS=admin:token-0123456789,ann:short"], () => {
    for number in 0..30 { expect guess(number) == "401 unauthorized" }
    expect guess(30) == "429 too_many"
  })
}

test "a path of over 4,096 bytes is refused in the usual form of body" {
  with_server(() => {
    expect outcome(client("ann").get("/".pad_end(4096, 'a'))) == "404 not_found"
    expect outcome(client("ann").get("/".pad_end(4097, 'a'))) == "414 long_address"
  })
}

test "a GET route answers HEAD, a URL is percent-decoded, and a body's type isn't checked" {
  with_server(() => {
    expect outcome(client("admin").put("/drivers/%61nn", settings, :text)) == "200"
    expect client("ann").get("/drivers/an%6E/usage?day=%30%31").int_at("day") == 1
    head = client("ann").call("HEAD", "/drivers/ann", "")
    expect head.status() == 200 and head.body == ""
    expect client("bo").call("HEAD", "/drivers/ann", "").status() == 403
  })
}

test "a slow client is refused in the usual form of body, and changes nothing" {
  with_server(() => {
    slow = client("admin").with_timeout(2h).with_slow_body(90m)
    expect outcome(slow.put("/drivers/ann", settings)) == "408 slow"
    expect outcome(client("admin").get("/drivers/ann")) == "404 not_found"
  })
}
