// A service that caps the fuel that each driver of a fleet takes in a day, a week and a month
// (SPEC.md).
//
// Settings: PORT, DATA (the data folder), TOKENS (name:token pairs, split by commas), and
// STET_MEMORY (the memory limit, which decides how many holds and drivers fit).

import cores
import settings
import system
import server/auth
import server/config
import server/http
import server/saved_state
import ./fleet/drivers
import ./fleet/granting
import ./memory
import ./privacy
import ./routes
import ./state { database }
import ./sweeper
import ./values
import ./wire

// Tests pass smaller limits, but the server only ever passes the spec's.
claim before drivers.put_driver(_, _, _, limits) { limits.drivers == 10_000 }

claim before granting.request_hold(_, _, limits) {
  limits.holds == 1_000_000 and limits.holds_per_pump == 100_000 and limits.open_per_pump == 32
}

const host = "127.0.0.1"

// Whether every token in TOKENS has the spec's form. The library accepts others too.
fn has_long_tokens() -> Bool {
  pairs = settings.secret("TOKENS") else return false
  pairs.expose().split(',').all(pair => pair.cut(':').1 is some(token) and values.is_token(token))
}

pub fn main() {
  system.private_file_modes()  // so that this machine's other users can't read what it saves
  port = settings.port("PORT") else 8080
  tokens = config.tokens_from_env("TOKENS")
  http_config = http.Config {
    max_body: 4096,
    ignores_unknown_names: true,

    // Every route needs a bearer token, which a browser never adds for another site's page.
    any_host: http.any_host(),

    // The spec answers every wrong token with 401. That's safe only if the real ones are long.
    unlimited_guesses: if has_long_tokens() { http.allow_unlimited_guesses() } else { none },
  }

  // Check the settings first, since opening the data may upgrade it, and that can't be undone.
  http_config.validate(host)
  with saved_state.Store = database.open() {
    if database.state().charged_bytes() > memory.room() {
      Log.line(
        "WARNING: the data needs a larger STET_MEMORY. New holds will be refused, and other calls may fail"
      )
    }

    cores.each(config.core_count(port), _ => {
      http.serve(
        host,
        port,
        http_config,
        request => auth.by_token(request.bearer(), tokens),
        wire.render_error,
        router => {
          routes.add_routes(edit router)
          router.on_ready(_ => {})  // or else the library prints to standard output
          router.background(sweeper.run)
        },
        store: database.upkeep(),
        order: wire.SpecOrder {},
      )
    })
  }
}
