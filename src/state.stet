// The stored data. It's kept in memory, and each change is synced to disk before it's answered.
import server/saved_state { Tx }
import server/store
import ./allowance { Settings }
import ./clock { Time }

pub type State {
  pub now: Time = 0,
  pub drivers: store.Table<Text, Settings> = store.Table(),  // by name
}

pub State is store.Tables

pub const database = saved_state.Database<State>.new()

pub State is saved_state.Stored {
  // This runs after every change. If a rule is broken, nothing is saved.
  fn rules(before: State, after: State, edit tx: Tx) {
    State { now, drivers } = after

    kept_time = tx.keeps_rule("time never goes back", before.now <= now)
    proved require kept_time

    none_removed = drivers.all_changes(before.drivers, (_, _, settings) => settings is not none)
    kept_drivers = tx.keeps_rule("a driver is never deleted", none_removed)
    proved require kept_drivers
  }
}
