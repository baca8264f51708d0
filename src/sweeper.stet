// Frees the memory and disk that purged holds take. A purged hold is charged for memory until it's
// swept, so whether a new hold or driver gets 507 `memory` depends on how far this has got. No
// other answer does. After a restart it goes on from what's left.
import server/rules
import ./fleet/terms { kept_hold }
import ./state { State, database }

// A batch needs memory before it frees any, so it has to fit in what a full server has left. Much
// smaller ones free too little. test/full_memory.py tries this size.
const batch_size = 100

// Runs until the server shuts down.
pub fn run() {
  loop {
    work = database.watch(state => not purged_ids(state, 1).is_empty())
    if not work.key.wait_until(() => work.is_due()) { return }
    if purged_ids(database.state(), 1).is_empty() { continue }
    database.change(rules.no_caller(), (state, _) => sweep(edit state, batch_size))
  }
}

// Removes the rows of at most `most` purged holds.
pub fn sweep(edit state: State, most: Int) {
  claim every id: Int { kept_hold(state, id) == kept_hold(old state, id) }

  for id in purged_ids(state, most) { state.holds.remove(id) }
}

fn purged_ids(state: State, most: Int) -> List<Int> {
  state.holds.all_by(it => it.day).before(state.first_kept_day).limit(most).keys()
}
