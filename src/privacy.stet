// Proves that a caller learns nothing from a hold that isn't theirs. Each function looks, puts
// another hold or none in that one's place, and looks again. Nothing calls them.
import ./allowance { Tally }
import ./clock { Day }
import ./fleet/own_holds
import ./holds { Hold }
import ./refusal { Refusal }
import ./roles
import ./state { State }
import ./values { HoldId, Volume }

// A refusal could give a secret away too, so it's compared as well.
type Answer = given(Hold) | refused(Refusal)

pub type Call = show | settle(Volume) | cancel | extend

fn answer_to(take state: State, caller: Str, call: Call, id: HoldId) -> Answer {
  hold = {
    match call {
      :show => own_holds.hold_for(state, caller, id)
      // allow(lost-edit): only the answer matters here.
      :settle(ml) => own_holds.settle(edit state, caller, id, ml)
      :cancel => own_holds.cancel(edit state, caller, id)
      :extend => own_holds.extend(edit state, caller, id)
    }
  } catch refusal {
    return :refused(refusal)
  }

  :given(hold)
}

fn replace_hold(edit state: State, id: Int, other: Hold?) {
  if other is some(hold) { state.holds.put(id, hold) } else { state.holds.remove(id) }
}

spec fn is_hidden(hold: Hold?, caller: Str) -> Bool {
  not (hold is some(stored) and roles.is_theirs(caller, stored))
}

pub fn hidden_hold_changes_no_answer(
  edit state: State,
  caller: Str,
  call: Call,
  id: HoldId,
  hidden_id: Int,
  other: Hold?,
) -> Bool fails nothing {
  claim if is_hidden((old state).holds.row(hidden_id), caller) and is_hidden(other, caller) {
    result
  }

  before = answer_to(copy state, caller, call, id)
  replace_hold(edit state, hidden_id, other)
  after = answer_to(copy state, caller, call, id)
  after == before
}

pub fn anothers_hold_changes_no_usage(
  edit state: State,
  driver: Str,
  day: Day,
  hidden_id: Int,
  other: Hold?,
) -> Bool fails nothing {
  claim result

  for hold in [state.holds.get(hidden_id), other] {
    if hold is some(stored) and stored.driver == driver { return true }
  }

  before = state.usage(driver, day)
  replace_hold(edit state, hidden_id, other)
  state.usage(driver, day) == before
}
