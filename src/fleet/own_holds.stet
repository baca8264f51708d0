// The calls that name one of the caller's own holds: to show, settle, cancel or extend it.
import ../allowance
import ../holds { Hold, Settlement }
import ../refusal { Refusal }
import ../roles
import ../state { State }
import ../values { HoldId, Volume }
import ./terms { has_ended, own_hold, saves_only }

// Every call that names a hold finds it here. Someone else's hold is as good as absent (R14).
pub fn hold_for(state: State, caller: Str, id: HoldId) -> Hold {
  claim match own_hold(state, caller, id) {
    some(hold) => succeeds and result == hold
    none => fails :not_found
  }

  hold = state.holds.get(id) else fail Refusal.not_found
  if state.is_purged(hold.day()) or not roles.may_address(caller, hold) { fail Refusal.not_found }
  hold
}

pub fn settle(edit state: State, caller: Str, id: HoldId, ml: Volume) -> Hold {
  // R9, R10: Each case has one answer, whatever the driver's caps and the service's limits are.
  claim match own_hold(old state, caller, id) {
    none => fails :not_found
    some(hold) => match hold.outcome {
      :pending => succeeds
        and result == Hold {
          ..hold,
          outcome: :settled(Settlement {
            ml,
            at: state.now,
            late: state.now >= holds.expiry(hold),
          }),
        }
      :settled(first) if first.ml == ml => succeeds and result == hold
      :settled(_) => fails :already_settled
      :cancelled => fails :cancelled
    }
  }

  // The hold in the answer is the one that's stored, and a repeat doesn't write it again.
  claim if succeeds { saves_only(old state, state, id, result) }
  claim if fails or has_ended(old state, id) { identical(state, old state) }

  stored = hold_for(state, caller, id)
  (verdict, settled) = holds.settle(stored, ml, state.now)
  if verdict is :refused(refusal) { fail refusal }
  if stored.outcome is :pending { state.holds.put(id, settled) }
  settled
}

pub fn cancel(edit state: State, caller: Str, id: HoldId) -> Hold {
  // R11
  claim match own_hold(old state, caller, id) {
    none => fails :not_found
    some(hold) if hold.outcome is :settled(_) => fails :already_settled
    some(hold) => succeeds and result == Hold { ..hold, outcome: :cancelled }
  }

  claim if succeeds { saves_only(old state, state, id, result) }
  claim if fails or has_ended(old state, id) { identical(state, old state) }

  stored = hold_for(state, caller, id)
  (verdict, cancelled) = holds.cancel(stored)
  if verdict is :refused(refusal) { fail refusal }
  if stored.outcome is :pending { state.holds.put(id, cancelled) }
  cancelled
}

pub fn extend(edit state: State, caller: Str, id: HoldId) -> Hold {
  // R19: Each case has one answer, whatever the driver's caps and the service's limits are.
  claim match own_hold(old state, caller, id) {
    none => fails :not_found
    some(hold) if not allowance.is_open(hold, state.now) => fails :not_extendable
    some(hold) => succeeds and result == Hold { ..hold, extra_seconds: result.extra_seconds }
  }

  claim if succeeds and (old state).is_valid() {
    holds.expiry(result) == min(state.now + 900, result.created_at + 3_600)
  }

  // The hold in the answer is the one that's stored, and a retry doesn't write it again.
  claim if succeeds { saves_only(old state, state, id, result) }
  claim if fails or (old state).holds.row(id) == some(result) { identical(state, old state) }

  stored = hold_for(state, caller, id)
  (verdict, extended) = holds.extend(stored, state.now)
  if verdict is :refused(refusal) { fail refusal }
  if extended != stored { state.holds.put(id, extended) }
  extended
}
