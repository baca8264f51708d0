// What each call does to the stored data. Nothing here knows about HTTP.
import ./allowance { Decision }
import ./budgets
import ./clock { Day, Time }
import ./fleet/capacity { Limits, lack_of_room, stored_holds }
import ./fleet/drivers { settings_of }
import ./fleet/terms {
  due_refusal, has_ended, has_no_budget, has_ref, is_due, kept_hold, left_in_month, left_in_week,
  own_hold, saves_only, within_budget,
}
import ./holds { Hold, HoldRequest, Settlement }
import ./periods { Period }
import ./refusal { Refusal }
import ./roles
import ./state { State }
import ./values { BudgetVolume, HoldId, Volume }

pub fn set_clock(edit state: State, now: Time) {
  claim succeeds
    == (old state.now <= now and (old state.now == 0 or now <= old state.now + 2_678_400))
  claim if succeeds { identical(state, State { ..old state, now }) }
  claim if fails {
    if now < old state.now { fails :clock_backward } else { fails :clock_jump }
  }

  if clock.step_refusal(state.now, now) is some(refusal) { fail refusal }
  state.now = now
}

pub type Placed = created(Hold) | repeated(Hold)

// Answers a pump's request for a hold (R6 to R8).
pub fn request_hold(edit state: State, asked: HoldRequest, limits: Limits = Limits {}) -> Placed {
  // R6: A repeat gets the stored hold or a conflict, whatever else is so.
  claim every id: Int {
    if has_ref(old state, id, asked) and (old state).holds.row(id) is some(first) {
      if first.driver == asked.driver and first.asked_ml == asked.ml {
        succeeds and result == :repeated(first)
      } else {
        fails :ref_conflict
      }
    }
  }

  // R7, R8: Any other request gets the first refusal that applies, or else a new hold.
  claim if (old state).is_valid()
      and (has_no_budget(old state, asked.driver) or (old state).has_true_totals(asked.driver))
      and not any id: Int { has_ref(old state, id, asked) } {
    match due_refusal(old state, asked, limits) {
      some(refusal) => fails refusal
      none => succeeds and result is :created(hold) and is_due(old state, asked, hold)
    }
  }

  // Neither a refusal nor a repeat changes anything.
  claim if fails or result is :repeated(_) { identical(state, old state) }

  // The hold in the answer is the one that's stored, and no other that counts is touched.
  claim if succeeds and result is :created(hold) and (old state).is_valid() {
    state.holds.row(hold.id) == some(hold)
      and identical(state, State { ..old state, holds: state.holds, last_id: hold.id })
      and every id: Int {
        id == hold.id or kept_hold(state, id) == kept_hold(old state, id)
      }
  }

  HoldRequest { pump, ref, driver, ml } = asked
  same_ref = state.holds.find(it => it.ref, (pump, ref))
  if same_ref is some((_, first)) and not state.is_purged(first.day()) {
    if first.driver != driver or first.asked_ml != ml { fail Refusal.ref_conflict }
    return :repeated(first)
  }

  settings = settings_of(state, driver)
  day_ml = granted(allowance.grant(settings, state.usage(driver, state.today()), ml))
  granted_ml = granted(grant_of_budget(state, driver, day_ml))
  if lack_of_room(state, asked, limits) is some(refusal) { fail refusal }
  state.last_id += 1
  hold = Hold {
    id: state.last_id,
    pump,
    ref,
    driver,
    asked_ml: ml,
    granted_ml,
    created_at: state.now,
  }

  state.holds.insert(hold.id, hold)
  if same_ref is some((purged_id, _)) { state.holds.remove(purged_id) }  // to keep refs unique
  :created(hold)
}

fn granted(decision: Decision) -> Volume {
  match decision {
    :granted(volume) => volume
    :refused(refusal) => fail refusal
  }
}

fn grant_of_budget(state: State, driver: Str, day_ml: Volume) -> Decision {
  claim if result is :granted(ml) { ml <= day_ml }
  claim if has_no_budget(state, driver) or state.has_true_totals(driver) {
    today = state.today()
    if left_in_week(state, driver, today) is some(ml) and ml <= 0 {
      result == :refused(:weekly_volume)
    } else if left_in_month(state, driver, today) is some(ml) and ml <= 0 {
      result == :refused(:monthly_volume)
    } else {
      result is :granted(ml) and ml == within_budget(state, driver, today, day_ml)
    }
  }

  budget = state.budget_of(driver)
  week_ml = left_ml(state, driver, periods.week_of(state.today()), budget.weekly_ml)
  month_ml = left_ml(state, driver, periods.month_of(state.today()), budget.monthly_ml)
  budgets.grant(day_ml, week_ml, month_ml)
}

// A period with no cap isn't added up, so a driver with no budget costs a pump no time.
fn left_ml(state: State, driver: Str, period: Period, cap_ml: BudgetVolume?) -> Size? {
  if cap_ml is none { none } else { state.balance(driver, period, cap_ml).available_ml() }
}

// Every call that names a hold finds it here. Someone else's hold is as good as absent (R14).
pub fn hold_for(state: State, caller: Str, id: HoldId) -> Hold {
  claim match own_hold(state, caller, id) {
    some(hold) => succeeds and result == hold
    none => fails :not_found
  }

  hold = state.holds.get(id) else fail Refusal.not_found
  if state.is_purged(hold.day()) or not roles.may_address(caller, hold) { fail Refusal.not_found }
  hold
}

pub fn settle(edit state: State, caller: Str, id: HoldId, ml: Volume) -> Hold {
  // R9, R10: Each case has one answer, whatever the driver's caps and the service's limits are.
  claim match own_hold(old state, caller, id) {
    none => fails :not_found
    some(hold) => match hold.outcome {
      :pending => succeeds
        and result == Hold {
          ..hold,
          outcome: :settled(Settlement {
            ml,
            at: state.now,
            late: state.now >= holds.expiry(hold),
          }),
        }
      :settled(first) if first.ml == ml => succeeds and result == hold
      :settled(_) => fails :already_settled
      :cancelled => fails :cancelled
    }
  }

  // The hold in the answer is the one that's stored, and a repeat doesn't write it again.
  claim if succeeds { saves_only(old state, state, id, result) }
  claim if fails or has_ended(old state, id) { identical(state, old state) }

  stored = hold_for(state, caller, id)
  (verdict, settled) = holds.settle(stored, ml, state.now)
  if verdict is :refused(refusal) { fail refusal }
  if stored.outcome is :pending { state.holds.put(id, settled) }
  settled
}

pub fn cancel(edit state: State, caller: Str, id: HoldId) -> Hold {
  // R11
  claim match own_hold(old state, caller, id) {
    none => fails :not_found
    some(hold) if hold.outcome is :settled(_) => fails :already_settled
    some(hold) => succeeds and result == Hold { ..hold, outcome: :cancelled }
  }

  claim if succeeds { saves_only(old state, state, id, result) }
  claim if fails or has_ended(old state, id) { identical(state, old state) }

  stored = hold_for(state, caller, id)
  (verdict, cancelled) = holds.cancel(stored)
  if verdict is :refused(refusal) { fail refusal }
  if stored.outcome is :pending { state.holds.put(id, cancelled) }
  cancelled
}

pub fn extend(edit state: State, caller: Str, id: HoldId) -> Hold {
  // R19: Each case has one answer, whatever the driver's caps and the service's limits are.
  claim match own_hold(old state, caller, id) {
    none => fails :not_found
    some(hold) if not allowance.is_open(hold, state.now) => fails :not_extendable
    some(hold) => succeeds and result == Hold { ..hold, extra_seconds: result.extra_seconds }
  }

  claim if succeeds and (old state).is_valid() {
    holds.expiry(result) == min(state.now + 900, result.created_at + 3_600)
  }

  // The hold in the answer is the one that's stored, and a retry doesn't write it again.
  claim if succeeds { saves_only(old state, state, id, result) }
  claim if fails or (old state).holds.row(id) == some(result) { identical(state, old state) }

  stored = hold_for(state, caller, id)
  (verdict, extended) = holds.extend(stored, state.now)
  if verdict is :refused(refusal) { fail refusal }
  if extended != stored { state.holds.put(id, extended) }
  extended
}

const days_kept = 90

// Purges the holds of the days before `before_day`, and returns how many there were (R13).
pub fn purge(edit state: State, before_day: Day) -> Int {
  claim if before_day > state.now / 86_400 - 90 { fails :too_recent } else { succeeds }
  claim identical(state, State { ..old state, first_kept_day: state.first_kept_day })
  claim if succeeds {
    every id: Int {
      kept_hold(state, id) == match kept_hold(old state, id) {
        some(hold) if hold.created_at / 86_400 >= before_day => some(hold)
        else => none
      }
    }
  }

  if before_day > state.today() - days_kept { fail Refusal.too_recent }
  stored_before = stored_holds(state)
  state.first_kept_day = max(state.first_kept_day, before_day)
  stored_before - stored_holds(state)
}
