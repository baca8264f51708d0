// Answering a pump's request for a hold.
import ../allowance { Decision }
import ../budgets
import ../holds { Hold, HoldRequest }
import ../periods { Period }
import ../refusal { Refusal }
import ../state { State }
import ../values { BudgetVolume, Volume }
import ./capacity { Limits, lack_of_room }
import ./drivers { settings_of }
import ./terms {
  due_refusal, has_no_budget, has_ref, is_due, kept_hold, left_in_month, left_in_week,
  within_budget,
}

pub type Placed = created(Hold) | repeated(Hold)

// Answers a pump's request for a hold (R6 to R8).
pub fn request_hold(edit state: State, asked: HoldRequest, limits: Limits = Limits {}) -> Placed {
  // R6: A repeat gets the stored hold or a conflict, whatever else is so.
  claim every id: Int {
    if has_ref(old state, id, asked) and (old state).holds.row(id) is some(first) {
      if first.driver == asked.driver and first.asked_ml == asked.ml {
        succeeds and result == :repeated(first)
      } else {
        fails :ref_conflict
      }
    }
  }

  // R7, R8: Any other request gets the first refusal that applies, or else a new hold.
  claim if (old state).is_valid()
      and (has_no_budget(old state, asked.driver) or (old state).has_true_totals(asked.driver))
      and not any id: Int { has_ref(old state, id, asked) } {
    match due_refusal(old state, asked, limits) {
      some(refusal) => fails refusal
      none => succeeds and result is :created(hold) and is_due(old state, asked, hold)
    }
  }

  // Neither a refusal nor a repeat changes anything.
  claim if fails or result is :repeated(_) { identical(state, old state) }

  // The hold in the answer is the one that's stored, and no other that counts is touched.
  claim if succeeds and result is :created(hold) and (old state).is_valid() {
    state.holds.row(hold.id) == some(hold)
      and identical(state, State { ..old state, holds: state.holds, last_id: hold.id })
      and every id: Int {
        id == hold.id or kept_hold(state, id) == kept_hold(old state, id)
      }
  }

  HoldRequest { pump, ref, driver, ml } = asked
  same_ref = state.holds.find(it => it.ref, (pump, ref))
  if same_ref is some((_, first)) and not state.is_purged(first.day()) {
    if first.driver != driver or first.asked_ml != ml { fail Refusal.ref_conflict }
    return :repeated(first)
  }

  settings = settings_of(state, driver)
  day_ml = granted(allowance.grant(settings, state.usage(driver, state.today()), ml))
  granted_ml = granted(grant_of_budget(state, driver, day_ml))
  if lack_of_room(state, asked, limits) is some(refusal) { fail refusal }
  state.last_id += 1
  hold = Hold {
    id: state.last_id,
    pump,
    ref,
    driver,
    asked_ml: ml,
    granted_ml,
    created_at: state.now,
  }

  state.holds.insert(hold.id, hold)
  if same_ref is some((purged_id, _)) { state.holds.remove(purged_id) }  // to keep refs unique
  :created(hold)
}

fn granted(decision: Decision) -> Volume {
  match decision {
    :granted(volume) => volume
    :refused(refusal) => fail refusal
  }
}

fn grant_of_budget(state: State, driver: Str, day_ml: Volume) -> Decision {
  claim if result is :granted(ml) { ml <= day_ml }
  claim if has_no_budget(state, driver) or state.has_true_totals(driver) {
    today = state.today()
    if left_in_week(state, driver, today) is some(ml) and ml <= 0 {
      result == :refused(:weekly_volume)
    } else if left_in_month(state, driver, today) is some(ml) and ml <= 0 {
      result == :refused(:monthly_volume)
    } else {
      result is :granted(ml) and ml == within_budget(state, driver, today, day_ml)
    }
  }

  budget = state.budget_of(driver)
  week_ml = left_ml(state, driver, periods.week_of(state.today()), budget.weekly_ml)
  month_ml = left_ml(state, driver, periods.month_of(state.today()), budget.monthly_ml)
  budgets.grant(day_ml, week_ml, month_ml)
}

// A period with no cap isn't added up, so a driver with no budget costs a pump no time.
fn left_ml(state: State, driver: Str, period: Period, cap_ml: BudgetVolume?) -> Size? {
  if cap_ml is none { none } else { state.balance(driver, period, cap_ml).available_ml() }
}
