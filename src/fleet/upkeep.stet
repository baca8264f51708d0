// The two calls that the manager has to keep making: moving the clock, and purging old holds.
import ../clock { Day, Time }
import ../refusal { Refusal }
import ../state { State }
import ./capacity { stored_holds }
import ./terms { kept_hold }

// Moves the time on (R1).
pub fn set_clock(edit state: State, now: Time) {
  claim succeeds
    == (old state.now <= now and (old state.now == 0 or now <= old state.now + 2_678_400))
  claim if succeeds { identical(state, State { ..old state, now }) }
  claim if fails {
    if now < old state.now { fails :clock_backward } else { fails :clock_jump }
  }

  if clock.step_refusal(state.now, now) is some(refusal) { fail refusal }
  state.now = now
}

const days_kept = 90

// Purges the holds of the days before `before_day`, and returns how many there were (R13).
pub fn purge(edit state: State, before_day: Day) -> Int {
  claim if before_day > state.now / 86_400 - 90 { fails :too_recent } else { succeeds }
  claim identical(state, State { ..old state, first_kept_day: state.first_kept_day })
  claim if succeeds {
    every id: Int {
      kept_hold(state, id) == match kept_hold(old state, id) {
        some(hold) if hold.created_at / 86_400 >= before_day => some(hold)
        else => none
      }
    }
  }

  if before_day > state.today() - days_kept { fail Refusal.too_recent }
  stored_before = stored_holds(state)
  state.first_kept_day = max(state.first_kept_day, before_day)
  stored_before - stored_holds(state)
}
