// The service's time. It reads no clock: the manager tells it what the time is (R1).
import ./refusal { Refusal }

pub type Time = Int where 0 <= it <= 4_102_444_800  // in seconds since 1970
pub type Day = Int where 0 <= it <= 47_482

const seconds_per_day = 86_400
const longest_step = 31 * seconds_per_day

pub fn day_of(time: Time) -> Day {
  claim result * 86_400 <= time < (result + 1) * 86_400

  time / seconds_per_day
}

// Returns why the time can't move from `now` to `wanted`, or none if it can.
pub fn step_refusal(now: Time, wanted: Time) -> Refusal? {
  claim (result is none) == (now <= wanted and (now == 0 or wanted <= now + 2_678_400))

  if wanted < now { return :clock_backward }
  if now != 0 and wanted - now > longest_step { return :clock_jump }
  none
}

expect step_refusal(0, 4_102_444_800) is none and step_refusal(5, 5) is none
expect step_refusal(5, 4) == :clock_backward
expect step_refusal(1, 2_678_401) is none and step_refusal(1, 2_678_402) == :clock_jump
