// A driver's caps on a week's and a month's fuel, and what they leave.
import ./allowance { Decision, Volumes }
import ./periods { Period }
import ./values { BudgetVolume, Volume }

// None means no cap.
pub data Budget { weekly_ml: BudgetVolume? = none, monthly_ml: BudgetVolume? = none }

// A week's or a month's volumes, set against its cap (R15).
pub data Balance { period: Period, cap_ml: BudgetVolume?, used: Volumes }

pub fn Balance.available_ml(self) -> Size? { @used.available_ml(try @cap_ml) }

pub fn Balance.over_ml(self) -> Int {
  if @cap_ml is some(cap_ml) { @used.over_ml(cap_ml) } else { 0 }
}

// R17: A balance adds up to its cap, and never shows fuel both available and over.
pub proof fn balance_adds_up(balance: Balance) {
  spec (taken_ml, over_ml) = (balance.used.settled_ml + balance.used.held_ml, balance.over_ml())
  claim match (balance.cap_ml, balance.available_ml()) {
    (some(cap_ml), some(available_ml)) =>
      taken_ml + available_ml - over_ml == cap_ml and min(available_ml, over_ml) == 0
    (none, none) => over_ml == 0
    else => false
  }
}

// Returns the least of `ml` and what the week and the month have available, if they have caps.
pub fn least(ml: Int, week_ml: Int?, month_ml: Int?) -> Int {
  min(ml, min(week_ml else ml, month_ml else ml))
}

// Cuts what the day's caps grant to what the week and the month have available (R7, R8).
pub fn grant(day_ml: Volume, week_ml: Size?, month_ml: Size?) -> Decision {
  if week_ml == 0 { return :refused(:weekly_volume) }
  if month_ml == 0 { return :refused(:monthly_volume) }
  :granted(least(day_ml, week_ml, month_ml))
}
