// A driver's caps on a week's and a month's fuel.
import ./values { BudgetVolume }

// None means no cap.
pub data Budget { weekly_ml: BudgetVolume? = none, monthly_ml: BudgetVolume? = none }
