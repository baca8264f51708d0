// What a driver may take in a day.
import ./values { DailyFills, DailyVolume }

pub data Settings { daily_ml: DailyVolume, daily_fills: DailyFills, blocked: Bool }
