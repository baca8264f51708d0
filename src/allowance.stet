// What a driver has used of a day's caps, and what may still be granted.
import ./clock { Day, Time }
import ./holds { Hold }
import ./refusal { Refusal }
import ./values { DailyFills, DailyVolume, Volume }

pub data Settings { daily_ml: DailyVolume, daily_fills: DailyFills, blocked: Bool }

// The fuel that one driver has taken in a day, a week or a month.
pub data Volumes { settled_ml: Size = 0, held_ml: Size = 0 }

pub fn Volumes.available_ml(self, cap_ml: Size) -> Size { max(cap_ml - @settled_ml - @held_ml, 0) }

pub fn Volumes.over_ml(self, cap_ml: Size) -> Int { max(@settled_ml + @held_ml - cap_ml, 0) }

// One driver's use of one day.
pub data Tally { settled_ml: Size = 0, held_ml: Size = 0, fills: Size = 0 }

pub fn Tally.volumes(self) -> Volumes { Volumes { settled_ml: @settled_ml, held_ml: @held_ml } }

// Adds up those of the holds that are this driver's on this day (R5).
pub fn tally(stored: [Hold], driver: Str, day: Day, now: Time) -> Tally {
  // P2: These are R5's sums and count.
  claim result.settled_ml == stored.sum(hold => adds_to_settled(hold, driver, day))
  claim result.held_ml == stored.sum(hold => adds_to_held(hold, driver, day, now))
  claim result.fills == stored.count(hold => is_fill(hold, driver, day, now))

  var used = Tally {}
  for hold in stored {
    if hold.driver != driver or hold.day() != day { continue }
    if hold.settlement() is some(settlement) {
      used.settled_ml += settlement.ml
      used.fills += 1
    } else if hold.state_at(now) == :open {
      used.held_ml += hold.granted_ml
      used.fills += 1
    }
  }

  used
}

// P2: No hold adds to both volumes. A tally is a sum, so it's enough to look at one hold.
pub proof fn counts_once(hold: Hold, driver: Str, day: Day, now: Time) {
  claim if tally([hold], driver, day, now) returns used {
    used.settled_ml == 0 or used.held_ml == 0
  }
}

// R3 to R5 in the spec's own numbers, for the claims. They call none of the code, so that a slip
// there makes the proof fail.
pub spec fn belongs_to(hold: Hold, driver: Str, day: Int) -> Bool {
  hold.driver == driver and hold.created_at / 86_400 == day
}

pub spec fn is_open(hold: Hold, now: Int) -> Bool {
  hold.outcome is :pending and now < holds.expiry(hold)
}

pub spec fn adds_to_settled(hold: Hold, driver: Str, day: Int) -> Int {
  if belongs_to(hold, driver, day) and hold.outcome is :settled(settlement) {
    settlement.ml
  } else {
    0
  }
}

pub spec fn adds_to_held(hold: Hold, driver: Str, day: Int, now: Int) -> Int {
  if belongs_to(hold, driver, day) and is_open(hold, now) { hold.granted_ml } else { 0 }
}

pub spec fn is_fill(hold: Hold, driver: Str, day: Int, now: Int) -> Bool {
  belongs_to(hold, driver, day) and (is_open(hold, now) or hold.outcome is :settled(_))
}

// R5: A usage adds up to the cap, and never shows fuel both available and over.
pub proof fn usage_balances(used: Tally, daily_ml: DailyVolume) {
  spec available_ml = used.volumes().available_ml(daily_ml)
  spec over_ml = used.volumes().over_ml(daily_ml)
  claim used.settled_ml + used.held_ml + available_ml - over_ml == daily_ml
  claim min(available_ml, over_ml) == 0
}

pub type Decision = granted(Volume) | refused(Refusal)

// Decides how much of `asked_ml` a driver may take (R7, R8).
pub fn grant(settings: Settings, used: Tally, asked_ml: Volume) -> Decision {
  spec taken_ml = used.settled_ml + used.held_ml

  // P1: When it grants.
  claim (result is :granted(_))
    == (not settings.blocked and used.fills < settings.daily_fills and taken_ml < settings.daily_ml)

  // P1: The grant is within what was asked and within the cap, and no greater volume is.
  claim if result is :granted(ml) { ml <= asked_ml and taken_ml + ml <= settings.daily_ml }
  claim if result is :granted(ml) {
    every more: Int {
      if more > ml { more > asked_ml or taken_ml + more > settings.daily_ml }
    }
  }

  if settings.blocked { return :refused(:blocked) }
  if used.fills >= settings.daily_fills { return :refused(:daily_fills) }
  available_ml = used.volumes().available_ml(settings.daily_ml)
  if available_ml == 0 { return :refused(:daily_volume) }
  :granted(min(asked_ml, available_ml))
}

// The harm to rule out: whatever holds there are already, a recount that includes a newly granted
// one never finds the driver over either cap.
pub proof fn a_grant_never_passes_a_cap(stored: [Hold], settings: Settings, new: Hold) {
  require new.outcome is :pending

  spec (driver, day, now) = (new.driver, new.day(), new.created_at)
  spec after = stored + [new]
  claim if tally(stored, driver, day, now) returns used {
    if grant(settings, used, new.asked_ml) == :granted(new.granted_ml) {
      settled_ml = after.sum(hold => adds_to_settled(hold, driver, day))
      held_ml = after.sum(hold => adds_to_held(hold, driver, day, now))
      fills = after.count(hold => is_fill(hold, driver, day, now))
      settled_ml + held_ml <= settings.daily_ml and fills <= settings.daily_fills
    }
  }
}
