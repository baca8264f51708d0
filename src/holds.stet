// A hold, how it's extended, and the two ways to end one.
import ./clock { Day, Time }
import ./refusal { Refusal }
import ./values { HoldId, Name, Volume }

const lifetime = 900        // seconds, from a hold's creation or its latest extension
const longest_life = 3_600  // seconds, from its creation

pub type ExtraSeconds = Int where 0 <= it <= longest_life - lifetime

// What a pump asks for.
pub data HoldRequest { pump: Text, ref: Name, driver: Name, ml: Volume }

pub data Hold {
  id: HoldId,
  pump: Text,
  ref: Name,
  driver: Name,
  asked_ml: Volume,
  granted_ml: Volume,
  created_at: Time,
  outcome: Outcome = :pending,
  extra_seconds: ExtraSeconds = 0,  // what its extensions have added to its life
} where granted_ml <= asked_ml

// Whether a pending hold is open or expired depends on the time, so expiry saves nothing.
pub type Outcome = pending | settled(Settlement) | cancelled
pub data Settlement { ml: Volume, at: Time, late: Bool }

pub type HoldState = open | expired | settled | cancelled

// A hold belongs for good to the day on which it was created (R4).
pub fn Hold.day(self) -> Day { clock.day_of(@created_at) }

pub fn Hold.expires_at(self) -> Int {
  claim result == expiry(self)

  @created_at + lifetime + @extra_seconds
}

// The same in the spec's own numbers, for the claims.
pub spec fn expiry(hold: Hold) -> Int { hold.created_at + 900 + hold.extra_seconds }

pub fn Hold.state_at(self, now: Time) -> HoldState {
  claim (result == :open) == (@outcome is :pending and now < expiry(self))
  claim (result == :expired) == (@outcome is :pending and now >= expiry(self))
  claim (result == :settled) == (@outcome is :settled(_))

  match @outcome {
    :pending => if now < @expires_at() { :open } else { :expired }
    :settled(_) => :settled
    :cancelled => :cancelled
  }
}

pub fn Hold.settlement(self) -> Settlement? {
  if @outcome is :settled(settlement) { settlement } else { none }
}

pub type Verdict = accepted | refused(Refusal)

// Records that `ml` was dispensed (R9, R10).
pub fn settle(hold: Hold, ml: Volume, now: Time) -> (Verdict, Hold) {
  // P3: It accepts exactly when the hold is open, expired, or settled with that volume.
  claim (result.0 is :accepted)
    == (hold.state_at(now) is :open | :expired or is_settled_with(hold, ml))
  claim if result.0 is :accepted { is_settled_with(result.1, ml) }
  claim if hold.outcome is :settled(_) or result.0 is :refused(_) { result.1 == hold }

  // A first settlement is dated now, and is late exactly when the hold had expired.
  claim if hold.outcome is :pending {
    result.1.outcome == :settled(Settlement { ml, at: now, late: hold.state_at(now) == :expired })
  }

  claim result.1 == Hold { ..hold, outcome: result.1.outcome }

  match hold.outcome {
    :pending => {
      settlement = Settlement { ml, at: now, late: now >= hold.expires_at() }
      (:accepted, Hold { ..hold, outcome: :settled(settlement) })
    }
    :settled(first) if first.ml == ml => (:accepted, hold)
    :settled(_) => (:refused(:already_settled), hold)
    :cancelled => (:refused(:cancelled), hold)
  }
}

pub spec fn is_settled_with(hold: Hold, ml: Int) -> Bool {
  hold.outcome is :settled(settlement) and settlement.ml == ml
}

// Records that nothing was dispensed (R11).
pub fn cancel(hold: Hold) -> (Verdict, Hold) {
  claim (result.0 is :accepted) == (hold.outcome is not :settled(_))
  claim result.1 == if result.0 is :accepted { Hold { ..hold, outcome: :cancelled } } else { hold }

  if hold.outcome is :settled(_) { return (:refused(:already_settled), hold) }
  (:accepted, Hold { ..hold, outcome: :cancelled })
}

// Gives a fill that isn't finished more time (R19). An expired hold gets none, since its fuel may
// have been granted again.
pub fn extend(hold: Hold, now: Time) -> (Verdict, Hold) {
  claim if hold.outcome is :pending and now < expiry(hold) {
    result.0 is :accepted and is_extension(hold, result.1, now)
  } else {
    result == (:refused(:not_extendable), hold)
  }

  if hold.state_at(now) != :open { return (:refused(:not_extendable), hold) }
  expires_at = min(now + lifetime, hold.created_at + longest_life)
  if expires_at <= hold.expires_at() { return (:accepted, hold) }
  (:accepted, Hold { ..hold, extra_seconds: expires_at - hold.created_at - lifetime })
}

// R19 in the spec's own numbers. The `max` would matter only if time went back, so
// `own_holds.extend` claims the expiry without it.
pub spec fn is_extension(was: Hold, hold: Hold, now: Int) -> Bool {
  hold == Hold { ..was, extra_seconds: hold.extra_seconds }
    and expiry(hold) == max(expiry(was), min(now + 900, was.created_at + 3_600))
}

// The harms to rule out: a pump that asks for more time never gets less, never gets back fuel that
// was freed, and can't tie a driver's fuel up for more than an hour. Its retry gains nothing.
pub proof fn extending_is_safe(hold: Hold, now: Time) {
  claim if extend(hold, now) returns (verdict, extended) {
    hold.expires_at() <= extended.expires_at() <= hold.created_at + 3_600
      and extended.state_at(now) == hold.state_at(now)
      and extend(extended, now) == (verdict, extended)
  }
}

// The harm to rule out: once a pump has been told that its fuel is recorded, its retry is never
// refused, and nothing that anyone sends later changes the record.
pub proof fn settled_fuel_stays(hold: Hold, ml: Volume, now: Time, other_ml: Volume, later: Time) {
  claim if settle(hold, ml, now) is (:accepted, settled) {
    settle(settled, ml, later).0 is :accepted
      and settle(settled, other_ml, later).1 == settled
      and cancel(settled).1 == settled
  }
}
