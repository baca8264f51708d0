// Holds for the tests that build their data without asking for it.
import ./clock { Time }
import ./holds { Hold, Outcome }
import ./values { HoldId, Name, Volume }

// It was granted all that it asked for, and its ref is made from its id.
pub fn hold_of(
  id: HoldId,
  outcome: Outcome = :pending,
  created_at: Time = 86_400,
  ml: Volume = 9,
  driver: Name = "ann",
  pump: Str = "pump-a",
) -> Hold {
  Hold { id, pump, ref: "r{id}", driver, asked_ml: ml, granted_ml: ml, created_at, outcome }
}
