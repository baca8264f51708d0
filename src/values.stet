// The values that callers send, with the ranges that the spec gives them.

// A driver's name, or a pump's ref for a hold.
pub type Name = Text where is_name(it)

const name_characters = ascii_set_where(c => c is 'a'..='z' | 'A'..='Z' | '0'..='9' | '-')

pub fn is_name(text: Str) -> Bool {
  1 <= text.size <= 64 and text.bytes.all(c => name_characters.has(c))
}

expect is_name("Ann-2") and is_name("a".repeat(64))
expect not is_name(each("", "a".repeat(65), "a b", "a_b", "a/b", "é"))

pub fn is_token(text: Str) -> Bool {
  text.size >= 16 and text.bytes.all(c => name_characters.has(c))
}

expect is_token("Token-0123456789")
expect not is_token(each("", "Token-012345678", `"a-name-in-the-JSON-form"}`))

pub type DailyVolume = Int where 0 <= it <= 10_000_000      // in millilitres
pub type BudgetVolume = Int where 0 <= it <= 1_000_000_000  // in millilitres
pub type DailyFills = Int where 0 <= it <= 100
pub type Volume = Int where 1 <= it <= 2_000_000  // of one hold, in millilitres
pub type HoldId = Int where 0 <= it < 1 << 53
