// Weights and shares are whole numbers of their smallest step, so that no sum is ever rounded.

pub const max_weight = 99_999
pub const whole_share = 1000

// Hundredths of a kilogram, as the scale shows them.
pub type Weight = Int where 0 <= it <= max_weight

// Tenths of a percent.
pub type Share = Int where 0 <= it <= whole_share

// This rounds up. A limit is a whole number of tenths, so the share that's shown is then over a
// limit exactly when the true share is.
pub fn share_of(part: Weight, whole: Weight) -> Share {
  require 0 < whole and part <= whole
  claim (result - 1) * whole < part * whole_share <= result * whole

  (part * whole_share + whole - 1) / whole
}

// A total of several tubs may be more than any one Weight.
pub fn kilos(weight: Size) -> Text { "{weight / 100}.{(weight % 100).zero_pad(2)}" }

pub fn percent(share: Share) -> Text { "{share / 10}.{share % 10}" }

// The hundredths that a text means to a person. It has digits and at most one point, and only
// zeros after the second decimal.
pub spec fn weight_meant(typed: Str) -> Weight? {
  (whole, after_point) = typed.bytes.cut('.')
  fraction = after_point else []
  if whole.is_empty() and fraction.is_empty() { return none }
  if any byte in whole { not byte.is_digit() } { return none }
  if any at, byte in fraction { not byte.is_digit() or (at >= 2 and byte != '0') } { return none }
  weight = value_of_digits(whole, 10) * 100 + digit_at(fraction, 0) * 10 + digit_at(fraction, 1)
  if 0 <= weight <= 99_999 { weight } else { none }
}

spec fn digit_at(digits: [u8], at: Size) -> Int {
  if at < digits.size { Int(digits[at]) - Int('0') } else { 0 }
}

pub fn read_weight(typed: Str) -> Weight? {
  claim result == weight_meant(typed)

  Weight.of(try read_decimal(typed, 2))
}

pub fn read_share(typed: Str) -> Share? { Share.of(try read_decimal(typed, 1)) }

// A number that's finer than `places` allows is none, since rounding it would hide a slip.
fn read_decimal(typed: Str, places: Size) -> Int? {
  (whole, after_point) = typed.cut('.')
  fraction = after_point else ""
  if whole.is_empty() and fraction.is_empty() { return none }
  kept = fraction.first_bytes(places)
  if fraction.bytes[kept.size..].any(digit => digit != '0') { return none }
  "{whole}{kept}{"0".repeat(places - kept.size)}".parse_digits(10)
}
