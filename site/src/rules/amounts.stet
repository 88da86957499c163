// Weights and shares are whole numbers of their smallest step, so that no sum is ever rounded.

pub const max_weight = 99_999
pub const whole_share = 1000

// Hundredths of a kilogram, as the scale shows them.
pub type Weight = Int where 0 <= it <= max_weight

// Tenths of a percent.
pub type Share = Int where 0 <= it <= whole_share

// This rounds up. A limit is a whole number of tenths, so the share that's shown is then over a
// limit exactly when the true share is.
pub fn share_of(part: Weight, whole: Weight) -> Share {
  require 0 < whole and part <= whole
  claim (result - 1) * whole < part * whole_share <= result * whole

  (part * whole_share + whole - 1) / whole
}

pub fn kilos(weight: Weight) -> Text { "{weight / 100}.{(weight % 100).zero_pad(2)}" }

pub fn percent(share: Share) -> Text { "{share / 10}.{share % 10}" }

pub fn read_weight(typed: Str) -> Weight? { Weight.of(try read_decimal(typed, 2)) }

pub fn read_share(typed: Str) -> Share? { Share.of(try read_decimal(typed, 1)) }

// A number that's finer than `places` allows is none, since rounding it would hide a slip.
fn read_decimal(typed: Str, places: Size) -> Int? {
  (whole, after_point) = typed.cut('.')
  fraction = after_point else ""
  if whole.is_empty() and fraction.is_empty() { return none }
  kept = fraction.first_bytes(places)
  if fraction.bytes[kept.size..].any(digit => digit != '0') { return none }
  "{whole}{kept}{"0".repeat(places - kept.size)}".parse_digits(10)
}
