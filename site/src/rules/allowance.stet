// How far a sample's tubs may fail to add up to it, either way.
import ./amounts { Weight, whole_share }

pub const max_allowance = 50

// Tenths of a percent of the sample.
pub type Allowance = Int where 0 <= it <= max_allowance

// Tickets and settings that were saved before there was an allowance have this one too.
pub const first_allowance: Allowance = 10

pub fn allowed_weight(sample: Weight, allowance: Allowance) -> Weight {
  // This rounds down, so it never allows more than the percentage does.
  claim result * 1000 <= sample * allowance < (result + 1) * 1000

  sample * allowance / whole_share
}

expect allowed_weight(6000, 10) == 60 and allowed_weight(4799, 10) == 47
expect allowed_weight(99_999, 50) == 4999 and allowed_weight(99, 10) == 0
