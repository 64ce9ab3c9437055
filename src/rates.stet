// Turns flow rates into gallons, for a log that has no meter.

// A rate is in thousandths of a gallon a minute.
pub const rate_scale = 1000
pub type Rate = Int where 0 <= it <= 1_000_000 * rate_scale

// The water of the steps so far. Only this running total is rounded, so that fractions of a gallon
// carry forward.
pub type Pumped { rate_seconds: Int }

pub fn Pumped.new() -> Pumped { Pumped { rate_seconds: 0 } }

pub fn Pumped.add(edit self, rate: Rate, seconds: Int) { @rate_seconds += rate * seconds }

pub fn Pumped.gallons(self) -> Int { @rate_seconds / (60 * rate_scale) }
