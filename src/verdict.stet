// Says whether a place got too little water in a week, or too much.
import ./arm { Inches }

// How far water may be from the need, as a percentage of it, and still be enough.
pub type Tolerance = Int where 0 <= it <= 100

pub table Verdict | mark: Str {
  short           | "short"
  maybe_short     | "short?"
  enough          | ""
  soaked          | "soaked"
}

// `water` is what's known to have landed. `at_most` is what it would be if all the unplaced water
// that could be this week's had landed on this wedge too, and is none if that water wasn't
// measured.
pub fn judge(water: Inches, at_most: Inches?, need: Inches, tolerance: Tolerance) -> Verdict {
  require 0 <= water <= (at_most else water) and need >= 0
  claim (result == :short)
    == (at_most is some(most) and most.units * 100 < need.units * (100 - tolerance))
  claim (result == :soaked) == (water.units * 100 > need.units * (100 + tolerance))

  // A place that got its need, or may have, is never called short, and a dry one never soaked.
  claim if (at_most else need) >= need { result != :short }
  claim if water >= need { result != :maybe_short }
  claim if water <= need { result != :soaked }

  least = need * (100 - tolerance)
  if at_most is some(most) and most * 100 < least { return :short }
  if water * 100 < least { return :maybe_short }
  if water * 100 > need * (100 + tolerance) { :soaked } else { :enough }
}

test "the tolerance's own edges are enough" {
  expect judge(0.89, 0.89, 1.00, 10) == :short
  expect judge(0.90, 0.90, 1.00, 10) == :enough
  expect judge(1.10, 1.10, 1.00, 10) == :enough
  expect judge(1.11, 1.11, 1.00, 10) == :soaked
  expect judge(0, 0, 0, 0) == :enough
}

test "unplaced water can clear a place of being short, but can't soak it" {
  expect judge(0.20, 0.89, 1.00, 10) == :short
  expect judge(0.20, 0.90, 1.00, 10) == :maybe_short
  expect judge(1.00, 9.00, 1.00, 10) == :enough
  expect judge(0.20, none, 1.00, 10) == :maybe_short
  expect judge(1.00, none, 1.00, 10) == :enough
  expect judge(1.11, none, 1.00, 10) == :soaked
}
