// What a pivot's logger records.
import time

// Angles are in hundredths of a degree, clockwise from north.
pub const degree = 100
pub const full_turn = 360 * degree
pub const half_turn = 180 * degree
pub type Angle = Int where 0 <= it < full_turn

// Seconds since 1970 on the field's own clock. The range holds the years 0 to 9999.
pub type Instant = Int where time.min_millis / 1000 <= it <= time.max_millis / 1000

// The range holds any meter that has twelve digits.
pub type Gallons = Int where 0 <= it <= 999_999_999_999

// Forward is clockwise.
pub type Direction = forward | backward | stopped

pub data Reading {
  at: Instant,
  angle: Angle?,  // This is none when the arm has lost its position.
  direction: Direction,
  meter: Gallons,  // The flow meter's running total.
}
