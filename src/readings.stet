// What a pivot's logger records.
import time

// Angles are in hundredths of a degree, clockwise from north.
pub const degree = 100
pub const full_turn = 360 * degree
pub const half_turn = 180 * degree
pub type Angle = Int where 0 <= it < full_turn

// Seconds since 1970 on the field's own clock. The range holds the years 0 to 9999.
pub type Instant = Int where time.min_millis / 1000 <= it <= time.max_millis / 1000

// The range holds any meter that has twelve digits.
pub type Gallons = Int where 0 <= it <= 999_999_999_999

// Forward is clockwise.
pub type Direction = forward | backward | stopped

// Two readings of an arm that hasn't moved may differ by this much.
pub const sensor_slack = 2 * degree

// A signed turn, which is positive if it's clockwise.
pub type Travel = Int where -half_turn <= it <= half_turn

pub fn shortest_turn(start: Angle, end: Angle) -> Travel {
  clockwise = (end - start).floor_mod(full_turn)
  if clockwise <= half_turn { clockwise } else { clockwise - full_turn }
}

// Which way the arm surely moved, allowing for the sensor.
pub fn direction_of(travel: Travel) -> Direction {
  if travel > sensor_slack {
    :forward
  } else if travel < -sensor_slack {
    :backward
  } else {
    :stopped
  }
}

pub data Reading {
  at: Instant,
  angle: Angle?,  // This is none when the arm has lost its position.
  direction: Direction,
  total: Gallons,  // The gallons pumped so far, which go on from one meter to the next.
  has_meter: Bool = true,  // Without one, that total is worked out from the flow rates.
  is_new_meter: Bool = false,  // No meter counted the step that ends here.
  is_meter_stuck: Bool = false,  // The rates show that the meter missed the step that ends here.
  is_pumping: Bool? = none,  // Only a row with a flow rate says.
}

// One arm's readings, in which neither the clock nor the total runs backward.
pub type Logbook { pub readonly readings: List<Reading> }
  claim @readings.size > 0
  claim every i in 1..@readings.size { is_in_order(@readings[i - 1], @readings[i]) }
  claim every later in 0..@readings.size {
    every earlier in 0..later { @readings[earlier].at <= @readings[later].at }
  }

pub fn is_in_order(earlier: Reading, later: Reading) -> Bool {
  earlier.at <= later.at and earlier.total <= later.total
}

pub fn Logbook.new(first: Reading) -> Logbook { Logbook { readings: [first] } }

// Returns false, and adds nothing, if the reading is behind the last one.
pub fn Logbook.add(edit self, reading: Reading) -> Bool {
  if not is_in_order(@last(), reading) { return false }
  @readings.push(reading)
  true
}

pub fn Logbook.first(self) -> Reading { @readings[0] }
pub fn Logbook.last(self) -> Reading { @readings[@readings.size - 1] }
pub fn Logbook.metered(self) -> Int { @last().total - @first().total }
