// What an arm can do between two readings, and how long its logger may be silent.
import ./readings { Angle, Reading, full_turn, sensor_slack }

pub type TurnSeconds = Int where 1 <= it <= 10_000 * 3600

// A part circle's stops. The second is `apart` clockwise from the first.
pub data Stops { first: Angle, apart: Angle }

pub data Limits {
  fastest_turn: TurnSeconds,  // The time for a whole circle at full speed.
  gap_seconds: Int,           // A longer silence than this is a gap in the log.
  stops: Stops? = none,       // This is none for a full circle.
}

pub fn Limits.is_gap(self, from: Reading, to: Reading) -> Bool { to.at - from.at > @gap_seconds }

pub fn Limits.can_cover(self, distance: Int, seconds: Int) -> Bool {
  (distance - sensor_slack) * @fastest_turn <= seconds * full_turn
}
