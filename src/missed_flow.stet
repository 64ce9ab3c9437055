// Finds the steps in which the pivot may have watered though the log counted nothing. Any amount
// may have fallen in such a step, and it's in no total.
import ./arm_limits { Limits }
import ./readings { Reading, direction_of, shortest_turn }

pub table Cause | reason: Str {
  meter_changed | "the meter was changed while the pivot ran"
  meter_stuck   | "the meter stood still while the pump ran"
  moved_in_gap  | "the arm moved during a gap with no flow logged"
  pump_started  | "the pump started between two readings"
}

// Returns none if the step missed no flow. If it has several causes, this is the first of them.
pub fn find(from: Reading, to: Reading, limits: Limits) -> Cause? {
  claim (result is not none) == is_flow_missed(from, to, limits)
  claim (result == :meter_changed) == is_missed_by_meters(from, to, limits)
  claim if not is_missed_by_meters(from, to, limits) {
    (result == :meter_stuck) == to.is_meter_stuck
  }

  spec has_no_meter_cause = not is_missed_by_meters(from, to, limits) and not to.is_meter_stuck
  claim (result == :moved_in_gap) == (has_no_meter_cause and is_missed_by_rates(from, to, limits))
  claim (result == :pump_started) == (has_no_meter_cause and is_missed_at_start(from, to, limits))

  if to.is_new_meter and may_have_watered(from, to, limits) { return :meter_changed }
  if to.is_meter_stuck { return :meter_stuck }

  // A rate of 0 holds until the next reading, so only a meter would count any water before then.
  if from.has_meter or from.is_pumping != false { return none }
  is_gap = limits.is_gap(from, to)
  if is_gap and has_moved(from, to) { return :moved_in_gap }
  if not is_gap and has_started(from, to) { return :pump_started }
  none
}

// Judges a step that no meter counted. What a reading says of the pump and the arm holds until the
// next, unless the angles show otherwise.
fn may_have_watered(from: Reading, to: Reading, limits: Limits) -> Bool {
  if to.at <= from.at { return false }
  if from.is_pumping else (from.direction != :stopped) { return true }

  is_dry = from.is_pumping == false and to.is_pumping == false and not limits.is_gap(from, to)
  has_moved(from, to) and not is_dry
}

// Whether the angles are too far apart for a sensor's wobble. A blank one shows no move.
fn has_moved(from: Reading, to: Reading) -> Bool {
  start = from.angle else return false
  end = to.angle else return false
  direction_of(shortest_turn(start, end)) != :stopped
}

// Whether a parked pivot is next seen watering at another angle, however near.
fn has_started(from: Reading, to: Reading) -> Bool {
  start = from.angle else return false
  end = to.angle else return false
  to.at > from.at and from.direction == :stopped and to.is_pumping == true and end != start
}

// This and what follows are the rules in plain terms, for the claims, and never run.
pub spec fn is_flow_missed(from: Reading, to: Reading, limits: Limits) -> Bool {
  is_missed_by_rates(from, to, limits)
    or is_missed_at_start(from, to, limits)
    or is_missed_by_meters(from, to, limits)
    or to.is_meter_stuck
}

// Whether a log of rates shows the arm moving in a gap for which it counts no water.
spec fn is_missed_by_rates(from: Reading, to: Reading, limits: Limits) -> Bool {
  not from.has_meter
    and from.is_pumping == false
    and to.at - from.at > limits.gap_seconds
    and are_apart(from, to)
}

// Whether a log of rates shows that a parked pivot set off and began to water in an ordinary step.
pub spec fn is_missed_at_start(from: Reading, to: Reading, limits: Limits) -> Bool {
  not from.has_meter
    and 0 < to.at - from.at <= limits.gap_seconds
    and (from.direction == :stopped and from.is_pumping == false and to.is_pumping == true)
    and (from.angle is some(start) and to.angle is some(end) and start != end)
}

// Whether the pivot may have been watering between one meter's last reading and the next's first.
pub spec fn is_missed_by_meters(from: Reading, to: Reading, limits: Limits) -> Bool {
  is_dry_move =
    from.is_pumping == false and to.is_pumping == false and to.at - from.at <= limits.gap_seconds
  to.is_new_meter
    and to.at > from.at
    and (from.is_pumping == true
      or (from.is_pumping is none and from.direction != :stopped)
      or (are_apart(from, to) and not is_dry_move))
}

spec fn are_apart(from: Reading, to: Reading) -> Bool {
  start = from.angle else return false
  end = to.angle else return false
  200 < max(end - start, start - end) < 35_800
}
