// Works out which way the arm went between two readings, or why nobody can tell.
import ./arm_limits { Limits }
import ./readings { Angle, Direction, Reading, Travel, direction_of, full_turn, shortest_turn }

pub table Doubt     | reason: Str {
  no_angle          | "a reading has no angle"
  missed_flow       | "the arm moved during a gap with no flow logged"
  meter_changed     | "the meter was changed while the pivot ran"
  meter_stuck       | "the meter stood still while the pump ran"
  pump_started      | "the pump started between two readings"
  too_fast          | "the angle jumped farther than the arm can move"
  either_way        | "the arm had time to go round either way"
  stop_to_stop      | "the arm had time to go from stop to stop"
  against_direction | "the angle moved against the logged direction"
  changed_in_gap    | "the arm started, stopped or reversed during a gap"
  pump_in_gap       | "the pump started or stopped during a gap"
  off_pace          | "the gap's water doesn't fit the arm's pace"
  no_pace           | "no readings near the gap show the arm's pace"
}

// Whether any amount of water may have fallen that the log didn't count.
pub fn Doubt.is_missed_flow(self) -> Bool {
  self is :missed_flow | :meter_changed | :meter_stuck | :pump_started
}

// A sweep with no travel waters the ground just clockwise of `start`, unless it `leans_back`. That
// only matters on the edge between two wedges.
pub data Sweep { start: Angle, travel: Travel, leans_back: Bool = false }

// Only a `swept` step is placed. In one that's `started`, the path is known, but the log missed the
// water that fell along it.
pub type Route = swept(Sweep) | started(Sweep) | unknown(Doubt)

pub fn Route.doubt(self) -> Doubt? {
  match self {
    :swept(_) => none
    :started(_) => :pump_started
    :unknown(doubt) => doubt
  }
}

// Whether an arm could turn this far, in either direction, between two readings.
pub spec fn is_in_reach(travel: Int, from: Reading, to: Reading, limits: Limits) -> Bool {
  (max(travel, -travel) - 200) * limits.fastest_turn <= (to.at - from.at) * 36_000
}

pub spec fn is_flow_missed(from: Reading, to: Reading, limits: Limits) -> Bool {
  is_missed_by_rates(from, to, limits)
    or is_missed_at_start(from, to, limits)
    or is_missed_by_meters(from, to, limits)
    or to.is_meter_stuck
}

// Whether a log of rates shows the arm moving in a gap for which it counts no water.
spec fn is_missed_by_rates(from: Reading, to: Reading, limits: Limits) -> Bool {
  not from.has_meter
    and from.is_pumping == false
    and to.at - from.at > limits.gap_seconds
    and are_apart(from, to)
}

// Whether a log of rates shows that a parked pivot set off and began to water in an ordinary step.
spec fn is_missed_at_start(from: Reading, to: Reading, limits: Limits) -> Bool {
  not from.has_meter
    and 0 < to.at - from.at <= limits.gap_seconds
    and (from.direction == :stopped and from.is_pumping == false and to.is_pumping == true)
    and (from.angle is some(start) and to.angle is some(end) and start != end)
}

// Whether the pivot may have been watering between one meter's last reading and the next's first.
spec fn is_missed_by_meters(from: Reading, to: Reading, limits: Limits) -> Bool {
  is_dry_move =
    from.is_pumping == false and to.is_pumping == false and to.at - from.at <= limits.gap_seconds
  to.is_new_meter
    and to.at > from.at
    and (from.is_pumping == true
      or (from.is_pumping is none and from.direction != :stopped)
      or (are_apart(from, to) and not is_dry_move))
}

spec fn are_apart(from: Reading, to: Reading) -> Bool {
  start = from.angle else return false
  end = to.angle else return false
  200 < max(end - start, start - end) < 35_800
}

// This sees only the two readings. A gap that it places still has to fit the pace, in pace.stet.
pub fn find(from: Reading, to: Reading, limits: Limits) -> Route {
  // A sweep leads from the first angle to the second, and the arm had time to make it.
  claim if result is :swept(sweep) | :started(sweep) {
    from.angle == sweep.start
      and to.angle is some(end)
      and end == (sweep.start + sweep.travel).floor_mod(36_000)
      and is_in_reach(sweep.travel, from, to, limits)
  }

  // Crossing north is a short step, whatever direction was logged.
  claim if result is :swept(sweep) | :started(sweep) and to.angle is some(end) {
    (if sweep.start - end > 18_000 { sweep.travel == end + 36_000 - sweep.start })
      and (if end - sweep.start > 18_000 { sweep.travel == end - 36_000 - sweep.start })
  }

  // No water is placed if another way round, with any number of laps, also fits the readings.
  claim if result is :swept(sweep) | :started(sweep) {
    every laps: Int {
      if laps != 0 {
        not is_in_reach(sweep.travel + laps * 36_000, from, to, limits)
      }
    }
  }

  // Nor is it if the arm changed what it was doing at some unknown time in a gap.
  claim if to.at - from.at > limits.gap_seconds and from.direction != to.direction {
    result is :unknown(_)
  }

  // Nor if it could have been to both of its stops.
  claim if limits.stops is some(stops) and is_in_reach(stops.apart, from, to, limits) {
    result is :unknown(_)
  }

  // Nor if the pump started or stopped in a gap, or an arm that's logged as stopped moved in one.
  claim if to.at - from.at > limits.gap_seconds and result is :swept(sweep) {
    (from.is_pumping == to.is_pumping or from.is_pumping is none or to.is_pumping is none)
      and (from.direction != :stopped or -200 <= sweep.travel <= 200)
  }

  // A dry move wets nothing, so no water is spread over a gap that began or ended with the pump
  // off.
  claim if to.at - from.at > limits.gap_seconds and to.total > from.total and result is :swept(_) {
    from.is_pumping != false and to.is_pumping != false
  }

  // Nor if the angle went against the direction in both readings.
  claim if result is :swept(sweep) and from.direction == to.direction {
    (from.direction != :forward or sweep.travel >= -200)
      and (from.direction != :backward or sweep.travel <= 200)
  }

  // Missed flow is the reason whenever it holds, whatever else is wrong with the step.
  claim (result == :unknown(:meter_changed)) == is_missed_by_meters(from, to, limits)
  claim if not is_missed_by_meters(from, to, limits) {
    (result == :unknown(:meter_stuck)) == to.is_meter_stuck
  }

  claim (result is :started(_) | :unknown(:pump_started))
    == (is_missed_at_start(from, to, limits)
      and not is_missed_by_meters(from, to, limits)
      and not to.is_meter_stuck)
  claim (result.doubt() is some(doubt) and doubt.is_missed_flow())
    == is_flow_missed(from, to, limits)

  // Ground that the arm crossed between two meters is never taken to be dry, unless both readings
  // say that the pump was off.
  claim if to.is_new_meter and to.at > from.at and result is :swept(sweep) {
    -200 <= sweep.travel <= 200 or (from.is_pumping == false and to.is_pumping == false)
  }

  // An arm that's at a stop waters its own side of it.
  claim if result is :swept(sweep) and sweep.travel == 0 and limits.stops is some(stops) {
    past_first = (sweep.start - stops.first).floor_mod(36_000)
    if past_first == 0 {
      not sweep.leans_back
    } else {
      past_first != stops.apart or sweep.leans_back
    }
  }

  if to.is_new_meter and may_have_watered(from, to, limits) { return :unknown(:meter_changed) }
  if to.is_meter_stuck { return :unknown(:meter_stuck) }

  found = follow(from, to, limits)
  if not has_started(from, to, limits) { return found }
  if found is :swept(sweep) { :started(sweep) } else { :unknown(:pump_started) }
}

// Follows the arm from one angle to the other.
fn follow(from: Reading, to: Reading, limits: Limits) -> Route {
  start = from.angle else return :unknown(:no_angle)
  end = to.angle else return :unknown(:no_angle)
  travel = shortest_turn(start, end)
  seen = direction_of(travel)
  is_gap = limits.is_gap(from, to)

  // A rate of 0 holds through the gap, so only a meter would have counted any water in it.
  if is_gap and seen != :stopped and not from.has_meter and from.is_pumping == false {
    return :unknown(:missed_flow)
  }

  seconds = to.at - from.at
  if not limits.can_cover(travel.abs(), seconds) { return :unknown(:too_fast) }
  if limits.can_cover(full_turn - travel.abs(), seconds) { return :unknown(:either_way) }

  // An arm that bounced off both stops is going the same way again, so its direction shows nothing.
  if limits.stops is some(stops) and limits.can_cover(stops.apart, seconds) {
    return :unknown(:stop_to_stop)
  }

  if is_opposite(seen, from.direction) and is_opposite(seen, to.direction) {
    return :unknown(:against_direction)
  }

  if is_gap and not is_steady(from, to, seen) { return :unknown(:changed_in_gap) }

  if is_gap and has_pump_switched(from, to) { return :unknown(:pump_in_gap) }

  :swept(Sweep { start, travel, leans_back: travel == 0 and was_behind(start, from, to, limits) })
}

// Judges a step that no meter counted. What a reading says of the pump and the arm holds until the
// next, unless the angles show otherwise.
fn may_have_watered(from: Reading, to: Reading, limits: Limits) -> Bool {
  if to.at <= from.at { return false }
  if from.is_pumping else (from.direction != :stopped) { return true }

  start = from.angle else return false
  end = to.angle else return false
  is_dry = from.is_pumping == false and to.is_pumping == false and not limits.is_gap(from, to)
  direction_of(shortest_turn(start, end)) != :stopped and not is_dry
}

// A rate of 0 holds until the next reading, so it counts none of what was pumped after the start.
fn has_started(from: Reading, to: Reading, limits: Limits) -> Bool {
  if from.has_meter or to.at <= from.at or limits.is_gap(from, to) { return false }
  start = from.angle else return false
  end = to.angle else return false
  was_parked = from.direction == :stopped and from.is_pumping == false
  was_parked and to.is_pumping == true and end != start
}

// Whether an arm that's at the same angle in both readings was on the counterclockwise side of it,
// because that's its last stop, or because it backed away and returned.
fn was_behind(angle: Angle, from: Reading, to: Reading, limits: Limits) -> Bool {
  if limits.stops is some(stops) {
    if angle == stops.first { return false }
    if angle == (stops.first + stops.apart) % full_turn { return true }
  }

  from.direction == :backward and to.direction == :forward
}

// An ordinary step is always placed, across north too, so `find` can't meet its claims by doubting
// everything.
pub proof fn ordinary_steps_are_placed(from: Reading, to: Reading, limits: Limits, travel: Travel) {
  require from.angle is some(start)
    and to.angle is some(end)
    and end == (start + travel).floor_mod(36_000)
  require from.direction == to.direction
  require (from.is_pumping != false and to.is_pumping != false)
    or (from.is_pumping == to.is_pumping and from.total == to.total)
  require not is_flow_missed(from, to, limits)
  require travel == 0 or from.direction == if travel > 0 { :forward } else { :backward }
  require is_in_reach(travel, from, to, limits)
  require not is_in_reach(36_000 - max(travel, -travel), from, to, limits)
  require not (limits.stops is some(stops) and is_in_reach(stops.apart, from, to, limits))
  claim find(from, to, limits) is :swept(sweep) and sweep.travel == travel
}

// Between ordinary readings the arm or the pump may start, stop or reverse, and the step is still
// placed, unless its angle went against both of the logged directions or no meter counted its
// water. If a log of rates missed the start, the path is still known.
pub proof fn changes_outside_gaps_are_placed(
  from: Reading,
  to: Reading,
  limits: Limits,
  travel: Travel,
) {
  require from.angle is some(start)
    and to.angle is some(end)
    and end == (start + travel).floor_mod(36_000)
  require to.at - from.at <= limits.gap_seconds
  require not is_missed_by_meters(from, to, limits) and not to.is_meter_stuck
  require travel <= 200 or from.direction != :backward or to.direction != :backward
  require travel >= -200 or from.direction != :forward or to.direction != :forward
  require is_in_reach(travel, from, to, limits)
  require not is_in_reach(36_000 - max(travel, -travel), from, to, limits)
  require not (limits.stops is some(stops) and is_in_reach(stops.apart, from, to, limits))
  claim find(from, to, limits) is :swept(sweep) | :started(sweep) and sweep.travel == travel
  claim find(from, to, limits) is :swept(_) or is_missed_at_start(from, to, limits)
}

table is_opposite(a: Direction, b: Direction) -> Bool {
  :forward  | :backward => true
  :backward | :forward  => true
  _         | _         => false
}

// Whether the readings fit an arm that did one thing the whole time. One that's logged as moving
// may be stuck in a rut, but one that's logged as stopped can't have moved.
fn is_steady(from: Reading, to: Reading, seen: Direction) -> Bool {
  from.direction == to.direction and (seen == :stopped or seen == from.direction)
}

// Whether the readings show the pump both off and on. A meter that rose shows that it ran.
fn has_pump_switched(from: Reading, to: Reading) -> Bool {
  was_off = from.is_pumping == false or to.is_pumping == false
  was_on = from.is_pumping == true or to.is_pumping == true or to.total > from.total
  was_off and was_on
}
