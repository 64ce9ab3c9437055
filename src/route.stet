// Works out which way the arm went between two readings, or why nobody can tell.
import ./arm_limits { Limits }
import ./missed_flow { Cause, is_flow_missed, is_missed_at_start, is_missed_by_meters }
import ./readings { Angle, Direction, Reading, Travel, direction_of, full_turn, shortest_turn }

// Why nobody can tell where a step's water fell.
pub table Doubt     | reason: Str {
  no_angle          | "a reading has no angle"
  too_fast          | "the angle jumped farther than the arm can move"
  either_way        | "the arm had time to go round either way"
  stop_to_stop      | "the arm had time to go from stop to stop"
  against_direction | "the angle moved against the logged direction"
  changed_in_gap    | "the arm started, stopped or reversed during a gap"
  pump_in_gap       | "the pump started or stopped during a gap"
  off_pace          | "the gap's water doesn't fit the arm's pace"
  no_pace           | "no readings near the gap show the arm's pace"
}

// A sweep with no travel waters the ground just clockwise of `start`, unless it `leans_back`. That
// only matters on the edge between two wedges.
pub data Sweep { start: Angle, travel: Travel, leans_back: Bool = false }

// Only a `swept` step is placed. In an `unknown` one, the log counted the water but not where it
// fell. In a `missed` one it counted none, and what fell may be anywhere, unless there's a `path`.
pub type Route = swept(Sweep) | unknown(Doubt) | missed(cause: Cause, path: Sweep?)

// The way that the arm went, if that's known.
spec fn path_of(found: Route) -> Sweep? {
  match found {
    :swept(sweep) => sweep
    :unknown(_) => none
    :missed(_, path) => path
  }
}

// Whether an arm could turn this far, in either direction, between two readings.
pub spec fn is_in_reach(travel: Int, from: Reading, to: Reading, limits: Limits) -> Bool {
  (max(travel, -travel) - 200) * limits.fastest_turn <= (to.at - from.at) * 36_000
}

// This sees only the two readings. A gap that it places still has to fit the pace, in pace.stet.
pub fn find(from: Reading, to: Reading, limits: Limits) -> Route {
  // A sweep leads from the first angle to the second, and the arm had time to make it.
  claim if path_of(result) is some(sweep) {
    from.angle == sweep.start
      and to.angle is some(end)
      and end == (sweep.start + sweep.travel).floor_mod(36_000)
      and is_in_reach(sweep.travel, from, to, limits)
  }

  // Crossing north is a short step, whatever direction was logged.
  claim if path_of(result) is some(sweep) and to.angle is some(end) {
    (if sweep.start - end > 18_000 { sweep.travel == end + 36_000 - sweep.start })
      and (if end - sweep.start > 18_000 { sweep.travel == end - 36_000 - sweep.start })
  }

  // No water is placed if another way round, with any number of laps, also fits the readings.
  claim if path_of(result) is some(sweep) {
    every laps: Int {
      if laps != 0 {
        not is_in_reach(sweep.travel + laps * 36_000, from, to, limits)
      }
    }
  }

  // Nor is it if the arm changed what it was doing at some unknown time in a gap.
  claim if to.at - from.at > limits.gap_seconds and from.direction != to.direction {
    path_of(result) is none
  }

  // Nor if it could have been to both of its stops.
  claim if limits.stops is some(stops) and is_in_reach(stops.apart, from, to, limits) {
    path_of(result) is none
  }

  // Nor if the pump started or stopped in a gap, or an arm that's logged as stopped moved in one.
  claim if to.at - from.at > limits.gap_seconds and result is :swept(sweep) {
    (from.is_pumping == to.is_pumping or from.is_pumping is none or to.is_pumping is none)
      and (from.direction != :stopped or -200 <= sweep.travel <= 200)
  }

  // A dry move wets nothing, so no water is spread over a gap that began or ended with the pump
  // off.
  claim if to.at - from.at > limits.gap_seconds and to.total > from.total and result is :swept(_) {
    from.is_pumping != false and to.is_pumping != false
  }

  // Nor if the angle went against the direction in both readings.
  claim if result is :swept(sweep) and from.direction == to.direction {
    (from.direction != :forward or sweep.travel >= -200)
      and (from.direction != :backward or sweep.travel <= 200)
  }

  // Missed flow is the reason whenever it holds, whatever else is wrong with the step. Only a
  // pump's start is narrowed to a path.
  claim (result is :missed(_, _)) == is_flow_missed(from, to, limits)
  claim if result is :missed(cause, path) {
    cause == missed_flow.find(from, to, limits) and (path is none or cause == :pump_started)
  }

  // Ground that the arm crossed between two meters is never taken to be dry, unless both readings
  // say that the pump was off.
  claim if to.is_new_meter and to.at > from.at and result is :swept(sweep) {
    -200 <= sweep.travel <= 200 or (from.is_pumping == false and to.is_pumping == false)
  }

  // An arm that's at a stop waters its own side of it.
  claim if result is :swept(sweep) and sweep.travel == 0 and limits.stops is some(stops) {
    past_first = (sweep.start - stops.first).floor_mod(36_000)
    if past_first == 0 {
      not sweep.leans_back
    } else {
      past_first != stops.apart or sweep.leans_back
    }
  }

  cause = missed_flow.find(from, to, limits) else return follow(from, to, limits)
  if cause == :pump_started and follow(from, to, limits) is :swept(path) {
    :missed(cause, path)
  } else {
    :missed(cause, none)
  }
}

// Follows the arm from one angle to the other.
fn follow(from: Reading, to: Reading, limits: Limits) -> Route {
  start = from.angle else return :unknown(:no_angle)
  end = to.angle else return :unknown(:no_angle)
  travel = shortest_turn(start, end)
  seen = direction_of(travel)
  is_gap = limits.is_gap(from, to)
  seconds = to.at - from.at
  if not limits.can_cover(travel.abs(), seconds) { return :unknown(:too_fast) }
  if limits.can_cover(full_turn - travel.abs(), seconds) { return :unknown(:either_way) }

  // An arm that bounced off both stops is going the same way again, so its direction shows nothing.
  if limits.stops is some(stops) and limits.can_cover(stops.apart, seconds) {
    return :unknown(:stop_to_stop)
  }

  if is_opposite(seen, from.direction) and is_opposite(seen, to.direction) {
    return :unknown(:against_direction)
  }

  if is_gap and not is_steady(from, to, seen) { return :unknown(:changed_in_gap) }

  if is_gap and has_pump_switched(from, to) { return :unknown(:pump_in_gap) }

  :swept(Sweep { start, travel, leans_back: travel == 0 and was_behind(start, from, to, limits) })
}

// Whether an arm that's at the same angle in both readings was on the counterclockwise side of it,
// because that's its last stop, or because it backed away and returned.
fn was_behind(angle: Angle, from: Reading, to: Reading, limits: Limits) -> Bool {
  if limits.stops is some(stops) {
    if angle == stops.first { return false }
    if angle == (stops.first + stops.apart) % full_turn { return true }
  }

  from.direction == :backward and to.direction == :forward
}

// An ordinary step is always placed, across north too, so `find` can't meet its claims by doubting
// everything.
pub proof fn ordinary_steps_are_placed(from: Reading, to: Reading, limits: Limits, travel: Travel) {
  require from.angle is some(start)
    and to.angle is some(end)
    and end == (start + travel).floor_mod(36_000)
  require from.direction == to.direction
  require (from.is_pumping != false and to.is_pumping != false)
    or (from.is_pumping == to.is_pumping and from.total == to.total)
  require not is_flow_missed(from, to, limits)
  require travel == 0 or from.direction == if travel > 0 { :forward } else { :backward }
  require is_in_reach(travel, from, to, limits)
  require not is_in_reach(36_000 - max(travel, -travel), from, to, limits)
  require not (limits.stops is some(stops) and is_in_reach(stops.apart, from, to, limits))
  claim find(from, to, limits) is :swept(sweep) and sweep.travel == travel
}

// Between ordinary readings the arm or the pump may start, stop or reverse, and the path is still
// known, unless the angle went against both of the logged directions or a meter missed the step.
// Such a step is placed, unless it's a start that a log of rates missed.
pub proof fn changes_outside_gaps_keep_their_path(
  from: Reading,
  to: Reading,
  limits: Limits,
  travel: Travel,
) {
  require from.angle is some(start)
    and to.angle is some(end)
    and end == (start + travel).floor_mod(36_000)
  require to.at - from.at <= limits.gap_seconds
  require not is_missed_by_meters(from, to, limits) and not to.is_meter_stuck
  require travel <= 200 or from.direction != :backward or to.direction != :backward
  require travel >= -200 or from.direction != :forward or to.direction != :forward
  require is_in_reach(travel, from, to, limits)
  require not is_in_reach(36_000 - max(travel, -travel), from, to, limits)
  require not (limits.stops is some(stops) and is_in_reach(stops.apart, from, to, limits))
  claim path_of(find(from, to, limits)) is some(sweep) and sweep.travel == travel
  claim find(from, to, limits) is :swept(_) or is_missed_at_start(from, to, limits)
}

table is_opposite(a: Direction, b: Direction) -> Bool {
  :forward  | :backward => true
  :backward | :forward  => true
  _         | _         => false
}

// Whether the readings fit an arm that did one thing the whole time. One that's logged as moving
// may be stuck in a rut, but one that's logged as stopped can't have moved.
fn is_steady(from: Reading, to: Reading, seen: Direction) -> Bool {
  from.direction == to.direction and (seen == :stopped or seen == from.direction)
}

// Whether the readings show the pump both off and on. A meter that rose shows that it ran.
fn has_pump_switched(from: Reading, to: Reading) -> Bool {
  was_off = from.is_pumping == false or to.is_pumping == false
  was_on = from.is_pumping == true or to.is_pumping == true or to.total > from.total
  was_off and was_on
}
