import ./arm_limits { Stops }
import ./readings { degree }

// This arm turns at most 20 degrees an hour.
pub const limits = Limits { fastest_turn: 18 * 3600, gap_seconds: 90 * 60 }

fn step(minutes: Int, from: (Int, Direction), to: (Int, Direction)) -> Route {
  find(
    Reading { at: 0, angle: from.0 * degree, direction: from.1, total: 0 },
    Reading { at: minutes * 60, angle: to.0 * degree, direction: to.1, total: 0 },
    limits,
  )
}

fn swept(start: Int, travel: Int) -> Route {
  :swept(Sweep { start: start * degree, travel: travel * degree })
}

test "crossing north is a short step in both directions" {
  expect step(30, (358, :forward), (3, :forward)) == swept(358, 5)
  expect step(30, (3, :backward), (358, :backward)) == swept(3, -5)
}

test "crossing north against the logged direction isn't a lap" {
  expect step(30, (358, :backward), (3, :backward)) == :unknown(:against_direction)
  expect step(18 * 60, (358, :backward), (3, :backward)) == :unknown(:either_way)
}

test "a sensor that wobbles across north isn't a lap" {
  expect step(30, (0, :forward), (359, :forward)) == swept(0, -1)
}

test "a stall stays where it is, even in a gap" {
  direction = each(Direction.all)
  expect step(each(0, 30, 600), (90, direction), (90, direction)) == swept(90, 0)
}

test "a reversal between ordinary readings covers the ground between them" {
  expect step(90, (100, :forward), (96, :backward)) == swept(100, -4)
}

test "a gap is placed if only one path fits" {
  expect step(600, (340, :forward), (60, :forward)) == swept(340, 80)
}

test "a gap that hides a start, a stop or a reversal is unplaced" {
  expect step(91, (100, :forward), (110, each(Direction.backward, Direction.stopped)))
    == :unknown(:changed_in_gap)
  expect step(91, (100, :stopped), (110, each(Direction.forward, Direction.stopped)))
    == :unknown(:changed_in_gap)
}

test "a gap with time to go round the other way is unplaced" {
  // The long way is 280 degrees, less 2 for the sensor, which takes 834 minutes.
  expect step(833, (0, :forward), (80, :forward)) == swept(0, 80)
  expect step(834, (0, :forward), (80, :forward)) == :unknown(:either_way)
  expect step(600, (0, :forward), (180, :forward)) == :unknown(:either_way)
  expect step(3000, (45, :stopped), (45, :stopped)) == :unknown(:either_way)
}

test "a jump that's too fast for the arm is unplaced" {
  expect step(30, (10, :forward), (22, :forward)) == swept(10, 12)
  expect step(30, (10, :forward), (23, :forward)) == :unknown(:too_fast)
}

test "a reading with no angle places nothing on either side of it" {
  lost = Reading { at: 60, angle: none, direction: :forward, total: 0 }
  expect find(Reading { ..lost, at: 0, angle: 0 }, lost, limits) == :unknown(:no_angle)
  expect find(lost, Reading { ..lost, at: 120, angle: 0 }, limits) == :unknown(:no_angle)
}

test "a gap in which the pump stopped is unplaced, though the arm kept on" {
  from = Reading { at: 0, angle: 0, direction: :forward, total: 0, is_pumping: true }
  to = Reading { ..from, angle: 5 * degree, is_pumping: false }
  expect find(from, Reading { ..to, at: 90 * 60 }, limits) == swept(0, 5)
  expect find(from, Reading { ..to, at: 91 * 60 }, limits) == :unknown(:pump_in_gap)
}

test "a gap with time to bounce off both stops is unplaced" {
  wiper = Limits { ..limits, stops: Stops { first: 0, apart: 122 * degree } }
  from = Reading { at: 0, angle: 0, direction: :forward, total: 0 }
  to = Reading { ..from, angle: 5 * degree }
  expect find(from, Reading { ..to, at: 359 * 60 }, wiper) == swept(0, 5)
  expect find(from, Reading { ..to, at: 360 * 60 }, wiper) == :unknown(:stop_to_stop)
}
