import ./readings { Direction }
import ./samples

// This arm turns at most 20 degrees an hour.
const limits = Limits { fastest_turn: 18 * 3600, gap_seconds: 90 * 60 }
const hour = 3600

// Why the step that begins at second 0 is unplaced, if it is.
fn doubt(rows: [(Int, Int?, Direction, Int)]) -> route.Doubt? {
  step = rows.find_last_where(row => row.0 == 0) else panic("there's a row at second 0")
  found = routes(samples.logbook(rows), limits)[step]
  expect found is not :missed(_, _)
  if found is :unknown(reason) { reason } else { none }
}

test "a step sets the pace if it ends less than 12 hours before the gap" {
  (ends, expected) = each((1 - 12 * hour, none), (-12 * hour, some(route.Doubt.no_pace)))
  expect doubt([
    (ends - hour, 90, :forward, 0),
    (ends, 100, :forward, 1000),
    (0, 100, :forward, 1000),
    (4 * hour, 140, :forward, 5000),
  ]) == expected
}

test "a step sets the pace if it begins less than 12 hours after the gap" {
  (begins, expected) = each((16 * hour - 1, none), (16 * hour, some(route.Doubt.no_pace)))
  expect doubt([
    (0, 100, :forward, 0),
    (4 * hour, 140, :forward, 4000),
    (begins, 140, :forward, 4000),
    (begins + hour, 150, :forward, 5000),
  ]) == expected
}

test "a dry move, an unplaced step and another gap don't set the pace" {
  expect doubt([
    (-7 * hour, 40, :forward, 0),
    (-3 * hour, 80, :forward, 4000),
    (-2 * hour, none, :forward, 5000),
    (-hour, 90, :forward, 6000),
    (0, 100, :forward, 6000),
    (4 * hour, 140, :forward, 10_000),
  ]) == :no_pace
}

test "steps in both directions add up, and a stall adds only its water" {
  // That's 20 degrees for 3,000 gallons.
  (end, expected) = each((140, none), (160, some(route.Doubt.off_pace)))
  expect doubt([
    (-3 * hour, 100, :backward, 0),
    (-2 * hour, 90, :stopped, 1000),
    (-hour, 90, :forward, 2000),
    (0, 100, :forward, 3000),
    (6 * hour, end, :forward, 9000),
  ]) == expected
}

test "a stall in a gap fits an arm that was stalled around it" {
  expect doubt([(-hour, 9, :stopped, 0), (0, 9, :stopped, 1000), (4 * hour, 9, :stopped, 5000)])
    is none
}

test "a dry gap needs no pace, and the other reasons come first" {
  expect doubt([(0, 100, :forward, 0), (4 * hour, 140, :forward, 0)]) is none
  expect doubt([(0, 100, :forward, 0), (4 * hour, 140, :stopped, 9)]) == :changed_in_gap
}

test "the fullest meter doesn't overflow" {
  // The readings are at one instant, so the sensor's wobble is all of their travel.
  var rows: List<(Int, Int?, Direction, Int)> =
    List.filled_by(50_000, index => (0, some(index % 2 * 2), Direction.forward, index))
  rows.push((4 * hour, 40, :forward, 999_999_999_999))
  expect doubt(rows) == :off_pace
}
