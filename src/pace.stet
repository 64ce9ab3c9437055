// Holds each gap in a log to the pace of the readings around it. The two ends of a gap can agree
// though the arm stalled, moved dry or reversed twice in it, but then its water is too much or too
// little for its travel.
import ./arm_limits { Limits }
import ./readings { Logbook, Reading, Travel, degree }
import ./route { Route }

// The steps that are less than this far from a gap set its pace.
const nearby_seconds = 12 * 3600

// A gap's travel may be off by this much, on top of a tenth of what's expected.
const travel_slack = 2 * degree

// What some steps pumped, and how far the arm went in them, whichever way.
data Pace { gallons: Int, distance: Int }

// The route of each step, from the one that ends at the second reading.
pub fn routes(log: Logbook, limits: Limits) -> List<Route> {
  claim result.size == log.readings.size - 1
  claim every step, found in result { found == route_to(log.readings, step + 1, limits) }

  totals = running_totals(log, limits)
  List.filled_by(log.readings.size - 1, step => judge(log, totals, step + 1, limits))
}

fn judge(log: Logbook, totals: [Pace], index: Int, limits: Limits) -> Route {
  proved require 0 < index < log.readings.size and are_totals(totals, log.readings, limits)
  claim result == route_to(log.readings, index, limits)

  (from, to) = (log.readings[index - 1], log.readings[index])
  found = route.find(from, to, limits)
  :swept(sweep) = found else return found
  if not limits.is_gap(from, to) or to.total == from.total { return found }

  // The nearby steps are those between these two readings. A step need only be partly near.
  (since, until) = (from.at - nearby_seconds, to.at + nearby_seconds)
  first = max(log.readings.partition_point(reading => reading.at <= since) - 1, 0)
  last = min(log.readings.partition_point(reading => reading.at < until), totals.size - 1)
  proof between_is_difference(log.readings, totals.size, limits, since, until, first, last)
  pace = Pace {
    gallons: totals[last].gallons - totals[first].gallons,
    distance: totals[last].distance - totals[first].distance,
  }

  if pace.gallons == 0 { return :unknown(:no_pace) }
  if pace.fits(to.total - from.total, sweep.travel) { found } else { :unknown(:off_pace) }
}

// For each reading, the sum of the steps up to it that can set a pace.
fn running_totals(log: Logbook, limits: Limits) -> List<Pace> {
  claim are_totals(result, log.readings, limits)

  var total = Pace { gallons: 0, distance: 0 }
  var totals: List<Pace> = [total]
  for index in 1..log.readings.size {
    invariant totals.size == index and total == totals[index - 1]

    (from, to) = (log.readings[index - 1], log.readings[index])
    if not limits.is_gap(from, to)
        and to.total > from.total
        and route.find(from, to, limits) is :swept(sweep) {
      total.gallons += to.total - from.total
      total.distance += sweep.travel.abs()
    }

    totals.push(total)
  }

  totals
}

// Each distance here is multiplied by the pace's gallons, so that nothing is rounded.
fn Pace.fits(self, gallons: Int, travel: Travel) -> Bool {
  claim result == is_on_pace(gallons, travel, Sum { gallons: @gallons, distance: @distance })

  expected = i128(gallons) * @distance
  logged = i128(travel.abs()) * @gallons
  slack = i128(travel_slack) * @gallons
  10 * max(logged - expected, expected - logged) <= expected + 10 * slack
}

// The route of the step that ends at this reading. This and what follows are the rule in plain
// terms, for the claims, and never run.
pub spec fn route_to(readings: [Reading], index: Int, limits: Limits) -> Route {
  if not (0 < index < readings.size) { return :unknown(:no_angle) }
  (from, to) = (readings[index - 1], readings[index])
  found = route.find(from, to, limits)
  :swept(sweep) = found else return found
  if to.at - from.at <= limits.gap_seconds or to.total <= from.total { return found }

  near = sum_between(readings, readings.size, limits, from.at - 43_200, to.at + 43_200)
  if near.gallons == 0 { return :unknown(:no_pace) }
  if is_on_pace(to.total - from.total, sweep.travel, near) { found } else { :unknown(:off_pace) }
}

spec data Sum { gallons: Int, distance: Int }

// Whether the travel is from 90% of what's expected less 2 degrees, to 110% of it plus 2 degrees.
spec fn is_on_pace(gallons: Int, travel: Int, near: Sum) -> Bool {
  9 * (gallons * near.distance) - 2000 * near.gallons
    <= 10 * (max(travel, -travel) * near.gallons)
    <= 11 * (gallons * near.distance) + 2000 * near.gallons
}

// Adds up the placed steps among the first `count` readings that have water, aren't gaps, end after
// `since` and begin before `until`.
spec fn sum_between(
  readings: [Reading],
  count: Int,
  limits: Limits,
  since: Int,
  until: Int,
) -> Sum {
  if not (2 <= count <= readings.size) { return Sum { gallons: 0, distance: 0 } }
  earlier = sum_between(readings, count - 1, limits, since, until)
  (from, to) = (readings[count - 2], readings[count - 1])
  :swept(sweep) = route.find(from, to, limits) else return earlier
  if to.total <= from.total or to.at - from.at > limits.gap_seconds { return earlier }
  if to.at <= since or from.at >= until { return earlier }
  Sum {
    gallons: earlier.gallons + to.total - from.total,
    distance: earlier.distance + max(sweep.travel, -sweep.travel),
  }
}

// The same sum, at any time.
spec fn sum_of(readings: [Reading], count: Int, limits: Limits) -> Sum {
  sum_between(readings, count, limits, Int.min_value(), Int.max_value())
}

spec fn is_total(total: Pace, readings: [Reading], count: Int, limits: Limits) -> Bool {
  sum = sum_of(readings, count, limits)
  total.gallons == sum.gallons and total.distance == sum.distance
}

spec fn are_totals(totals: [Pace], readings: [Reading], limits: Limits) -> Bool {
  totals.size == readings.size
    and every at, total in totals { is_total(total, readings, at + 1, limits) }
}

// If the steps between two times are those from reading `first` to reading `last`, their sum is the
// difference of two running totals.
proof fn between_is_difference(
  readings: [Reading],
  count: Int,
  limits: Limits,
  since: Int,
  until: Int,
  first: Int,
  last: Int,
) {
  require 1 <= count <= readings.size and 0 <= first <= last
  require every at in 1..readings.size {
    (readings[at].at > since and readings[at - 1].at < until) == (first < at <= last)
  }

  spec between = sum_between(readings, count, limits, since, until)
  spec before = sum_of(readings, min(count, first + 1), limits)
  spec after = sum_of(readings, min(count, last + 1), limits)
  claim between.gallons == after.gallons - before.gallons
  claim between.distance == after.distance - before.distance

  if count > 1 {
    between_is_difference(readings, count - 1, limits, since, until, first, last)
  }
}
