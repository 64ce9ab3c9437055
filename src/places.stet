// Says, for the ledger's claims, how much water a log can put on one wedge in one period. None
// of this runs, and it shares nothing with the code that spreads the water.
import ./arm_limits { Limits }
import ./calendar { Season }
import ./missed_flow
import ./pace
import ./readings { Reading }
import ./route { Route }
import ./wedges

// A week's or a day's seconds, from `start` up to `until`.
pub spec data Period { start: Int, until: Int }

// A season that ends just as a period does keeps that instant in its last one.
pub spec fn period(season: Season, page: Int) -> Period {
  (start, next) = match season.unit {
    :day => (season.opening() + page * 86_400, season.opening() + (page + 1) * 86_400)
    :week => (season.opening() + page * 604_800, season.opening() + (page + 1) * 604_800)
  }

  Period { start, until: if next == season.end { next + 1 } else { next } }
}

// The ground from one angle up to another, in one period.
pub spec data Place { period: Period, first: Int, last: Int }

pub spec fn place(season: Season, page: Int, wedge: Int, width: Int) -> Place {
  Place { period: period(season, page), first: wedge * width, last: (wedge + 1) * width }
}

// Whether a step began in the period, or ran on into it.
pub spec fn is_during(from: Reading, to: Reading, when: Period) -> Bool {
  when.start <= from.at < when.until or from.at < when.start < to.at
}

// A step can only water a place that it passes over, in a period that it runs in.
pub spec fn most_from(from: Reading, to: Reading, found: Route, here: Place) -> Int {
  :swept(sweep) = found else return 0
  is_over = is_during(from, to, here.period) and wedges.passes_over(sweep, here.first, here.last)
  if is_over { to.total - from.total } else { 0 }
}

// A stall that's within one period gives all of its water to the place where it stands.
pub spec fn least_from(from: Reading, to: Reading, found: Route, here: Place) -> Int {
  :swept(sweep) = found else return 0
  is_within = here.period.start <= from.at and to.at < here.period.until
  is_stalled = sweep.travel == 0 and wedges.stands_on(sweep, here.first, here.last)
  if is_within and is_stalled { to.total - from.total } else { 0 }
}

// Nobody knows when in an unplaced step the water was pumped, so each period may have all that the
// log counted. That's nothing for missed flow, which `missed_over` covers.
pub spec fn doubt_from(from: Reading, to: Reading, found: Route, when: Period) -> Int {
  if found is not :swept(_) and is_during(from, to, when) { to.total - from.total } else { 0 }
}

// Whether a step missed flow that may have fallen on this ground. That's anywhere, unless its path
// is known.
pub spec fn may_have_missed(found: Route, here: Place) -> Bool {
  :missed(_, path) = found else return false
  sweep = path else return true
  wedges.passes_over(sweep, here.first, here.last)
}

// These add up the steps among the first `count` readings. A later reading can bear on their
// routes.
pub spec fn pumped_over(readings: [Reading], count: Int, limits: Limits, here: Place) -> Int {
  if not (2 <= count <= readings.size) { return 0 }
  (from, to) = (readings[count - 2], readings[count - 1])
  pumped_over(readings, count - 1, limits, here)
    + most_from(from, to, pace.route_to(readings, count - 1, limits), here)
}

pub spec fn stalled_over(readings: [Reading], count: Int, limits: Limits, here: Place) -> Int {
  if not (2 <= count <= readings.size) { return 0 }
  (from, to) = (readings[count - 2], readings[count - 1])
  stalled_over(readings, count - 1, limits, here)
    + least_from(from, to, pace.route_to(readings, count - 1, limits), here)
}

pub spec fn doubted_during(readings: [Reading], count: Int, limits: Limits, when: Period) -> Int {
  if not (2 <= count <= readings.size) { return 0 }
  (from, to) = (readings[count - 2], readings[count - 1])
  doubted_during(readings, count - 1, limits, when)
    + doubt_from(from, to, pace.route_to(readings, count - 1, limits), when)
}

// Whether any of those steps ran in the period with flow that the log missed, and that may have
// fallen on the place.
pub spec fn missed_over(readings: [Reading], count: Int, limits: Limits, here: Place) -> Bool {
  if not (2 <= count <= readings.size) { return false }
  (from, to) = (readings[count - 2], readings[count - 1])
  missed_over(readings, count - 1, limits, here)
    or (missed_flow.is_flow_missed(from, to, limits)
      and is_during(from, to, here.period)
      and may_have_missed(route.find(from, to, limits), here))
}
