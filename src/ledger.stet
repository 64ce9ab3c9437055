// Books every metered gallon to a week, and there either to a wedge or as unplaced.
import ./calendar { Season }
import ./pace
import ./places
import ./readings { Gallons, Instant, Logbook, Reading, full_turn }
import ./route { Doubt, Limits, Route, Sweep }
import ./wedges { WedgeDegrees, Wedges }

// `unplaced` has only this week's share of a step that runs into another. That share is a guess, so
// `doubtful` has all of the step's water, which is the most that could have fallen this week. If
// the week `has_missed_flow`, any amount more may have fallen, which is in no total.
pub type Week {
  pub readonly placed: Wedges,
  pub readonly unplaced: Int,
  pub readonly doubtful: Int,
  pub readonly has_missed_flow: Bool = false,
}
  claim 0 <= @unplaced <= @doubtful

// A stretch of time whose water couldn't be placed. `gallons` is what the log counted, which is
// none for missed flow.
pub data Stretch { from: Instant, to: Instant, gallons: Int, doubt: Doubt }

pub data Ledger { season: Season, weeks: List<Week>, stretches: List<Stretch> }

pub spec fn on_wedges(weeks: [Week]) -> Int { weeks.sum(week => week.placed.gallons.sum()) }
pub spec fn unplaced(weeks: [Week]) -> Int { weeks.sum(week => week.unplaced) }

// All the water that was pumped while the arm's route was unknown. Here and below, that's among the
// first `count` readings.
pub spec fn in_doubt(readings: [Reading], count: Int, limits: Limits) -> Int {
  if not (2 <= count <= readings.size) { return 0 }
  pumped = readings[count - 1].meter - readings[count - 2].meter
  in_doubt(readings, count - 1, limits)
    + if pace.route_to(readings, count - 1, limits) is :unknown(_) { pumped } else { 0 }
}

// No wedge has more water in a week than was pumped in the steps that passed over it that week, nor
// less than was pumped in its stalls.
pub spec fn is_where_it_fell(
  weeks: [Week],
  season: Season,
  readings: [Reading],
  count: Int,
  limits: Limits,
) -> Bool {
  every week in 0..weeks.size {
    every wedge in 0..weeks[week].placed.gallons.size {
      place = places.place(season, week, wedge, weeks[week].placed.width)
      places.stalled_over(readings, count, limits, place) <= weeks[week].placed.gallons[wedge]
        and weeks[week].placed.gallons[wedge] <= places.pumped_over(readings, count, limits, place)
    }
  }
}

// A week's doubtful water is all that was pumped in the unknown routes that ran in it, and it
// has missed flow just if some of that ran in it.
pub spec fn has_all_doubts(
  weeks: [Week],
  season: Season,
  readings: [Reading],
  count: Int,
  limits: Limits,
) -> Bool {
  every week in 0..weeks.size {
    period = places.period(season, week)
    weeks[week].doubtful == places.doubted_during(readings, count, limits, period)
      and weeks[week].has_missed_flow == places.missed_during(readings, count, limits, period)
  }
}

pub fn tally(log: Logbook, limits: Limits, degrees: WedgeDegrees) -> Ledger {
  // Every gallon is counted once.
  claim on_wedges(result.weeks) + unplaced(result.weeks) == log.last().meter - log.first().meter

  // The unplaced water is exactly that of the unknown routes, and the stretches list all of it.
  claim unplaced(result.weeks) == in_doubt(log.readings, log.readings.size, limits)
  claim result.stretches.sum(stretch => stretch.gallons) == unplaced(result.weeks)

  // Water lands only where and when the arm swept.
  claim result.season.start == log.first().at and result.season.end == log.last().at
  claim every week in result.weeks { week.placed.width == degrees * 100 }
  claim is_where_it_fell(result.weeks, result.season, log.readings, log.readings.size, limits)
  claim has_all_doubts(result.weeks, result.season, log.readings, log.readings.size, limits)

  season = Season { start: log.first().at, end: log.last().at }
  dry_week = Week { placed: Wedges.new(degrees), unplaced: 0, doubtful: 0 }
  var weeks = List.filled(season.week_count(), dry_week)
  var stretches = List<Stretch>()
  routes = pace.routes(log, limits)
  for index in 1..log.readings.size {
    invariant on_wedges(weeks) + unplaced(weeks)
      == log.readings[index - 1].meter - log.first().meter
    invariant unplaced(weeks) == in_doubt(log.readings, index, limits)
    invariant stretches.sum(stretch => stretch.gallons) == unplaced(weeks)
    invariant weeks.size == season.week_count()
    invariant every week in weeks { week.placed.width == degrees * 100 }
    invariant is_where_it_fell(weeks, season, log.readings, index, limits)
    invariant has_all_doubts(weeks, season, log.readings, index, limits)

    (from, to) = (log.readings[index - 1], log.readings[index])
    found = routes[index - 1]
    book_step(edit weeks, season, from, to, found)
    if found is :unknown(doubt) and (to.meter > from.meter or doubt == :missed_flow) {
      add_stretch(edit stretches, Stretch {
        from: from.at,
        to: to.at,
        gallons: to.meter - from.meter,
        doubt,
      })
    }
  }

  Ledger { season, weeks, stretches }
}

spec fn is_same_shape(weeks: [Week], before: [Week]) -> Bool {
  weeks.size == before.size and every week in 0..weeks.size {
    weeks[week].placed.width == before[week].placed.width
      and weeks[week].placed.gallons.size == before[week].placed.gallons.size
  }
}

// If a step runs past the end of a week, its water and its travel are both divided by time.
fn book_step(edit weeks: List<Week>, season: Season, from: Reading, to: Reading, found: Route) {
  require readings.is_in_order(from, to)
  proved require season.start <= from.at and to.at <= season.end
  proved require weeks.size == season.week_count()
  claim is_same_shape(weeks, old weeks)
  claim every week in 0..weeks.size {
    every wedge in 0..weeks[week].placed.gallons.size {
      place = places.place(season, week, wedge, weeks[week].placed.width)
      gained = weeks[week].placed.gallons[wedge] - (old weeks)[week].placed.gallons[wedge]
      places.least_from(from, to, found, place)
        <= gained
        <= places.most_from(from, to, found, place)
    }
  }

  claim every week in 0..weeks.size {
    weeks[week].doubtful - (old weeks)[week].doubtful
      == places.doubt_from(from, to, found, places.period(season, week))
  }

  claim every week in 0..weeks.size {
    is_missed =
      found == :unknown(:missed_flow) and places.is_during(from, to, places.period(season, week))
    weeks[week].has_missed_flow == ((old weeks)[week].has_missed_flow or is_missed)
  }

  claim on_wedges(weeks)
    == on_wedges(old weeks) + if found is :swept(_) { to.meter - from.meter } else { 0 }
  claim unplaced(weeks)
    == unplaced(old weeks) + if found is :swept(_) { 0 } else { to.meter - from.meter }

  pumped = to.meter - from.meter
  travel: Int = if found is :swept(sweep) { sweep.travel } else { 0 }
  seconds = to.at - from.at
  var week = season.week_of(from.at), given = 0, turned = 0
  while season.week_start(week + 1) < to.at {
    invariant on_wedges(weeks) == on_wedges(old weeks) + if found is :swept(_) { given } else { 0 }
    invariant unplaced(weeks) == unplaced(old weeks) + if found is :swept(_) { 0 } else { given }
    invariant is_same_shape(weeks, old weeks)
    invariant week >= season.week_of(from.at) and 0 <= given <= pumped
    invariant if week == season.week_of(from.at) {
      given == 0 and turned == 0
    } else {
      from.at < season.week_start(week) < to.at
        and given == pumped * (season.week_start(week) - from.at) / seconds
        and turned == travel * (season.week_start(week) - from.at) / seconds
    }

    invariant turned == 0 or 0 < turned < travel or travel < turned < 0
    invariant every other in 0..weeks.size {
      every wedge in 0..weeks[other].placed.gallons.size {
        place = places.place(season, other, wedge, weeks[other].placed.width)
        gained = weeks[other].placed.gallons[wedge] - (old weeks)[other].placed.gallons[wedge]
        0 <= gained <= places.most_from(from, to, found, place) and (other < week or gained == 0)
      }
    }

    invariant every other in 0..weeks.size {
      weeks[other].doubtful - (old weeks)[other].doubtful
        == if other < week {
          places.doubt_from(from, to, found, places.period(season, other))
        } else {
          0
        }
    }

    invariant every other in 0..weeks.size {
      is_missed = found == :unknown(:missed_flow) and season.week_of(from.at) <= other < week
      weeks[other].has_missed_flow == ((old weeks)[other].has_missed_flow or is_missed)
    }

    passed = season.week_start(week + 1) - from.at
    due = Int(i128(pumped) * passed / seconds)
    reached = travel * passed / seconds
    weeks[week].add(part_of(found, turned, reached), due - given, pumped)
    (week, given, turned) = (week + 1, due, reached)
  }

  // A step that's within one week hasn't been divided.
  prove every other in 0..weeks.size {
    period = places.period(season, other)
    if period.monday <= from.at and to.at < period.until {
      other == week and given == 0 and turned == 0
    }
  }

  weeks[week].add(part_of(found, turned, travel), pumped - given, pumped)
}

spec fn is_piece(from: Int, to: Int, travel: Int) -> Bool {
  if travel == 0 { return from == 0 and to == 0 }
  if travel > 0 {
    0 <= from <= to <= travel and from < travel
  } else {
    travel <= to <= from <= 0 and travel < from
  }
}

// The piece of a route between two amounts of travel from its start.
fn part_of(found: Route, from: Int, to: Int) -> Route {
  claim if found is :swept(whole) and is_piece(from, to, whole.travel) {
    result is :swept(piece) and every first: Int {
      every last: Int {
        if 0 <= first < last <= 36_000 and wedges.passes_over(piece, first, last) {
          wedges.passes_over(whole, first, last)
        }
      }
    }
  }

  :swept(sweep) = found else return found

  // A piece too short to measure mustn't become a stall, which on an edge would water the clockwise
  // wedge even if the arm was leaving it behind.
  travel = if to == from { sweep.travel.sign() } else { to - from }
  :swept(Sweep { ..sweep, start: (sweep.start + from).floor_mod(full_turn), travel })
}

// Books this week's share of a step that pumped `whole` in all.
fn Week.add(edit self, found: Route, share: Gallons, whole: Gallons) {
  proved require share <= whole
  claim @placed.gallons.sum()
    == (old @placed).gallons.sum() + if found is :swept(_) { share } else { 0 }
  claim @unplaced == old @unplaced + if found is :swept(_) { 0 } else { share }

  match found {
    :swept(sweep) => @placed.spread(sweep, share)
    :unknown(doubt) => {
      @unplaced += share
      @doubtful += whole
      if doubt == :missed_flow { @has_missed_flow = true }
    }
  }
}

// Joins a stretch to the last one if it carries on from it, so that one outage is listed once.
fn add_stretch(edit stretches: List<Stretch>, next: Stretch) {
  if stretches.last() is some(last) and last.to == next.from and last.doubt == next.doubt {
    stretches[stretches.size - 1] = Stretch {
      ..last,
      to: next.to,
      gallons: last.gallons + next.gallons,
    }
  } else {
    stretches.push(next)
  }
}

pub fn Ledger.placed_gallons(self) -> Int {
  claim result == on_wedges(@weeks)

  @weeks.sum(week => week.placed.gallons.sum())
}

pub fn Ledger.unplaced_gallons(self) -> Int {
  claim result == unplaced(@weeks)

  @weeks.sum(week => week.unplaced)
}
