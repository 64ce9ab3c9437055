// Books every metered gallon to the page of its week or its day, and there either to a wedge or as
// unplaced.
import ./arm_limits { Limits }
import ./calendar { Season, Unit }
import ./missed_flow { Cause }
import ./pace
import ./places
import ./readings { Gallons, Instant, Logbook, Reading, full_turn }
import ./route { Doubt, Route, Sweep }
import ./wedges { WedgeDegrees, Wedges }

// `unplaced` has only this page's share of a step that runs into another. That share is a guess, so
// `doubtful` has all of the step's water, which is the most that could have fallen in this period.
// On each wedge that `has_missed_flow`, any amount more may have fallen, which is in no total.
pub type Page {
  pub readonly placed: Wedges,
  pub readonly unplaced: Int,
  pub readonly doubtful: Int,
  pub readonly has_missed_flow: List<Bool>,
}
  claim 0 <= @unplaced <= @doubtful
  claim @has_missed_flow.size == @placed.gallons.size

pub type Reason = unknown(Doubt) | missed(Cause)

pub fn Reason.text(self) -> Str {
  match self {
    :unknown(doubt) => doubt.reason
    :missed(cause) => cause.reason
  }
}

// A stretch of time whose water couldn't be placed. `gallons` is what the log counted, so it's 0
// for missed flow, however much really fell.
pub data Stretch { from: Instant, to: Instant, gallons: Int, reason: Reason }

pub data Ledger { season: Season, pages: List<Page>, stretches: List<Stretch> }

pub spec fn on_wedges(pages: [Page]) -> Int { pages.sum(page => page.placed.gallons.sum()) }
pub spec fn unplaced(pages: [Page]) -> Int { pages.sum(page => page.unplaced) }

// All the water that was pumped in steps that weren't placed. Here and below, that's among the
// first `count` readings.
pub spec fn in_doubt(readings: [Reading], count: Int, limits: Limits) -> Int {
  if not (2 <= count <= readings.size) { return 0 }
  pumped = readings[count - 1].total - readings[count - 2].total
  in_doubt(readings, count - 1, limits)
    + if pace.route_to(readings, count - 1, limits) is not :swept(_) { pumped } else { 0 }
}

// No wedge has more water on a page than was pumped in the steps that passed over it in that
// period, nor less than was pumped in its stalls.
pub spec fn is_where_it_fell(
  pages: [Page],
  season: Season,
  readings: [Reading],
  count: Int,
  limits: Limits,
) -> Bool {
  every page in 0..pages.size {
    every wedge in 0..pages[page].placed.gallons.size {
      place = places.place(season, page, wedge, pages[page].placed.width)
      places.stalled_over(readings, count, limits, place) <= pages[page].placed.gallons[wedge]
        and pages[page].placed.gallons[wedge] <= places.pumped_over(readings, count, limits, place)
    }
  }
}

// A page's doubtful water is all that was pumped in the unplaced steps that ran in its period, and
// a wedge has missed flow just if some that ran in it may have fallen there.
pub spec fn has_all_doubts(
  pages: [Page],
  season: Season,
  readings: [Reading],
  count: Int,
  limits: Limits,
) -> Bool {
  every page in 0..pages.size {
    pages[page].doubtful
        == places.doubted_during(readings, count, limits, places.period(season, page))
      and every wedge in 0..pages[page].has_missed_flow.size {
        place = places.place(season, page, wedge, pages[page].placed.width)
        pages[page].has_missed_flow[wedge] == places.missed_over(readings, count, limits, place)
      }
  }
}

pub fn tally(log: Logbook, limits: Limits, degrees: WedgeDegrees, unit: Unit) -> Ledger {
  // Every gallon is counted once.
  claim on_wedges(result.pages) + unplaced(result.pages) == log.last().total - log.first().total

  // The unplaced water is exactly that of the unplaced steps, and the stretches list all of it.
  claim unplaced(result.pages) == in_doubt(log.readings, log.readings.size, limits)
  claim result.stretches.sum(stretch => stretch.gallons) == unplaced(result.pages)

  // Water lands only where and when the arm swept.
  claim result.season.start == log.first().at and result.season.end == log.last().at
  claim result.season.unit == unit and result.pages.size == result.season.period_count()
  claim every page in result.pages { page.placed.width == degrees * 100 }
  claim is_where_it_fell(result.pages, result.season, log.readings, log.readings.size, limits)
  claim has_all_doubts(result.pages, result.season, log.readings, log.readings.size, limits)

  season = Season { start: log.first().at, end: log.last().at, unit }
  placed = Wedges.new(degrees)
  has_missed_flow = List.filled(placed.gallons.size, false)
  dry_page = Page { placed, unplaced: 0, doubtful: 0, has_missed_flow }
  var pages = List.filled(season.period_count(), dry_page)
  var stretches = List<Stretch>()
  routes = pace.routes(log, limits)
  for index in 1..log.readings.size {
    invariant on_wedges(pages) + unplaced(pages)
      == log.readings[index - 1].total - log.first().total
    invariant unplaced(pages) == in_doubt(log.readings, index, limits)
    invariant stretches.sum(stretch => stretch.gallons) == unplaced(pages)
    invariant pages.size == season.period_count()
    invariant every page in pages { page.placed.width == degrees * 100 }
    invariant is_where_it_fell(pages, season, log.readings, index, limits)
    invariant has_all_doubts(pages, season, log.readings, index, limits)

    (from, to) = (log.readings[index - 1], log.readings[index])
    found = routes[index - 1]
    book_step(edit pages, season, from, to, found)
    gallons = to.total - from.total
    if reason_to_list(found, gallons) is some(reason) {
      add_stretch(edit stretches, Stretch { from: from.at, to: to.at, gallons, reason })
    }
  }

  Ledger { season, pages, stretches }
}

spec fn is_same_shape(pages: [Page], before: [Page]) -> Bool {
  pages.size == before.size and every page in 0..pages.size {
    pages[page].placed.width == before[page].placed.width
      and pages[page].placed.gallons.size == before[page].placed.gallons.size
  }
}

// If a step runs past the end of a period, its water and its travel are both divided by time.
fn book_step(edit pages: List<Page>, season: Season, from: Reading, to: Reading, found: Route) {
  require readings.is_in_order(from, to)
  proved require season.start <= from.at and to.at <= season.end
  proved require pages.size == season.period_count()
  claim is_same_shape(pages, old pages)
  claim every page in 0..pages.size {
    every wedge in 0..pages[page].placed.gallons.size {
      place = places.place(season, page, wedge, pages[page].placed.width)
      gained = pages[page].placed.gallons[wedge] - (old pages)[page].placed.gallons[wedge]
      places.least_from(from, to, found, place)
        <= gained
        <= places.most_from(from, to, found, place)
    }
  }

  claim every page in 0..pages.size {
    pages[page].doubtful - (old pages)[page].doubtful
      == places.doubt_from(from, to, found, places.period(season, page))
  }

  claim every page in 0..pages.size {
    every wedge in 0..pages[page].has_missed_flow.size {
      place = places.place(season, page, wedge, pages[page].placed.width)
      is_missed = places.may_have_missed(found, place) and places.is_during(from, to, place.period)
      pages[page].has_missed_flow[wedge] == ((old pages)[page].has_missed_flow[wedge] or is_missed)
    }
  }

  claim on_wedges(pages)
    == on_wedges(old pages) + if found is :swept(_) { to.total - from.total } else { 0 }
  claim unplaced(pages)
    == unplaced(old pages) + if found is :swept(_) { 0 } else { to.total - from.total }

  pumped = to.total - from.total
  travel: Int = if found is :swept(sweep) { sweep.travel } else { 0 }
  seconds = to.at - from.at
  var page = season.period_of(from.at), given = 0, turned = 0
  while season.period_start(page + 1) < to.at {
    invariant on_wedges(pages) == on_wedges(old pages) + if found is :swept(_) { given } else { 0 }
    invariant unplaced(pages) == unplaced(old pages) + if found is :swept(_) { 0 } else { given }

    // The wedges stay as they were, so the pages can be compared place by place.
    invariant is_same_shape(pages, old pages)
    invariant page >= season.period_of(from.at) and 0 <= given <= pumped
    invariant if page == season.period_of(from.at) {
      given == 0 and turned == 0
    } else {
      from.at < season.period_start(page) < to.at
        and given == pumped * (season.period_start(page) - from.at) / seconds
        and turned == travel * (season.period_start(page) - from.at) / seconds
    }

    invariant turned == 0 or 0 < turned < travel or travel < turned < 0
    invariant every other in 0..pages.size {
      every wedge in 0..pages[other].placed.gallons.size {
        place = places.place(season, other, wedge, pages[other].placed.width)
        gained = pages[other].placed.gallons[wedge] - (old pages)[other].placed.gallons[wedge]
        0 <= gained <= places.most_from(from, to, found, place) and (other < page or gained == 0)
      }
    }

    // Each period that the step has passed through has all of its doubtful water.
    invariant every other in 0..pages.size {
      pages[other].doubtful - (old pages)[other].doubtful
        == if other < page {
          places.doubt_from(from, to, found, places.period(season, other))
        } else {
          0
        }
    }

    // Missed flow marks each period that the step has passed through.
    invariant every other in 0..pages.size {
      every wedge in 0..pages[other].has_missed_flow.size {
        place = places.place(season, other, wedge, pages[other].placed.width)
        is_missed =
          places.may_have_missed(found, place) and season.period_of(from.at) <= other < page
        pages[other].has_missed_flow[wedge]
          == ((old pages)[other].has_missed_flow[wedge] or is_missed)
      }
    }

    passed = season.period_start(page + 1) - from.at
    due = Int(i128(pumped) * passed / seconds)
    reached = travel * passed / seconds
    pages[page].add(part_of(found, turned, reached), due - given, pumped)
    (page, given, turned) = (page + 1, due, reached)
  }

  // A step that's within one period hasn't been divided.
  prove every other in 0..pages.size {
    period = places.period(season, other)
    if period.start <= from.at and to.at < period.until {
      other == page and given == 0 and turned == 0
    }
  }

  pages[page].add(part_of(found, turned, travel), pumped - given, pumped)
}

spec fn is_piece(from: Int, to: Int, travel: Int) -> Bool {
  if travel == 0 { return from == 0 and to == 0 }
  if travel > 0 {
    0 <= from <= to <= travel and from < travel
  } else {
    travel <= to <= from <= 0 and travel < from
  }
}

// The piece of a route between two amounts of travel from its start.
fn part_of(found: Route, from: Int, to: Int) -> Route {
  claim if found is :swept(whole) and is_piece(from, to, whole.travel) {
    result is :swept(piece) and every first: Int {
      every last: Int {
        if 0 <= first < last <= 36_000 and wedges.passes_over(piece, first, last) {
          wedges.passes_over(whole, first, last)
        }
      }
    }
  }

  :swept(sweep) = found else return found

  // A piece too short to measure mustn't become a stall, which on an edge would water the clockwise
  // wedge even if the arm was leaving it behind.
  travel = if to == from { sweep.travel.sign() } else { to - from }
  :swept(Sweep { ..sweep, start: (sweep.start + from).floor_mod(full_turn), travel })
}

// Books this page's share of a step that pumped `whole` in all.
fn Page.add(edit self, found: Route, share: Gallons, whole: Gallons) {
  proved require share <= whole
  claim @placed.gallons.sum()
    == (old @placed).gallons.sum() + if found is :swept(_) { share } else { 0 }
  claim @unplaced == old @unplaced + if found is :swept(_) { 0 } else { share }

  match found {
    :swept(sweep) => @placed.spread(sweep, share)
    :unknown(_) => {}
    :missed(_, none) => @has_missed_flow.fill(true)
    :missed(_, some(path)) => for wedge in 0..@has_missed_flow.size {
      if @placed.is_crossed(wedge, path) { @has_missed_flow[wedge] = true }
    }
  }

  if found is not :swept(_) {
    @unplaced += share
    @doubtful += whole
  }
}

// A step with an unknown route is only worth listing if it had water.
fn reason_to_list(found: Route, gallons: Int) -> Reason? {
  match found {
    :unknown(doubt) if gallons > 0 => :unknown(doubt)
    :missed(cause, _) => :missed(cause)
    :swept(_) | :unknown(_) => none
  }
}

// Joins a stretch to the last one if it carries on from it, so that one outage is listed once.
fn add_stretch(edit stretches: List<Stretch>, next: Stretch) {
  if stretches.last() is some(last) and last.to == next.from and last.reason == next.reason {
    stretches[stretches.size - 1] = Stretch {
      ..last,
      to: next.to,
      gallons: last.gallons + next.gallons,
    }
  } else {
    stretches.push(next)
  }
}

pub fn Ledger.placed_gallons(self) -> Int {
  claim result == on_wedges(@pages)

  @pages.sum(page => page.placed.gallons.sum())
}

pub fn Ledger.unplaced_gallons(self) -> Int {
  claim result == unplaced(@pages)

  @pages.sum(page => page.unplaced)
}
