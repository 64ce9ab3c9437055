// Cuts a season into periods, which are days, or weeks that run from Monday to Sunday.
import time
import ./readings { Instant }

pub const day_seconds = 24 * 3600

// The length of a period.
pub table Unit | seconds: Int {
  day          | day_seconds
  week         | 7 * day_seconds
}

// The time from a field's first reading to its last.
pub data Season { start: Instant, end: Instant, unit: Unit } where start <= end

// The start of the period that holds the first reading. 1970 began on a Thursday.
pub fn Season.opening(self) -> Int {
  spec length = if @unit == :week { 604_800 } else { 86_400 }
  claim result <= @start < result + length
  claim (result - 1_780_272_000).floor_mod(length) == 0  // That's Monday 2026-06-01.

  @start - (@start + 3 * day_seconds).floor_mod(@unit.seconds)
}

// A log that ends at midnight doesn't reach into the next day.
pub fn Season.last_second(self) -> Instant { max(@start, @end - 1) }

pub fn Season.period_count(self) -> Int { (@last_second() - @opening()) / @unit.seconds + 1 }

// The period, counted from 0, that holds an instant of the season. The last one holds its end too.
pub fn Season.period_of(self, at: Instant) -> Int {
  (min(at, @last_second()) - @opening()) / @unit.seconds
}

pub fn Season.period_start(self, period: Int) -> Int { @opening() + period * @unit.seconds }

// Whether the season has all of a period, from its first midnight to the next period's.
pub fn Season.covers(self, period: Int) -> Bool {
  @start <= @period_start(period) and @period_start(period + 1) <= @end
}

// The dates of a period that are in the season. Only the first and last weeks can have under seven.
pub fn Season.dates(self, period: Int) -> List<time.Date> {
  first = date_of(max(@period_start(period), @start))
  first.through(date_of(min(@period_start(period + 1) - 1, @last_second())))
}

pub fn date_of(at: Instant) -> time.Date { time.Date.from_day_number(at.floor_div(day_seconds)) }
