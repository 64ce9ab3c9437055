// Cuts a season into weeks, which run from Monday to Sunday.
import time
import ./readings { Instant }

pub const day_seconds = 24 * 3600
pub const week_seconds = 7 * day_seconds

// The time from a field's first reading to its last.
pub data Season { start: Instant, end: Instant } where start <= end

// The start of the Monday on or before the first reading. 1970 began on a Thursday.
pub fn Season.opening(self) -> Int {
  claim result <= @start < result + 604_800
  claim (result - 1_780_272_000).floor_mod(604_800) == 0  // That's Monday 2026-06-01.

  @start - (@start + 3 * day_seconds).floor_mod(week_seconds)
}

// A log that ends at midnight doesn't reach into the next day.
pub fn Season.last_second(self) -> Instant { max(@start, @end - 1) }

pub fn Season.week_count(self) -> Int { (@last_second() - @opening()) / week_seconds + 1 }

// The week, counted from 0, that holds an instant of the season. The last week holds its end too.
pub fn Season.week_of(self, at: Instant) -> Int {
  (min(at, @last_second()) - @opening()) / week_seconds
}

pub fn Season.week_start(self, week: Int) -> Int { @opening() + week * week_seconds }

// Whether the season has all of a week, from its Monday's midnight to the next's.
pub fn Season.covers(self, week: Int) -> Bool {
  @start <= @week_start(week) and @week_start(week + 1) <= @end
}

// The dates of a week that are in the season. Only the first and last weeks can have under seven.
pub fn Season.dates(self, week: Int) -> List<time.Date> {
  first = date_of(max(@week_start(week), @start))
  first.through(date_of(min(@week_start(week + 1) - 1, @last_second())))
}

pub fn date_of(at: Instant) -> time.Date { time.Date.from_day_number(at.floor_div(day_seconds)) }
