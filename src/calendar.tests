fn season(start: Str, end: Str, unit: Unit = :week) -> Season {
  Season { start: instant("{start}:00Z"), end: instant("{end}:00Z"), unit }
}

fn instant(text: Str) -> Instant { (time.parse(text) else panic("that's a time")).seconds() }

fn periods(season: Season) -> List<Text> {
  List.filled_by(season.period_count(), period => {
    dates = season.dates(period)
    "{dates[0]}+{dates.size}"
  })
}

test "weeks begin on Monday, and the first and last may be partial" {
  expect periods(season("2026-06-04T09:00", "2026-06-16T00:01"))
    == ["2026-06-04+4", "2026-06-08+7", "2026-06-15+2"]
}

test "a log that ends as Monday begins doesn't open another week" {
  expect periods(season("2026-06-01T00:00", "2026-06-08T00:00")) == ["2026-06-01+7"]
}

test "a week isn't covered if a minute of it is missing" {
  expect season("2026-06-01T00:00", "2026-06-08T00:00").covers(0)
  expect not season("2026-06-01T00:01", "2026-06-08T00:01").covers(each(0, 1))
  expect not season("2026-06-01T00:00", "2026-06-07T23:59").covers(0)
  expect season("2026-05-31T23:59", "2026-06-08T00:01").covers(1)
}

test "a single reading makes a season of one day" {
  expect periods(season("2026-06-01T00:00", "2026-06-01T00:00")) == ["2026-06-01+1"]
}

test "weeks are right before 1970" {
  expect periods(season("1969-12-28T23:00", "1970-01-01T01:00")) == ["1969-12-28+1", "1969-12-29+4"]
}

test "days run from midnight, and the first and last may be partial" {
  days = season("1969-12-30T23:59", "1970-01-02T00:01", :day)
  expect periods(days) == ["1969-12-30+1", "1969-12-31+1", "1970-01-01+1", "1970-01-02+1"]
  expect List.filled_by(4, day => days.covers(day)) == [false, true, true, false]
}

test "a log that ends at midnight doesn't open another day" {
  expect periods(season("2026-06-03T00:00", "2026-06-04T00:00", :day)) == ["2026-06-03+1"]
}
