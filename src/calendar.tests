fn season(start: Str, end: Str) -> Season {
  Season { start: instant("{start}:00Z"), end: instant("{end}:00Z") }
}

fn instant(text: Str) -> Instant { (time.parse(text) else panic("that's a time")).seconds() }

fn weeks(season: Season) -> List<Text> {
  List.filled_by(season.week_count(), week => {
    dates = season.dates(week)
    "{dates[0]}+{dates.size}"
  })
}

test "weeks begin on Monday, and the first and last may be partial" {
  expect weeks(season("2026-06-04T09:00", "2026-06-16T00:01"))
    == ["2026-06-04+4", "2026-06-08+7", "2026-06-15+2"]
}

test "a log that ends as Monday begins doesn't open another week" {
  expect weeks(season("2026-06-01T00:00", "2026-06-08T00:00")) == ["2026-06-01+7"]
}

test "a week isn't covered if a minute of it is missing" {
  expect season("2026-06-01T00:00", "2026-06-08T00:00").covers(0)
  expect not season("2026-06-01T00:01", "2026-06-08T00:01").covers(each(0, 1))
  expect not season("2026-06-01T00:00", "2026-06-07T23:59").covers(0)
  expect season("2026-05-31T23:59", "2026-06-08T00:01").covers(1)
}

test "a single reading makes a season of one day" {
  expect weeks(season("2026-06-01T00:00", "2026-06-01T00:00")) == ["2026-06-01+1"]
}

test "weeks are right before 1970" {
  expect weeks(season("1969-12-28T23:00", "1970-01-01T01:00")) == ["1969-12-28+1", "1969-12-29+4"]
}
