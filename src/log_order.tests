import ./logs { Gpm, hours_and_minutes, one_day, readings_of_a, totals }
import ./readings { Reading }
import ./samples { monday }

test "rows are sorted by time within each field" {
  found = readings_of_a([
    "A,2026-06-01T00:10:30,,CCW,20.9",
    "B,2026-06-01 00:05,1,forward,7",
    "A,2026-06-01 00:00,12.345678,Forward,10",
  ])

  expect found == [
    Reading { at: monday, angle: 1235, direction: :forward, total: 0 },
    Reading { at: monday + 630, angle: none, direction: :backward, total: 10 },
  ]
}

test "readings in the same minute are ordered by their meters" {
  found = readings_of_a(["A,2026-06-01 00:00,0,stopped,9", "A,2026-06-01 00:00,0,forward,4"])
  expect found.map(reading => (reading.direction, reading.total)) == [(:forward, 0), (:stopped, 5)]
}

test "of two rates in one minute the later holds, even if the log is newest first" {
  rows = [
    "A,2026-06-01 00:00,0,forward,,0",
    "A,2026-06-01 00:00,0,forward,,800",
    "A,2026-06-01 00:10,0,forward,,800",
  ]

  expect totals(rows) == [0, 0, 8000]
  expect totals(rows.reversed()) == [0, 0, 8000]
}

test "a row that's added out of order doesn't restart a pump that was shut off" {
  found = totals([
    "A,2026-06-01 01:00,0,forward,,800",
    "A,2026-06-01 01:30,2,forward,,800",
    "A,2026-06-01 02:00,5,forward,,800",
    "A,2026-06-01 02:00,5,stopped,,0",
    "A,2026-06-06 00:00,5,stopped,,0",
    "A,2026-06-01 00:00,0,stopped,,0",
  ])

  expect found == [0, 0, 24_000, 48_000, 48_000, 48_000]
}

test "a marked row is taken after the others of its minute, wherever it is in the file" {
  start = each(20, 7000)
  var rows: List<Text> = ["06:00,500,,", "07:00,530,,", "07:00,531,,", "08:00,{start + 7},,"]
  rows.insert(each(0..=4), "07:00,{start},,yes")
  if each(false, true) { rows.reverse() }
  expect totals(one_day(rows)) == [0, 30, 31, 31, 38]
}

test "marked rows in one minute are taken as they were logged, and not by their meters" {
  rows = ["06:00,500,,", "07:00,7000,,yes", "07:00,20,,yes", "08:00,9000,,"]
  expect totals(one_day(rows)) == [0, 0, 0, 8980]
  expect totals(one_day(rows.reversed())) == [0, 0, 0, 8980]
}

// Three hours from a logger, which logs two rates on each hour. Downloads are pasted into the file
// in the order of `place`.
data Download { hours: [(Gpm, Gpm); 3], place: u8 }
type Downloads = List<Download> where 1 <= it.size <= 4

test "the same water is pumped however a log's downloads are pasted together" (
  downloads: Downloads,
  is_reversed: Bool,
  first_row_place: u8,
) {
  // A row for the start of the season is added by hand.
  var pieces: List<(u8, List<Text>)> = [(first_row_place, ["A,2026-06-01 00:00,0,stopped,,0"])]
  var pumped: List<Int> = [0], hour = 0, total = 0, running = 0
  for download in downloads {
    var rows = List<Text>()
    for (before, after) in download.hours {
      (hour, total) = (hour + 1, total + running * 60)
      for rate in [before, after] {
        rows.push("A,2026-06-01 {hours_and_minutes(hour * 60)},0,stopped,,{rate}")
        pumped.push(total)
        running = rate
      }
    }

    if is_reversed { rows.reverse() }
    pieces.push((download.place, rows))
  }

  pieces.sort_by(piece => piece.0)
  lines = pieces.flat_map(piece => piece.1)
  expect totals(lines) == pumped
}
