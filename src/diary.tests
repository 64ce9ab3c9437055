import ./logs
import ./need
import ./rain
import ./readings { Logbook, Reading }
import ./samples

// A field of four wedges and one span, on each of which 8,531 gallons make a hundredth of an inch.
// Its cotton needs an inch a week, and its arm is too slow to lap in a day.
fn first_wedge(log_rows: Str, rain_rows: Str = "barn,2026-01-01,0") -> List<Day> {
  known = samples.fields_named(["A"])
  pivot = Pivot {
    field: Field { ..known.values()[0], fastest_turn: 72 * 3600 },
    arm: arm.read("field,from_feet,to_feet,gpm\nA,0,1320,800", known).values()[0],
    log: logs.read("field,time,angle,direction,meter\n{log_rows}", known).values()[0],
    rain: rain.read("gauge,date,inches\n{rain_rows}", known).values()[0],
    need: need.read("crop,from,inches_per_week\ncotton,2026-01-01,1", known).values()[0],
  }

  Diary(pivot, Soil { holds: 1, start: 1 }, 24h).days(Patch { wedge: 0, span: pivot.arm.spans[0] })
}

test "rounding never builds up in irrigation, rain or need" {
  log = List.filled_by(8, day => "A,2026-06-0{day + 1} 00:00,0,stopped,{day * 3500}\n")
  showers = List.filled_by(7, day => "barn,2026-06-0{day + 1},0.006\n")
  days = first_wedge(log.join(""), showers.join(""))
  expect days.map(day => day.irrigation.units) == [0, 1, 0, 1, 0, 0, 1]
  expect days.map(day => day.rain.units) == [1, 0, 1, 0, 1, 1, 0]
  expect days.map(day => day.need.units) == [14, 15, 14, 14, 14, 15, 14]
}

test "a date that's only partly covered has its irrigation and rain, but no need" {
  days = first_wedge(
    """
      A,2026-06-01 00:01,0,stopped,0
      A,2026-06-02 00:00,0,stopped,85310
      A,2026-06-03 00:00,0,stopped,85310
      A,2026-06-03 23:59,0,stopped,255930
      """,
    "barn,2026-05-31,9\nbarn,2026-06-01,0.3\nbarn,2026-06-03,0.4\nbarn,2026-06-04,9",
  )

  expect days == [
    Day { irrigation: 0.10, rain: 0.30, need: 0 },
    Day { irrigation: 0, rain: 0, need: 0.14 },
    Day { irrigation: 0.20, rain: 0.40, need: 0 },
  ]
}

test "a day's unplaced steps are added up whole, and then rounded up" {
  days = first_wedge("""
    A,2026-06-01 22:00,,stopped,0
    A,2026-06-01 23:00,,stopped,100
    A,2026-06-02 01:00,,stopped,200
    A,2026-06-03 00:00,,stopped,8700
    A,2026-06-04 00:00,,stopped,8700
    """)

  expect days.map(day => day.doubtful) == [0.01, 0.02, 0]
  expect days.all(day => day.irrigation == 0)
}

test "a single reading makes one day, with no need" {
  expect first_wedge("A,2026-06-01 00:00,0,stopped,0") == [Day { irrigation: 0, rain: 0, need: 0 }]
}

test "the fullest meter in doubt on the smallest patch, for the longest season, doesn't overflow" {
  known = samples.fields_named(["A"])
  first = Reading { at: 0, angle: 0, direction: :forward, total: 0 }
  var log = Logbook.new(first)
  expect log.add(Reading { ..first, at: 366 * calendar.day_seconds, total: 999_999_999_999 })
  pivot = Pivot {
    field: Field { ..known.values()[0], wedge_degrees: 1 },
    arm: arm.read("field,from_feet,to_feet,gpm\nA,0,1,1", known).values()[0],
    log,
    rain: rain.Rain(),
    need: need.read("crop,from,inches_per_week\ncotton,1970-01-01,98", known).values()[0],
  }

  diary = Diary(pivot, Soil { holds: 100, start: 0 }, 90m)
  books = diary.checkbook(Patch { wedge: 0, span: pivot.arm.spans[0] })
  expect (books.placed.total.unmet, books.hopeful.total.unmet) == (5124, 0)
}
