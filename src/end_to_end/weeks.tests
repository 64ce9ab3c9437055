// The weekly tables, their marks, and which weeks are whole.
import server/scenarios { CommandResult }
import ../main { Files, refused }
import ./farms { cotton_circles, moved_and_parked, three_weeks }

test "a week's table sets each wedge against the need" with scenarios {
  expected = """
    == Home, 2026-06-01 to 2026-06-07 ==
    Need 1.00 in, rain 0.20 in. Gallons: 3,500,000 on wedges, 0 unplaced.

    Wedge      Gallons  Irrigation  With rain  Vs need
    000-090  1,700,000        2.41       2.61    +1.61  soaked
    090-180    600,000        0.85       1.05    +0.05
    180-270    600,000        0.85       1.05    +0.05
    270-360    600,000        0.85       1.05    +0.05

    Driest   Span         Irrigation  With rain  Vs need
    090-180  600-1200 ft        0.76       0.96    -0.04

    Most soaked  Span      Irrigation  With rain  Vs need
    000-090      0-600 ft        3.22       3.42    +2.42  soaked

    """
  expect three_weeks.run("weeks farm --week 2026-06-07 --top 1 --gap 10h")
    == CommandResult { stdout: expected }
  expect three_weeks.run("weeks farm").stdout.count("== Home") == 3
  expect three_weeks.run("weeks farm --week 2026-05-31")
    == refused(1, "log.csv doesn't reach that week")
}

test "unplaced water adds no depth, but puts a shortage in doubt" with scenarios {
  report = three_weeks.run("weeks farm --week 2026-06-15").stdout
  expect report.contains("Gallons: 0 on wedges, 1,600,001 unplaced.")
  expect report.contains("180-270        0        0.00       0.00    -1.00  short?\n")
}

test "rain and all of the unplaced water count together toward clearing a place" with scenarios {
  // With 0.20 of rain, a wedge needs 0.70 more to be within the tolerance, which rounds up from
  // 489,991 gallons. The outer span needs 551,240.
  (unplaced, wedge_mark, span_mark) = each(
    (489_000, "short", "short"),
    (491_000, "short?", "short"),
    (550_000, "short?", "short"),
    (552_000, "short?", "short?"),
  )

  start = "field,time,angle,direction,meter\nHome,2026-06-01 00:00,0,cw,0\n"
  files = Files { ..three_weeks, log: "{start}Home,2026-06-08 00:00,0,cw,{unplaced}" }
  report = files.run("weeks farm").stdout
  expect report.contains("000-090        0        0.00       0.20    -0.80  {wedge_mark}\n")
  expect report.contains("600-1200 ft        0.00       0.20    -0.80  {span_mark}\n")
  expect files.run("season farm").stdout.contains("1 of 1") == (span_mark == "short")
}

test "a gap's water may all have fallen in any one of its weeks" with scenarios {
  // The arm may have made one lap on the first weekend, which would put 1.06 inches on each wedge.
  log = """
    field,time,angle,direction,meter
    Home,2026-06-01 00:00,0,stopped,0
    Home,2026-06-06 00:00,0,forward,0
    Home,2026-06-20 00:00,0,stopped,3000000
    Home,2026-06-29 00:00,0,stopped,3000000
    """
  files = Files { ..three_weeks, log }
  first_week = files.run("weeks farm --week 2026-06-01").stdout
  expect first_week.contains("Gallons: 0 on wedges, 428,571 unplaced.")
  expect first_week.contains("180-270        0        0.00       0.20    -0.80  short?\n")

  // Only the fourth week, which the gap doesn't reach, is known to have been short.
  ranking = files.run("season farm --top 1").stdout
  expect ranking.contains("Home   000-090  0-600 ft  1 of 4          1.00\n")
  expect ranking.contains("unplaced water leaves 3 weeks in doubt")
}

test "part of a week has that part of the need" with scenarios {
  files = Files {
    ..three_weeks,
    log: "{three_weeks.log}\nHome,2026-06-23 08:00,200,stopped,7000001",
  }

  expect files.run("weeks farm --week 2026-06-28").stdout
    .starts_with("== Home, 2026-06-22 to 2026-06-23 (part of a week) ==\nNeed 0.29 in,")
}

test "a week whose log begins late on Monday is part of a week, with the same need and marks"
    with scenarios {
  log = """
    field,time,angle,direction,meter
    Late,2026-07-06 06:00,0,forward,0
    Late,2026-07-06 07:00,5,stopped,48000
    Late,2026-07-13 00:00,5,stopped,48000
    """
  expected = """
    == Late, 2026-07-06 to 2026-07-12 (part of a week) ==
    Need 1.40 in, rain 0.00 in. Gallons: 48,000 on wedges, 0 unplaced.

    Wedge    Gallons  Irrigation  With rain  Vs need
    000-180   48,000        0.03       0.03    -1.37  short
    180-360        0        0.00       0.00    -1.40  short

    Driest   Span       Irrigation  With rain  Vs need
    180-360  0-1320 ft        0.00       0.00    -1.40  short
    000-180  0-1320 ft        0.03       0.03    -1.37  short

    Most soaked  Span       Irrigation  With rain  Vs need
    000-180      0-1320 ft        0.03       0.03    -1.37  short
    180-360      0-1320 ft        0.00       0.00    -1.40  short

    """
  files = cotton_circles(log, 180)
  expect files.run("weeks farm") == CommandResult { stdout: expected }
}

test "a week isn't ranked if the log ends before its Sunday does" with scenarios {
  log = moved_and_parked + "\n" + """
    Early,2026-07-06 00:00,359,stopped,0
    Early,2026-07-08 06:00,1,forward,800
    Early,2026-07-08 07:00,6,stopped,0
    Early,2026-07-12 23:00,6,stopped,0
    """
  expected = """
    == Moved, whole season ==
    Need 1.40 in, rain 0.00 in.

    Wedge    Gallons  Irrigation  With rain  Vs need
    000-180   48,000        0.03       0.03    -1.37
    180-360        0        0.00       0.00    -1.40

    Span       Irrigation  With rain  Vs need
    0-1320 ft        0.01       0.01    -1.39

    == Parked, whole season ==
    Need 1.40 in, rain 0.00 in.

    Wedge    Gallons  Irrigation  With rain  Vs need
    000-180   48,000        0.03       0.03    -1.37
    180-360        0        0.00       0.00    -1.40

    Span       Irrigation  With rain  Vs need
    0-1320 ft        0.01       0.01    -1.39

    == Early, whole season ==
    Need 1.40 in, rain 0.00 in.

    Wedge    Gallons  Irrigation  With rain  Vs need
    000-180   48,000        0.03       0.03    -1.37
    180-360        0        0.00       0.00    -1.40

    Span       Irrigation  With rain  Vs need
    0-1320 ft        0.01       0.01    -1.39

    == Gallons ==
    Field   From              To                On wedges  Unplaced  Metered
    Moved   2026-07-06 00:00  2026-07-13 00:00     48,000         0   48,000
    Parked  2026-07-06 00:00  2026-07-13 00:00     48,000         0   48,000
    Early   2026-07-06 00:00  2026-07-12 23:00     48,000         0   48,000

    == Most often short ==
    Field   Wedge    Span        Weeks  Inches short
    Parked  180-360  0-1320 ft  1 of 1          1.40
    Parked  000-180  0-1320 ft  1 of 1          1.37
    Moved may have been short in more places: unplaced water leaves 1 week in doubt.
    Early isn't ranked, since its log has no whole week from Monday to Sunday.

    == Most often soaked ==
    None.

    """
  files = cotton_circles(log, 180)
  expect files.run("season farm") == CommandResult { stdout: expected }
}

test "a log with no whole week ranks nothing, and says why" with scenarios {
  files = Files { ..three_weeks, log: three_weeks.log.lines()[..4].join("\n") }
  expect files.run("season farm").stdout.contains("None.\nHome isn't ranked")
}

test "--week, --top and --tolerance work together, in a week whose need changes" with scenarios {
  files = Files {
    fields: "field,crop,gauge,wedge_degrees,fastest_turn_hours\nHome,cotton,barn,90,4",
    spans: """
      field,from_feet,to_feet,gpm
      Home,0,150,100
      Home,150,300,200
      """,
    log: """
      field,time,angle,direction,meter
      Home,2026-06-01 00:00,0,stopped,0
      Home,2026-06-09 06:00,0,forward,0
      Home,2026-06-09 07:00,90,forward,33000
      Home,2026-06-09 08:00,180,forward,57000
      Home,2026-06-09 09:00,270,forward,63000
      Home,2026-06-09 10:00,0,forward,111000
      Home,2026-06-09 10:30,,stopped,123000
      Home,2026-06-15 00:00,0,stopped,123000
      """,
    rain: """
      gauge,date,inches
      barn,2026-06-07,1.00
      barn,2026-06-14,0.20
      """,
    need: """
      crop,from,inches_per_week
      cotton,2026-06-01,0.70
      cotton,2026-06-11,1.40
      """,
  }

  expected = """
    == Home, 2026-06-08 to 2026-06-14 ==
    Need 1.10 in, rain 0.20 in. Gallons: 111,000 on wedges, 12,000 unplaced.

    Wedge    Gallons  Irrigation  With rain  Vs need
    000-090   33,000        0.75       0.95    -0.15
    090-180   24,000        0.54       0.74    -0.36  short?
    180-270    6,000        0.14       0.34    -0.76  short
    270-360   48,000        1.09       1.29    +0.19

    Driest   Span        Irrigation  With rain  Vs need
    180-270  150-300 ft        0.12       0.32    -0.78  short
    180-270  0-150 ft          0.18       0.38    -0.72  short

    Most soaked  Span      Irrigation  With rain  Vs need
    270-360      0-150 ft        1.45       1.65    +0.55  soaked
    000-090      0-150 ft        1.00       1.20    +0.10

    """
  expect files.run("weeks farm --week 2026-06-10 --top 2 --tolerance 20")
    == CommandResult { stdout: expected }
}
