// Water that may have fallen though the log didn't count it. The four kinds come in turn: a move in
// a gap at 0 gpm, a pump's start, a change of meter and a stuck meter.
import server/scenarios { CommandResult }
import ../main { Files }
import ./farms { changed_meter, cotton_circles, fields_header, moved_and_parked, spans_header }

test "balance names each of the four kinds of missed flow" with scenarios {
  files = Files {
    fields: """
      field,crop,gauge,wedge_degrees,fastest_turn_hours
      Home,cotton,,90,18
      Rates,cotton,,90,18
      """,
    spans: """
      field,from_feet,to_feet,gpm
      Home,0,1320,800
      Rates,0,1320,800
      """,
    log: """
      field,time,angle,direction,meter,gpm,new_meter
      Home,2026-06-01 00:00,0,forward,1000,800,
      Home,2026-06-01 01:00,,forward,1000,800,
      Home,2026-06-01 02:00,10,forward,50,800,yes
      Home,2026-06-01 03:00,15,forward,48050,800,
      Rates,2026-06-01 00:00,0,stopped,,0,
      Rates,2026-06-01 01:00,100,forward,,800,
      Rates,2026-06-01 02:00,105,stopped,,0,
      Rates,2026-06-01 04:00,200,forward,,800,
      """,
    need: "crop,from,inches_per_week\ncotton,2026-06-01,1.12",
  }

  expected = """
    == Gallons ==
    Field  From              To                On wedges  Unplaced  Metered
    Home   2026-06-01 00:00  2026-06-01 03:00     48,000         0   48,000
    Rates  2026-06-01 00:00  2026-06-01 04:00     48,000         0   48,000

    == Unplaced water ==
    Field  From              To                Why                                             Gallons
    Home   2026-06-01 00:00  2026-06-01 01:00  the meter stood still while the pump ran        unknown
    Home   2026-06-01 01:00  2026-06-01 02:00  the meter was changed while the pivot ran       unknown
    Rates  2026-06-01 00:00  2026-06-01 01:00  the pump started between two readings           unknown
    Rates  2026-06-01 02:00  2026-06-01 04:00  the arm moved during a gap with no flow logged  unknown

    """
  expect files.run("balance farm") == CommandResult { stdout: expected }
}

test "a gap in which the arm moved with no flow logged is listed, with unknown gallons"
    with scenarios {
  expected = """
    == Gallons ==
    Field   From              To                On wedges  Unplaced  Metered
    Moved   2026-07-06 00:00  2026-07-13 00:00     48,000         0   48,000
    Parked  2026-07-06 00:00  2026-07-13 00:00     48,000         0   48,000

    == Unplaced water ==
    Field  From              To                Why                                             Gallons
    Moved  2026-07-06 00:00  2026-07-08 06:00  the arm moved during a gap with no flow logged  unknown

    """
  files = cotton_circles(moved_and_parked, 180)
  expect files.run("balance farm") == CommandResult { stdout: expected }
}

test "ground that a log of rates missed being watered isn't ranked short" with scenarios {
  files = cotton_circles(moved_and_parked, 180)
  season = files.printed("season farm")
  expect not season.any(line => line.starts_with("Moved") and line.contains("1 of 1"))
  expect season.has(
    "Moved may have been short in more places: unplaced water leaves 1 week in doubt."
  )
  expect files.printed("weeks farm --field Moved").has("180-360 0 0.00 0.00 -1.40 short?")
  expect files.printed("weeks farm --field Parked").has("180-360 0 0.00 0.00 -1.40 short")
}

test "flow is only missed in a gap from 0 gpm, with no meter, and over 2 degrees" with scenarios {
  (first, last, is_missed) = each(
    ("359,stopped,,0", "01:31,1.01,stopped,,0", true),
    ("359,stopped,,0", "01:31,1,stopped,,0", false),
    ("1,ccw,,0", "01:31,358.99,ccw,,800", true),
    ("0,cw,,0", "01:31,170,cw,,0", true),
    ("0,cw,,0", "01:30,20,cw,,800", false),
    ("0,cw,,0.001", "01:31,20,cw,,0", false),
    ("0,cw,5,0", "01:31,20,cw,5,800", false),
    (",cw,,0", "01:31,20,cw,,800", false),
    ("0,cw,,0", "01:31,,cw,,800", false),
  )

  header = "field,time,angle,direction,meter,gpm"
  files = cotton_circles("{header}\nHome,2026-07-06 00:00,{first}\nHome,2026-07-06 {last}", 180)
  listed =
    "Home 2026-07-06 00:00 2026-07-06 01:31 the arm moved during a gap with no flow logged unknown"
  expect files.printed("balance farm").last() == if is_missed { listed } else { "None." }
  expect files.printed("weeks farm").has("180-360 0 0.00 0.00 -0.20 short?") == is_missed
}

test "gaps with missed flow are joined, listed in time, and doubt only their own weeks"
    with scenarios {
  log = """
    field,time,angle,direction,gpm
    Home,2026-07-06 00:00,,stopped,10
    Home,2026-07-06 01:00,0,stopped,0
    Home,2026-07-13 00:00,0,stopped,0
    Home,2026-07-15 00:00,90,stopped,0
    Home,2026-07-27 00:00,20,stopped,10
    Home,2026-07-27 01:00,,stopped,0
    Home,2026-08-03 00:00,20,stopped,0
    """
  files = cotton_circles(log, 360)
  expect files.printed("balance farm")[5..] == [
    "Home 2026-07-06 00:00 2026-07-06 01:00 a reading has no angle 600",
    "Home 2026-07-13 00:00 2026-07-27 00:00 the arm moved during a gap with no flow logged unknown",
    "Home 2026-07-27 00:00 2026-07-27 01:00 a reading has no angle 600",
  ]

  rows = files.printed("weeks farm").filter(line => line.starts_with("000-360 0 "))
  expect rows.map(row => row.ends_with("short?")) == [false, true, true, false]
  expect files.run("season farm").stdout.contains("leaves 2 weeks in doubt")
}

// The pivot starts just after the first row. It hurries through its third wedge, which is short.
const late_start = Files {
  fields: """
    field,crop,gauge,wedge_degrees,fastest_turn_hours,soil_inches,start_inches
    Home,cotton,,90,4,1.12,0.30
    """,
  spans: "field,from_feet,to_feet,gpm\nHome,0,300,400",
  log: """
    field,time,angle,direction,gpm
    Home,2026-06-01 00:00,0,stopped,0
    Home,2026-06-01 01:00,45,forward,400
    Home,2026-06-01 02:00,90,forward,400
    Home,2026-06-01 03:00,135,forward,400
    Home,2026-06-01 04:00,180,forward,400
    Home,2026-06-01 05:00,270,forward,400
    Home,2026-06-01 06:00,315,forward,400
    Home,2026-06-01 07:00,0,stopped,0
    Home,2026-06-08 00:00,0,stopped,0
    """,
  need: "crop,from,inches_per_week\ncotton,2026-06-01,1.12",
}

test "a pump that starts between two rates puts just the wedge that it passed over in doubt"
    with scenarios {
  balance = """
    == Gallons ==
    Field  From              To                On wedges  Unplaced  Metered
    Home   2026-06-01 00:00  2026-06-08 00:00    144,000         0  144,000

    == Unplaced water ==
    Field  From              To                Why                                    Gallons
    Home   2026-06-01 00:00  2026-06-01 01:00  the pump started between two readings  unknown

    """
  season = """
    == Home, whole season ==
    Need 1.12 in, rain 0.00 in.

    Wedge    Gallons  Irrigation  With rain  Vs need
    000-090   24,000        0.54       0.54    -0.58
    090-180   48,000        1.09       1.09    -0.03
    180-270   24,000        0.54       0.54    -0.58
    270-360   48,000        1.09       1.09    -0.03

    Span      Irrigation  With rain  Vs need
    0-300 ft        0.82       0.82    -0.30

    == Gallons ==
    Field  From              To                On wedges  Unplaced  Metered
    Home   2026-06-01 00:00  2026-06-08 00:00    144,000         0  144,000

    == Most often short ==
    Field  Wedge    Span       Weeks  Inches short
    Home   180-270  0-300 ft  1 of 1          0.58
    Home may have been short in more places: unplaced water leaves 1 week in doubt.

    == Most often soaked ==
    None.

    """
  soil = """
    == Home, soil water, 2026-06-01 to 2026-06-07 ==
    Holds 1.12 in, began with 0.30 in. Need 1.12 in, rain 0.00 in.

    Unmet     0-300 ft
    000-090  0.00-0.28
    090-180       0.00
    180-270       0.28
    270-360       0.00

    Drained  0-300 ft
    000-090      0.00
    090-180      0.11
    180-270      0.00
    270-360      0.11

    Left      0-300 ft
    000-090  0.00-0.16
    090-180       0.16
    180-270       0.00
    270-360       0.16

    == Ran dry ==
    Field  Wedge    Span      Days  Inches unmet
    Home   180-270  0-300 ft     2          0.28
    Home may have run dry in more places.

    """
  expect late_start.run("season farm") == CommandResult { stdout: season }
  expect late_start.run("soil farm") == CommandResult { stdout: soil }
  expect late_start.run("balance farm") == CommandResult { stdout: balance }
}

test "a start past Sunday midnight doubts its wedges in both weeks, or all if its path is unknown"
    with scenarios {
  (angle, doubted) = each(
    ("0", [false, false, false, true]),
    ("0.01", [true, false, false, true]),
    ("270", [false, false, false, true]),
    ("100", [true, true, true, true]),
  )

  log = """
    field,time,angle,direction,gpm
    Home,2026-07-12 23:30,350,stopped,0
    Home,2026-07-13 00:30,{angle},forward,400
    """
  files = Files { ..late_start, log }
  rows =
    files.printed("weeks farm").filter(line => line.get(3) == '-' and not line.contains(" ft "))
  expect rows.map(row => row.ends_with("short?")) == [doubted, doubted].flat_map(week => week)
  expect files.printed("balance farm").last()
    == "Home 2026-07-12 23:30 2026-07-13 00:30 the pump started between two readings unknown"
}

test "a pump that starts from a blank angle raises no doubt" with scenarios {
  files = Files {
    fields: "field,crop,gauge,wedge_degrees,fastest_turn_hours\nHome,cotton,,360,18",
    spans: "field,from_feet,to_feet,gpm\nHome,0,300,800",
    log: """
      field,time,angle,direction,gpm
      Home,2026-06-01 00:00,,stopped,0
      Home,2026-06-01 01:00,5,forward,800
      Home,2026-06-01 02:00,10,forward,800
      Home,2026-06-01 03:00,15,stopped,0
      Home,2026-06-08 00:00,15,stopped,0
      """,
    need: "crop,from,inches_per_week\ncotton,2026-06-01,1.12",
  }

  expected = """
    == Home, 2026-06-01 to 2026-06-07 ==
    Need 1.12 in, rain 0.00 in. Gallons: 96,000 on wedges, 0 unplaced.

    Wedge    Gallons  Irrigation  With rain  Vs need
    000-360   96,000        0.54       0.54    -0.58  short

    Driest   Span      Irrigation  With rain  Vs need
    000-360  0-300 ft        0.54       0.54    -0.58  short

    Most soaked  Span      Irrigation  With rain  Vs need
    000-360      0-300 ft        0.54       0.54    -0.58  short

    """
  expect files.run("weeks farm") == CommandResult { stdout: expected }
}

test "ground that was watered between two meters isn't ranked short or dry" with scenarios {
  // The arm makes one even lap, but no meter counts the third quarter of it.
  log = """
    field,time,angle,direction,meter,new_meter
    Home,2026-06-01 00:00,0,stopped,500000,
    Home,2026-06-04 06:00,0,forward,500000,
    Home,2026-06-04 07:00,90,forward,548000,
    Home,2026-06-04 08:00,180,forward,596000,
    Home,2026-06-04 09:00,270,forward,7000000,yes
    Home,2026-06-04 10:00,0,stopped,7048000,
    Home,2026-06-08 00:00,0,stopped,7048000,
    """
  files = Files { ..changed_meter, log }
  expect files.printed("balance farm")[2..] == [
    "Home 2026-06-01 00:00 2026-06-08 00:00 144,000 0 144,000",
    "== Unplaced water ==",
    "Field From To Why Gallons",
    "Home 2026-06-04 08:00 2026-06-04 09:00 the meter was changed while the pivot ran unknown",
  ]
  expect files.printed("weeks farm").has("180-270 0 0.00 0.10 -1.02 short?")
  expect files.run("season farm").stdout.contains("== Most often short ==\nNone.\n")
  expect files.run("soil farm").stdout.contains("== Ran dry ==\nNone.\n")
}

// The arm makes one even lap, but the meter counts only the first and last quarters of it.
const stuck_meter = Files {
  ..late_start,
  log: """
    field,time,angle,direction,meter,gpm
    Home,2026-06-01 00:00,0,stopped,1000,0
    Home,2026-06-01 01:00,0,forward,1000,400
    Home,2026-06-01 02:00,45,forward,25000,400
    Home,2026-06-01 03:00,90,forward,49000,400
    Home,2026-06-01 04:00,135,forward,49000,400
    Home,2026-06-01 05:00,180,forward,49000,400
    Home,2026-06-01 06:00,225,forward,49000,400
    Home,2026-06-01 07:00,270,forward,49000,400
    Home,2026-06-01 08:00,315,forward,73000,400
    Home,2026-06-01 09:00,0,stopped,97000,0
    Home,2026-06-08 00:00,0,stopped,97000,0
    """,
}

test "ground that was watered while the meter stood still isn't ranked short or dry"
    with scenarios {
  season = """
    == Home, whole season ==
    Need 1.12 in, rain 0.00 in.

    Wedge    Gallons  Irrigation  With rain  Vs need
    000-090   48,000        1.09       1.09    -0.03
    090-180        0        0.00       0.00    -1.12
    180-270        0        0.00       0.00    -1.12
    270-360   48,000        1.09       1.09    -0.03

    Span      Irrigation  With rain  Vs need
    0-300 ft        0.54       0.54    -0.58

    == Gallons ==
    Field  From              To                On wedges  Unplaced  Metered
    Home   2026-06-01 00:00  2026-06-08 00:00     96,000         0   96,000

    == Most often short ==
    None.
    Home may have been short in more places: unplaced water leaves 1 week in doubt.

    == Most often soaked ==
    None.

    """
  expect stuck_meter.run("season farm") == CommandResult { stdout: season }
  expect stuck_meter.run("soil farm").stdout.contains("== Ran dry ==\nNone.\n")
}

test "a meter is stuck once it has missed over 5,000 gallons, and not if it counts in thousands"
    with scenarios {
  var log = stuck_meter.log + "\n"
  for minute in 0..=25 {
    start = "2026-06-01 00:{minute.zero_pad(2)},{F64(minute) / 2},forward"
    log.add("Ticks,{start},{minute * 400 / 1000 * 1000},400\n")
    if minute <= 7 { log.add("Edge,{start},0,1000\n") }
  }

  log.add("Trip,2026-06-01 00:00,0,forward,0,400\nTrip,2026-06-01 01:00,0,stopped,0,0\n")
  names = ["Home", "Ticks", "Edge", "Trip"]
  files = Files {
    fields: fields_header + names.map(name => "\n{name},cotton,,90,4").join(""),
    spans: spans_header + names.map(name => "\n{name},0,300,400").join(""),
    log,
  }

  expected = """
    == Gallons ==
    Field  From              To                On wedges  Unplaced  Metered
    Home   2026-06-01 00:00  2026-06-08 00:00     96,000         0   96,000
    Ticks  2026-06-01 00:00  2026-06-01 00:25     10,000         0   10,000
    Edge   2026-06-01 00:00  2026-06-01 00:07          0         0        0
    Trip   2026-06-01 00:00  2026-06-01 01:00          0         0        0

    == Unplaced water ==
    Field  From              To                Why                                       Gallons
    Home   2026-06-01 03:00  2026-06-01 07:00  the meter stood still while the pump ran  unknown
    Edge   2026-06-01 00:05  2026-06-01 00:07  the meter stood still while the pump ran  unknown

    """
  expect files.run("balance farm") == CommandResult { stdout: expected }
}

test "a stuck meter is the reason whatever else is wrong, unless the step is marked"
    with scenarios {
  log = """
    field,time,angle,direction,meter,gpm,new_meter
    Home,2026-07-06 00:00,0,forward,1000,800,
    Home,2026-07-06 01:00,,forward,1000,800,
    Home,2026-07-08 00:00,90,reverse,1000,800,
    Home,2026-07-08 01:00,80,reverse,1000,800,yes
    """
  files = cotton_circles(log, 90)
  expect files.printed("balance farm")[5..] == [
    "Home 2026-07-06 00:00 2026-07-08 00:00 the meter stood still while the pump ran unknown",
    "Home 2026-07-08 00:00 2026-07-08 01:00 the meter was changed while the pivot ran unknown",
  ]
}

test "a stuck meter's first 5,000 gallons raise no doubt in an earlier week" with scenarios {
  files = Files {
    fields: "field,crop,gauge,wedge_degrees,fastest_turn_hours\nHome,cotton,,360,18",
    spans: "field,from_feet,to_feet,gpm\nHome,0,300,400",
    log: """
      field,time,angle,direction,meter,gpm
      Home,2026-06-01 00:00,0,stopped,1000,0
      Home,2026-06-07 23:50,0,forward,1000,400
      Home,2026-06-08 00:00,1,forward,1000,400
      Home,2026-06-08 00:10,2,forward,1000,400
      Home,2026-06-08 00:10,2,stopped,1000,0
      Home,2026-06-15 00:00,2,stopped,1000,0
      """,
    need: "crop,from,inches_per_week\ncotton,2026-06-01,1.12",
  }

  expected = """
    == Home, whole season ==
    Need 2.24 in, rain 0.00 in.

    Wedge    Gallons  Irrigation  With rain  Vs need
    000-360        0        0.00       0.00    -2.24

    Span      Irrigation  With rain  Vs need
    0-300 ft        0.00       0.00    -2.24

    == Gallons ==
    Field  From              To                On wedges  Unplaced  Metered
    Home   2026-06-01 00:00  2026-06-15 00:00          0         0        0

    == Most often short ==
    Field  Wedge    Span       Weeks  Inches short
    Home   000-360  0-300 ft  1 of 2          1.12
    Home may have been short in more places: unplaced water leaves 1 week in doubt.

    == Most often soaked ==
    None.

    """
  expect files.run("season farm") == CommandResult { stdout: expected }
}
