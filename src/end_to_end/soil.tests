// The soil report, and one patch's checkbook.
import server/scenarios { CommandResult }
import ../main { Files, refused }
import ./farms { fields_header }

test "soil carries water through a five-day lap, so only a weak patch runs dry" with scenarios {
  files = Files {
    fields: """
      field,crop,gauge,wedge_degrees,fastest_turn_hours,soil_inches
      Home,cotton,,90,72,1.25
      """,
    spans: "field,from_feet,to_feet,gpm\nHome,0,660,200\nHome,660,1320,450",
    log: """
      field,time,angle,direction,meter
      Home,2026-07-06 00:00,0,forward,0
      Home,2026-07-06 12:00,36,forward,348000
      Home,2026-07-07 12:00,108,forward,1044000
      Home,2026-07-08 12:00,180,forward,1740000
      Home,2026-07-09 12:00,252,forward,2436000
      Home,2026-07-10 12:00,324,forward,3132000
      Home,2026-07-11 12:00,36,forward,3828000
      Home,2026-07-12 12:00,108,forward,4524000
      Home,2026-07-13 12:00,180,forward,5220000
      Home,2026-07-14 12:00,252,forward,5916000
      Home,2026-07-15 12:00,324,forward,6612000
      Home,2026-07-16 12:00,36,forward,7308000
      Home,2026-07-17 12:00,108,forward,8004000
      Home,2026-07-18 12:00,180,forward,8700000
      Home,2026-07-19 12:00,252,forward,9396000
      Home,2026-07-20 00:00,288,forward,9744000
      """,
  }

  expected = """
    == Home, soil water, 2026-07-06 to 2026-07-19 ==
    Holds 1.25 in, began with 1.25 in. Need 3.50 in, rain 0.00 in.

    Unmet    0-660 ft  660-1320 ft
    000-090      0.00         0.00
    090-180      0.00         0.00
    180-270      0.00         0.00
    270-360      0.00         0.18

    Drained  0-660 ft  660-1320 ft
    000-090      0.77         0.50
    090-180      0.52         0.19
    180-270      0.27         0.00
    270-360      0.01         0.00

    Left     0-660 ft  660-1320 ft
    000-090      0.75         0.07
    090-180      1.00         0.38
    180-270      1.25         0.57
    270-360      0.50         0.00

    == Ran dry ==
    Field  Wedge    Span         Days  Inches unmet
    Home   270-360  660-1320 ft     2          0.18

    """
  expect files.run("soil farm --gap 24h") == CommandResult { stdout: expected }
}

test "unplaced water gives a range, and a patch that it may have saved isn't ranked"
    with scenarios {
  files = Files {
    fields: """
      field,crop,gauge,wedge_degrees,fastest_turn_hours,soil_inches,start_inches
      Home,cotton,,90,18,1.00,0.40
      """,
    log: """
      field,time,angle,direction,meter
      Home,2026-07-06 00:00,0,forward,0
      Home,2026-07-06 06:00,60,forward,288000
      Home,2026-07-06 12:00,120,forward,576000
      Home,2026-07-06 12:00,120,stopped,576000
      Home,2026-07-07 23:00,120,stopped,576000
      Home,2026-07-07 23:00,120,forward,576000
      Home,2026-07-08 01:00,,stopped,672000
      Home,2026-07-10 00:00,140,stopped,672000
      """,
  }

  expected = """
    == Home, soil water, 2026-07-06 to 2026-07-09 ==
    Holds 1.00 in, began with 0.40 in. Need 1.00 in, rain 0.00 in.

    Unmet    0-1320 ft
    000-090  0.00-0.09
    090-180  0.19-0.43
    180-270  0.36-0.60
    270-360  0.36-0.60

    Drained  0-1320 ft
    000-090       0.00
    090-180       0.00
    180-270       0.00
    270-360       0.00

    Left     0-1320 ft
    000-090  0.00-0.15
    090-180       0.00
    180-270       0.00
    270-360       0.00

    == Ran dry ==
    Field  Wedge    Span       Days  Inches unmet
    Home   180-270  0-1320 ft   2-3     0.36-0.60
    Home   270-360  0-1320 ft   2-3     0.36-0.60
    Home   090-180  0-1320 ft   1-2     0.19-0.43
    Home may have run dry in more places.

    """
  expect files.run("soil farm --gap 6h") == CommandResult { stdout: expected }
}

const three_fields = Files {
  fields: """
    field,crop,gauge,wedge_degrees,fastest_turn_hours,arc_from,arc_to,soil_inches,start_inches
    Home,cotton,,180,18,,,0.50,
    Sand,cotton,,180,18,,,,
    Creek,cotton,,90,12,270,90,0.75,0
    """,
  spans: """
    field,from_feet,to_feet,gpm
    Home,0,1320,800
    Sand,0,1320,800
    Creek,0,900,400
    """,
  log: """
    field,time,angle,direction,meter
    Home,2026-07-06 00:00,0,stopped,0
    Home,2026-07-09 00:00,0,stopped,0
    Sand,2026-07-06 00:00,0,stopped,0
    Sand,2026-07-09 00:00,0,stopped,0
    Creek,2026-07-06 00:00,330,forward,0
    Creek,2026-07-06 01:30,0,forward,198000
    Creek,2026-07-06 03:00,30,forward,396000
    Creek,2026-07-06 04:30,60,forward,594000
    Creek,2026-07-06 04:30,60,stopped,594000
    Creek,2026-07-09 00:00,60,stopped,594000
    """,
}

const no_soil_warning = "wedges: Sand is left out, since fields.csv has no soil_inches for it\n"

test "soil ranks the patches of all fields, and leaves out a field with no soil" with scenarios {
  expected = """
    == Home, soil water, 2026-07-06 to 2026-07-08 ==
    Holds 0.50 in, began with 0.50 in. Need 0.75 in, rain 0.00 in.

    Unmet    0-1320 ft
    000-180       0.25
    180-360       0.25

    Drained  0-1320 ft
    000-180       0.00
    180-360       0.00

    Left     0-1320 ft
    000-180       0.00
    180-360       0.00

    == Creek, soil water, 2026-07-06 to 2026-07-08 ==
    Holds 0.75 in, began with 0.00 in. Need 0.75 in, rain 0.00 in.

    Unmet    0-900 ft
    270-360      0.25
    000-090      0.00

    Drained  0-900 ft
    270-360      0.00
    000-090      0.00

    Left     0-900 ft
    270-360      0.00
    000-090      0.25

    == Ran dry ==
    Field  Wedge    Span       Days  Inches unmet
    Home   000-180  0-1320 ft     1          0.25
    Home   180-360  0-1320 ft     1          0.25

    """
  expect three_fields.run("soil farm --top 2")
    == CommandResult { stdout: expected, stderr: no_soil_warning }
}

test "soil takes --field as season does, and --tolerance changes nothing" with scenarios {
  creek = three_fields.printed("soil farm --field Creek")
  expect creek[0].starts_with("== Creek") and creek.last() == "Creek 270-360 0-900 ft 1 0.25"
  expect three_fields.printed("soil farm --field Creek --tolerance {each(0, 100)}") == creek
  expect three_fields.run("soil farm --field Hill")
    == refused(1, "log.csv has no readings for Hill")
  expect three_fields.run("soil farm --top 0").exit_code == 2
}

test "soil exits with 1 if no field with soil remains" with scenarios {
  nothing = "wedges: no field with soil_inches is left to report\n"
  expect three_fields.run("soil farm --field Sand")
    == CommandResult { exit_code: 1, stderr: no_soil_warning + nothing }
}

test "--at shows one patch's checkbook, date by date" with scenarios {
  files = Files {
    fields: """
      field,crop,gauge,wedge_degrees,fastest_turn_hours,soil_inches,start_inches
      Home,cotton,barn,90,18,1.00,0.30
      """,
    spans: "field,from_feet,to_feet,gpm\nHome,0,660,200\nHome,660,1320,600",
    log: """
      field,time,angle,direction,meter
      Home,2026-07-06 18:00,90,stopped,0
      Home,2026-07-08 21:00,90,stopped,0
      Home,2026-07-08 21:00,90,forward,0
      Home,2026-07-09 03:00,150,forward,288000
      Home,2026-07-09 09:00,210,forward,576000
      Home,2026-07-09 09:00,210,stopped,576000
      Home,2026-07-13 06:00,210,stopped,576000
      """,
    rain: """
      gauge,date,inches
      barn,2026-07-06,0.004
      barn,2026-07-07,0.004
      barn,2026-07-10,1.50
      barn,2026-07-13,0.05
      """,
    need: "crop,from,inches_per_week\ncotton,2026-06-01,1.25",
  }

  expected = """
    == Home, 090-180, 660-1320 ft ==
    Holds 1.00 in, began with 0.30 in.

    Date        Irrigation  Rain  Need  Drained  Unmet  Left
    2026-07-06        0.00  0.00  0.00     0.00   0.00  0.30
    2026-07-07        0.00  0.01  0.18     0.00   0.00  0.13
    2026-07-08        0.17  0.00  0.18     0.00   0.00  0.12
    2026-07-09        0.34  0.00  0.18     0.00   0.00  0.28
    2026-07-10        0.00  1.50  0.17     0.61   0.00  1.00
    2026-07-11        0.00  0.00  0.18     0.00   0.00  0.82
    2026-07-12        0.00  0.00  0.18     0.00   0.00  0.64
    2026-07-13        0.00  0.05  0.00     0.00   0.00  0.69
    Total             0.51  1.56  1.07     0.61   0.00  0.69

    """
  expect files.run("soil farm --gap 6h --at 90,660") == CommandResult { stdout: expected }
}

test "a day with missed flow ends full in the second book" with scenarios {
  files = Files {
    fields: """
      field,crop,gauge,wedge_degrees,fastest_turn_hours,soil_inches,start_inches
      Home,cotton,,90,18,0.60,0.10
      """,
    log: """
      field,time,angle,direction,gpm
      Home,2026-07-06 00:00,0,stopped,0
      Home,2026-07-07 08:00,0,stopped,0
      Home,2026-07-08 20:00,170,stopped,0
      Home,2026-07-12 00:00,170,stopped,0
      """,
  }

  expected = """
    == Home, 000-090, 0-1320 ft ==
    Holds 0.60 in, began with 0.10 in.

    Date        Irrigation  Rain  Need  Drained      Unmet       Left
    2026-07-06        0.00  0.00  0.25     0.00       0.15       0.00
    2026-07-07        0.00  0.00  0.25     0.00  0.00-0.25  0.00-0.60
    2026-07-08        0.00  0.00  0.25     0.00  0.00-0.25  0.00-0.60
    2026-07-09        0.00  0.00  0.25     0.00  0.00-0.25  0.00-0.35
    2026-07-10        0.00  0.00  0.25     0.00  0.00-0.25  0.00-0.10
    2026-07-11        0.00  0.00  0.25     0.00  0.15-0.25       0.00
    Total             0.00  0.00  1.50     0.00  0.30-1.40       0.00

    """
  expect files.run("soil farm --at 360,0") == CommandResult { stdout: expected }
}

test "--at shows each field that has a patch there, and exits with 1 if none has" with scenarios {
  both = three_fields.run("soil farm --at 89,450")
  expect both.stderr == no_soil_warning
  expect both.stdout.starts_with("== Home, 000-180, 0-1320 ft ==\n")
  expect both.stdout.contains("0.00\n\n== Creek, 000-090, 0-900 ft ==\n")
  expect three_fields.run("soil farm --at 90,450").stdout.count("== ") == 1
  expect three_fields.run("soil farm --field Creek --at 90,450")
    == refused(1, "there's no patch at 90,450")
}

test "a malformed --at exits with 2" with scenarios {
  outcome = three_fields.run("soil farm --at {each("215", "361,0", "-1,0", "1.5,700")}")
  expect (outcome.exit_code, outcome.stdout) == (2, "")
}

test "the highest rate in doubt on the smallest patch, for the longest season, doesn't overflow"
    with scenarios {
  files = Files {
    fields: "{fields_header},soil_inches,start_inches\nHome,cotton,,1,18,100,0",
    spans: "field,from_feet,to_feet,gpm\nHome,0,1,1",
    log: """
      field,time,angle,direction,gpm
      Home,9998-12-30 12:00,0,cw,1000000
      Home,9999-12-31 12:00,0,cw,1000000
      """,
    need: "crop,from,inches_per_week\ncotton,2026-06-01,98",
  }

  expect files.printed("soil farm --at 0,0").last()
    == "Total 0.00 0.00 5110.00 0.00 0.00-5110.00 0.00-100.00"
}
