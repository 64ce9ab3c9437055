// Meters that are changed, and readings that no meter could have given. Water that a meter fails to
// count is in missed_flow.tests.
import server/scenarios { CommandResult }
import ../drawn_farm
import ../main { Files, refused }
import ./farms { changed_meter, cotton_circles, drawn_report, from_lines }

test "a field that changes its meter has one season and one checkbook" with scenarios {
  balance = """
    == Gallons ==
    Field  From              To                On wedges  Unplaced  Metered
    Home   2026-06-01 00:00  2026-06-08 00:00    156,000         0  156,000

    == Unplaced water ==
    None.

    """
  season = """
    == Home, whole season ==
    Need 1.12 in, rain 0.10 in.

    Wedge    Gallons  Irrigation  With rain  Vs need
    000-090   48,000        1.09       1.19    +0.07
    090-180   48,000        1.09       1.19    +0.07
    180-270   12,000        0.27       0.37    -0.75
    270-360   48,000        1.09       1.19    +0.07

    Span      Irrigation  With rain  Vs need
    0-300 ft        0.89       0.99    -0.13

    == Gallons ==
    Field  From              To                On wedges  Unplaced  Metered
    Home   2026-06-01 00:00  2026-06-08 00:00    156,000         0  156,000

    == Most often short ==
    Field  Wedge    Span       Weeks  Inches short
    Home   180-270  0-300 ft  1 of 1          0.75

    == Most often soaked ==
    None.

    """
  checkbook = """
    == Home, 180-270, 0-300 ft ==
    Holds 0.60 in, began with 0.60 in.

    Date        Irrigation  Rain  Need  Drained  Unmet  Left
    2026-06-01        0.14  0.00  0.16     0.00   0.00  0.58
    2026-06-02        0.00  0.00  0.16     0.00   0.00  0.42
    2026-06-03        0.00  0.00  0.16     0.00   0.00  0.26
    2026-06-04        0.00  0.10  0.16     0.00   0.00  0.20
    2026-06-05        0.13  0.00  0.16     0.00   0.00  0.17
    2026-06-06        0.00  0.00  0.16     0.00   0.00  0.01
    2026-06-07        0.00  0.00  0.16     0.00   0.15  0.00
    Total             0.27  0.10  1.12     0.00   0.15  0.00

    """
  expect changed_meter.run("balance farm") == CommandResult { stdout: balance }
  expect changed_meter.run("season farm") == CommandResult { stdout: season }
  expect changed_meter.run("soil farm --at 200,100") == CommandResult { stdout: checkbook }
}

test "a meter may be changed many times, each as two rows at the same minute" with scenarios {
  files = Files {
    ..changed_meter,
    fields: changed_meter.fields + "\nCreek,cotton,barn,90,4,",
    spans: changed_meter.spans + "\nCreek,0,300,400",
    log: """
      field,time,angle,direction,meter,new_meter
      Home,2026-06-01 06:00,270,forward,500000,
      Home,2026-06-01 07:00,0,forward,20,YES
      Home,2026-06-01 07:00,0,forward,524000,
      Home,2026-06-01 08:00,90,forward,23020,
      Home,2026-06-01 08:00,90,forward,7000000,Yes
      Home,2026-06-01 09:00,180,stopped,7022000,
      Creek,2026-06-01 06:00,10,forward,900,yes
      Creek,2026-06-01 07:00,,forward,12900,
      Creek,2026-06-01 08:00,100,stopped,24900,
      """,
  }

  expected = """
    == Gallons ==
    Field  From              To                On wedges  Unplaced  Metered
    Home   2026-06-01 06:00  2026-06-01 09:00     69,000         0   69,000
    Creek  2026-06-01 06:00  2026-06-01 08:00          0    24,000   24,000

    == Unplaced water ==
    Field  From              To                Why                     Gallons
    Creek  2026-06-01 06:00  2026-06-01 08:00  a reading has no angle   24,000

    """
  expect files.run("balance farm") == CommandResult { stdout: expected }
}

test "every command refuses a bad mark, a missing one, and a jump before one" with scenarios {
  no_meter = """
    field,time,angle,direction,gpm,new_meter
    Home,2026-06-01 06:00,0,forward,400,
    Home,2026-06-01 07:00,90,forward,400,yes
    Home,2026-06-01 08:00,180,stopped,0,
    """
  too_much = """
    field,time,angle,direction,meter,new_meter
    Home,2026-06-01 06:00,0,forward,0,
    Home,2026-06-01 07:00,90,forward,999999999999,
    Home,2026-06-01 07:00,90,forward,5,yes
    Home,2026-06-01 08:00,180,stopped,6,
    """
  (log, message) = each(
    (
      changed_meter.log.replace("yes", ""),
      "line 9: the meter has gone down since line 8. If it's new or reset, put yes in new_meter",
    ),
    (
      changed_meter.log.replace("8454000,400,", "8454000,400,maybe"),
      "line 6: new_meter has to be yes or blank, but is \"maybe\"",
    ),
    (no_meter, "line 3: new_meter is yes, but the row has no meter"),
    (
      too_much,
      "line 3: the meter has risen by 999,999,999,999 gallons since line 2, "
        + "which is too much for that time. Check both readings, and their marks in new_meter",
    ),
  )

  files = Files { ..changed_meter, log }
  expect files.run("{each("season", "weeks", "balance", "soil")} farm")
    == refused(1, "log.csv {message}")
}

test "every command refuses a meter that rose by more than a pivot can pump" with scenarios {
  (rows, line, rise) = each(
    (["00:00,0,forward,1000,", "01:00,45,forward,701001,"], 3, "700,001"),
    (["00:00,0,forward,18204,", "01:00,5,forward,18252000,"], 3, "18,233,796"),
    (["00:00,0,cw,18204000,", "01:00,5,cw,0,yes", "02:00,10,cw,18300000,"], 4, "18,300,000"),
  )

  log = "field,time,angle,direction,meter,new_meter\n"
    + rows.map(row => "Home,2026-06-01 {row}\n").join("")
  message = "log.csv line {line}: the meter has risen by {rise} gallons since line {line - 1}, "
    + "which is too much for that time. Check both readings, and their marks in new_meter"
  files = cotton_circles(log, 90)
  expect files.run("{each("season", "weeks", "balance", "soil")} farm") == refused(1, message)
}

test "a copy of a marked row that lacks its mark is refused, whatever the new meter reads"
    with scenarios {
  meter = each(500_000, 20, 2000, 90_000_000)
  log = """
    field,time,angle,direction,meter,new_meter
    Home,2026-06-01 01:00,0,stopped,2000,
    Home,2026-06-01 02:00,0,stopped,{meter},yes
    Home,2026-06-01 02:00,0,stopped,{meter},
    """
  message = "log.csv line 4: this has the time and meter of line 3, which is marked in new_meter. "
    + "Mark it too, or remove it"
  files = cotton_circles(log, 90)
  expect files.run("{each("balance", "season", "weeks", "soil")} farm") == refused(1, message)
}

// A logger knows nothing of the marks, so a second download repeats rows without them.
test "a second download adds no water, and is refused just if it repeats a marked row" (
  drawn: drawn_farm.Farm,
  repeats: List<Bool>,
) with scenarios {
  files = from_lines(drawn.files())
  lines = files.log.lines()
  var pasted: List<Text> = [lines[0]], copies_of_marked = List<Int>()
  for index, row in lines[1..] {
    pasted.push(row)
    if repeats.is_empty() or not repeats[index % repeats.size] { continue }
    pasted.push(row.trim_suffix("yes"))
    if row.ends_with("yes") { copies_of_marked.push(pasted.size) }
  }

  once = drawn_report(files, "balance farm")
  twice = Files { ..files, log: pasted.join("\n") + "\n" }
  if copies_of_marked.is_empty() {
    expect drawn_report(twice, "balance farm") == once
  } else {
    outcome = twice.run("balance farm")
    expect (outcome.exit_code, outcome.stdout) == (1, "")
    expect copies_of_marked.any(line => outcome.stderr.starts_with("wedges: log.csv line {line}: "))
    expect outcome.stderr.ends_with("Mark it too, or remove it\n")
  }
}

test "an unmarked copy is named before an earlier meter that goes down" with scenarios {
  files = Files {
    fields: "field,crop,gauge,wedge_degrees,fastest_turn_hours\nHome,cotton,,90,18",
    log: """
      field,time,angle,direction,meter,new_meter
      Home,2026-06-01 00:00,0,forward,9000,
      Home,2026-06-01 01:00,5,forward,8000,
      Home,2026-06-01 02:00,10,stopped,56000,
      Home,2026-06-01 03:00,10,stopped,150,yes
      Home,2026-06-01 03:00,10,stopped,150,
      """,
    need: "crop,from,inches_per_week\ncotton,2026-06-01,1.12",
  }

  message = "log.csv line 6: this has the time and meter of line 5, which is marked in new_meter. "
    + "Mark it too, or remove it"
  expect files.run("season farm") == refused(1, message)
}
