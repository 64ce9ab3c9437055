// Fields whose arm runs between two stops.
import server/scenarios { CommandResult }
import ../drawn_farm { Motion }
import ../main { Files, gallons_in_tables }
import ./farms { fields_header, three_weeks }

// `stops` has the cells of arc_from and arc_to.
fn part_circle(stops: Str, wedge_degrees: Int = 90) -> Files {
  fields = "{fields_header},arc_from,arc_to\nHome,cotton,barn,{wedge_degrees},18,{stops}"
  Files { ..three_weeks, fields }
}

test "a part circle isn't judged outside its arc, but water there is still shown" with scenarios {
  files = part_circle("270,180")
  report = files.run("{each("season farm", "weeks farm --week 2026-06-01")} --gap 10h").stdout
  expect not report.contains("180-270")
  expect report.contains("\noutside    600,000\n")
}

test "a part circle's spans are averaged over its arc" with scenarios {
  files = part_circle("270,180")
  expect files.run("season farm --gap 10h").stdout.contains("\n0-600 ft           2.40")
}

test "an arm that stalls at either of its stops soaks the wedge inside it" with scenarios {
  (stop, wedge) = each((270, "270-360"), (180, "090-180"))
  start = "field,time,angle,direction,meter\nHome,2026-06-01 00:00,{stop},stopped,0\n"
  log = "{start}Home,2026-06-01 10:00,{stop},stopped,600000"
  files = Files { ..part_circle("270,180"), log }
  expect files.printed("weeks farm --gap 10h").has("{wedge} 600,000 0.85 0.85 +0.71 soaked")
}

// The arm starts on an edge, and in each half hour it crosses one wedge of 10 degrees or stands
// still. A full circle's arm keeps to the same three wedges as a part circle's, or beside them.
test "an hour's water lands only on planted ground that the arm was over" with scenarios {
  (first, has_stops) = (each(330, 340, 0), each(true, false))
  (start, early, late) = (each(0..=3), each(Motion.all), each(Motion.all))
  var edge = start, touched = Set<Int>()
  for motion in [early, late] {
    next = edge + motion.per_hour.sign()
    if not (0 <= next <= 3) { return }

    // An arm that stands on an edge is over the wedges on both sides of it.
    for wedge in if next == edge { [edge - 1, edge] } else { [min(edge, next); 2] } {
      if not has_stops or 0 <= wedge < 3 { touched.add((first + wedge * 10).floor_mod(360)) }
    }

    edge = next
  }

  arc = if has_stops { "{first},{(first + 30) % 360}" } else { "," }
  log = """
    field,time,angle,direction,meter
    Home,2026-06-01 00:00,{(first + start * 10) % 360},{early.name},0
    Home,2026-06-01 01:00,{(first + edge * 10) % 360},{late.name},900
    """
  files = Files { ..part_circle(arc, wedge_degrees: 10), log }
  rows = files.printed("weeks farm")
    .filter(line => touched.any(it => line.starts_with("{it.zero_pad(3)}-")))
  expect gallons_in_tables(rows) == 900
}

test "a part circle's own stops decide whether a gap could hide a bounce" with scenarios {
  // At 20 degrees an hour, and with 2 for the sensor, the arm crosses 90 degrees in 264 minutes.
  (stops, too_long, just_short) =
    each(("0,90", "04:24", "04:23"), ("270,90", "08:54", "08:53"), ("270,180", "13:24", "13:23"))

  start = "field,time,angle,direction,meter\nHome,2026-06-01 00:00,10,cw,0\n"
  longer = Files { ..part_circle(stops), log: "{start}Home,2026-06-01 {too_long},20,cw,700" }
  expect longer.run("balance farm").stdout.ends_with("from stop to stop      700\n")

  shorter = Files { ..longer, log: "{start}Home,2026-06-01 {just_short},20,cw,700" }
  expect shorter.run("balance farm").stdout.ends_with("show the arm's pace      700\n")
  expect shorter.run("balance farm --gap 14h").stdout.ends_with("None.\n")
}

test "a stall at a stop soaks the wedge inside it, and water a degree past it is outside"
    with scenarios {
  files = Files {
    fields: """
      field,crop,gauge,wedge_degrees,fastest_turn_hours,arc_from,arc_to
      Creek,cotton,,90,4,270,90
      """,
    spans: "field,from_feet,to_feet,gpm\nCreek,0,300,800",
    log: """
      field,time,angle,direction,meter
      Creek,2026-06-01 00:00,270,forward,0
      Creek,2026-06-01 01:00,0,forward,48000
      Creek,2026-06-01 02:00,90,forward,96000
      Creek,2026-06-01 02:30,90,stopped,120000
      Creek,2026-06-01 02:32,91,stopped,121000
      Creek,2026-06-08 00:00,91,stopped,121000
      """,
    need: "crop,from,inches_per_week\ncotton,2026-06-01,1.12",
  }

  expected = """
    == Creek, whole season ==
    Need 1.12 in, rain 0.00 in.

    Wedge    Gallons  Irrigation  With rain  Vs need
    270-360   48,000        1.09       1.09    -0.03
    000-090   72,000        1.63       1.63    +0.51
    outside    1,000

    Span      Irrigation  With rain  Vs need
    0-300 ft        1.36       1.36    +0.24

    == Gallons ==
    Field  From              To                On wedges  Unplaced  Metered
    Creek  2026-06-01 00:00  2026-06-08 00:00    121,000         0  121,000

    == Most often short ==
    None.

    == Most often soaked ==
    Field  Wedge    Span       Weeks  Inches over
    Creek  000-090  0-300 ft  1 of 1         0.51

    """
  expect files.run("season farm") == CommandResult { stdout: expected }
}
