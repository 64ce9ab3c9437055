// Gaps in the log, the pace that they have to fit, and how `balance` lists their water.
import server/scenarios { CommandResult }
import ../drawn_farm
import ../main { Files, number_in }
import ./farms { cotton_circles, three_weeks }

test "balance adds up the gallons and explains those that are unplaced" with scenarios {
  expected = """
    == Gallons ==
    Field  From              To                On wedges   Unplaced    Metered
    Home   2026-06-01 00:00  2026-06-22 00:00  4,400,000  1,600,001  6,000,001

    == Unplaced water ==
    Field  From              To                Why                                        Gallons
    Home   2026-06-16 00:00  2026-06-18 00:00  the arm had time to go round either way  1,600,001

    """
  expect three_weeks.run("balance farm --gap 10h") == CommandResult { stdout: expected }
}

test "--gap says how long a silence can hide a reversal" with scenarios {
  start = "field,time,angle,direction,meter\nHome,2026-06-01 00:00,0,cw,0\n"
  files = Files { ..three_weeks, log: "{start}Home,2026-06-01 02:00,9,ccw,5" }
  expect files.run("balance farm").stdout.contains("reversed during a gap")
  expect files.run("balance farm --gap 2h").stdout.ends_with("None.\n")
}

test "a silence of over 90 minutes is a gap, in which a pump that stops leaves water unplaced"
    with scenarios {
  start = "field,time,angle,direction,gpm\nHome,2026-06-01 00:00,0,cw,0.1\n"
  gap = Files { ..three_weeks, log: "{start}Home,2026-06-01 01:30:01,9,cw,0" }
  expect gap.run("balance farm").stdout
    .ends_with("the pump started or stopped during a gap        9\n")
  expect gap.run("balance farm --field Home --gap 91m").stdout.ends_with("None.\n")

  no_gap = Files { ..three_weeks, log: "{start}Home,2026-06-01 01:30:00,9,cw,0" }
  expect no_gap.run("balance farm").stdout.ends_with("None.\n")
}

test "a pump that stops in a gap leaves water unplaced, even if the log has a meter too"
    with scenarios {
  start = "field,time,angle,direction,meter,gpm\nHome,2026-06-01 00:00,0,cw,0,800\n"
  files = Files { ..three_weeks, log: "{start}Home,2026-06-01 08:00,120,cw,48000,0" }
  expect files.run("balance farm").stdout
    .ends_with("the pump started or stopped during a gap   48,000\n")
}

type Pumping = List<Bool> where 2 <= it.size <= 8

// Which of the two rows have a meter, and which a rate.
table Columns    | has_meter: Bool | has_first_rate: Bool | has_last_rate: Bool {
  meter          | true            | false                | false
  rates          | false           | true                 | true
  both           | true            | true                 | true
  first_rate_too | true            | true                 | false
  last_rate_too  | true            | false                | true
}

fn flow_cells(has_meter: Bool, meter: Int, has_rate: Bool, is_on: Bool) -> Text {
  rate = if not has_rate { "" } else if is_on { "100" } else { "0" }
  if has_meter { "{meter},{rate}" } else { ",{rate}" }
}

// The arm keeps on through a gap, and the pump is on or off in each of its hours. An hour of
// watering that's logged before the gap shows the arm's pace.
test "no water is spread over a gap in which the log shows a dry move" (
  hours: Pumping,
  columns: Columns,
) with scenarios {
  (starts_on, ends_on) = (hours[0], hours[hours.size - 1])
  pumped = 6000 * hours.count(is_on => is_on)
  earlier = flow_cells(columns.has_meter, 0, columns.has_first_rate, true)
  first = flow_cells(columns.has_meter, 6000, columns.has_first_rate, starts_on)
  last = flow_cells(columns.has_meter, 6000 + pumped, columns.has_last_rate, ends_on)
  log = """
    field,time,angle,direction,meter,gpm
    Home,2026-05-31 23:00,350,cw,{earlier}
    Home,2026-06-01 00:00,0,cw,{first}
    Home,{drawn_farm.clock(hours.size)},{hours.size * 10},cw,{last}
    """
  files = Files { ..three_weeks, log }
  balance = files.printed("balance farm")
  placed = number_in(balance[2], 5) - 6000
  if (columns.has_first_rate and not starts_on) or (columns.has_last_rate and not ends_on) {
    expect placed == 0 and not balance.any(line => line.contains("pace"))
  }

  if hours.all(is_on => is_on) { expect placed == pumped }
}

test "a gap that hides two reversals is unplaced, though its ends agree" with scenarios {
  // In the gap, the arm went from 100 degrees to 160, to 50 and to 110.
  log = """
    field,time,angle,direction,meter
    Home,2026-07-06 06:00,60,forward,0
    Home,2026-07-06 07:00,80,forward,30000
    Home,2026-07-06 08:00,100,forward,60000
    Home,2026-07-06 19:30,110,forward,405000
    Home,2026-07-06 20:30,130,forward,435000
    """
  expected = """
    == Gallons ==
    Field  From              To                On wedges  Unplaced  Metered
    Home   2026-07-06 06:00  2026-07-06 20:30     90,000   345,000  435,000

    == Unplaced water ==
    Field  From              To                Why                                         Gallons
    Home   2026-07-06 08:00  2026-07-06 19:30  the gap's water doesn't fit the arm's pace  345,000

    """
  files = cotton_circles(log, 30)
  expect files.run("balance farm") == CommandResult { stdout: expected }
}

test "a gap's travel may be off its pace by a tenth plus 2 degrees" with scenarios {
  // Each gap's water is enough for 40 degrees, so 34 to 46 fit.
  log = """
    field,time,angle,direction,meter
    A,2026-07-06 06:00,340,forward,0
    A,2026-07-06 07:00,345,forward,48000
    A,2026-07-06 15:00,19,forward,432000
    A,2026-07-06 16:00,24,forward,480000
    B,2026-07-06 06:00,340,forward,0
    B,2026-07-06 07:00,345,forward,48000
    B,2026-07-06 15:00,18.99,forward,432000
    B,2026-07-06 16:00,23.99,forward,480000
    C,2026-07-06 06:00,20,reverse,0
    C,2026-07-06 07:00,15,reverse,48000
    C,2026-07-06 15:00,329,reverse,432000
    C,2026-07-06 16:00,324,reverse,480000
    D,2026-07-06 06:00,20,reverse,0
    D,2026-07-06 07:00,15,reverse,48000
    D,2026-07-06 15:00,328.99,reverse,432000
    D,2026-07-06 16:00,323.99,reverse,480000
    """
  expected = """
    == Gallons ==
    Field  From              To                On wedges  Unplaced  Metered
    A      2026-07-06 06:00  2026-07-06 16:00    480,000         0  480,000
    B      2026-07-06 06:00  2026-07-06 16:00     96,000   384,000  480,000
    C      2026-07-06 06:00  2026-07-06 16:00    480,000         0  480,000
    D      2026-07-06 06:00  2026-07-06 16:00     96,000   384,000  480,000

    == Unplaced water ==
    Field  From              To                Why                                         Gallons
    B      2026-07-06 07:00  2026-07-06 15:00  the gap's water doesn't fit the arm's pace  384,000
    D      2026-07-06 07:00  2026-07-06 15:00  the gap's water doesn't fit the arm's pace  384,000

    """
  files = cotton_circles(log, 30)
  expect files.run("balance farm") == CommandResult { stdout: expected }
}

test "a power cut in a gap is placed, but a dry move or a stall isn't" with scenarios {
  log = """
    field,time,angle,direction,meter
    Cut,2026-07-06 06:00,100,forward,0
    Cut,2026-07-06 07:00,105,forward,48000
    Cut,2026-07-06 15:00,125,forward,240000
    Cut,2026-07-06 16:00,130,forward,288000
    Dry,2026-07-06 06:00,100,forward,0
    Dry,2026-07-06 07:00,105,forward,48000
    Dry,2026-07-06 15:00,145,forward,240000
    Dry,2026-07-06 16:00,150,forward,288000
    Stuck,2026-07-06 06:00,100,forward,0
    Stuck,2026-07-06 07:00,105,forward,48000
    Stuck,2026-07-06 15:00,105,forward,432000
    Stuck,2026-07-06 16:00,110,forward,480000
    """
  expected = """
    == Gallons ==
    Field  From              To                On wedges  Unplaced  Metered
    Cut    2026-07-06 06:00  2026-07-06 16:00    288,000         0  288,000
    Dry    2026-07-06 06:00  2026-07-06 16:00     96,000   192,000  288,000
    Stuck  2026-07-06 06:00  2026-07-06 16:00     96,000   384,000  480,000

    == Unplaced water ==
    Field  From              To                Why                                         Gallons
    Dry    2026-07-06 07:00  2026-07-06 15:00  the gap's water doesn't fit the arm's pace  192,000
    Stuck  2026-07-06 07:00  2026-07-06 15:00  the gap's water doesn't fit the arm's pace  384,000

    """
  files = cotton_circles(log, 30)
  expect files.run("balance farm") == CommandResult { stdout: expected }
}

test "a slow logger's water is unplaced until --gap says that it's slow" with scenarios {
  log = """
    field,time,angle,direction,meter
    Home,2026-07-06 06:00,0,forward,0
    Home,2026-07-06 18:00,60,forward,576000
    Home,2026-07-07 06:00,120,forward,1152000
    """
  expected = """
    == Gallons ==
    Field  From              To                On wedges   Unplaced    Metered
    Home   2026-07-06 06:00  2026-07-07 06:00          0  1,152,000  1,152,000

    == Unplaced water ==
    Field  From              To                Why                                             Gallons
    Home   2026-07-06 06:00  2026-07-07 06:00  no readings near the gap show the arm's pace  1,152,000

    """
  with_option = """
    == Gallons ==
    Field  From              To                On wedges  Unplaced    Metered
    Home   2026-07-06 06:00  2026-07-07 06:00  1,152,000         0  1,152,000

    == Unplaced water ==
    None.

    """
  files = cotton_circles(log, 30)
  expect files.run("balance farm") == CommandResult { stdout: expected }
  expect files.run("balance farm --gap 13h") == CommandResult { stdout: with_option }
}

test "each step is listed with its own reason for being unplaced" with scenarios {
  files = Files {
    fields: """
      field,crop,gauge,wedge_degrees,fastest_turn_hours,arc_from,arc_to
      Home,cotton,,90,18,,
      Wiper,cotton,,90,18,0,90
      """,
    spans: """
      field,from_feet,to_feet,gpm
      Home,0,1320,800
      Wiper,0,1320,800
      """,
    log: """
      field,time,angle,direction,meter,gpm
      Home,2026-06-01 00:00,0,forward,0,800
      Home,2026-06-01 01:00,50,forward,48000,800
      Home,2026-06-01 02:00,45,forward,96000,800
      Home,2026-06-01 03:00,50,forward,144000,800
      Home,2026-06-01 06:00,55,reverse,288000,800
      Home,2026-06-01 09:00,40,reverse,300000,0
      Home,2026-06-02 09:00,40,reverse,310000,0
      Wiper,2026-06-01 00:00,10,forward,0,
      Wiper,2026-06-01 04:24,20,forward,700,
      """,
    need: "crop,from,inches_per_week\ncotton,2026-06-01,1.12",
  }

  expected = """
    == Gallons ==
    Field  From              To                On wedges  Unplaced  Metered
    Home   2026-06-01 00:00  2026-06-02 09:00     48,000   262,000  310,000
    Wiper  2026-06-01 00:00  2026-06-01 04:24          0       700      700

    == Unplaced water ==
    Field  From              To                Why                                                Gallons
    Home   2026-06-01 00:00  2026-06-01 01:00  the angle jumped farther than the arm can move      48,000
    Home   2026-06-01 01:00  2026-06-01 02:00  the angle moved against the logged direction        48,000
    Home   2026-06-01 03:00  2026-06-01 06:00  the arm started, stopped or reversed during a gap  144,000
    Home   2026-06-01 06:00  2026-06-01 09:00  the pump started or stopped during a gap            12,000
    Home   2026-06-01 09:00  2026-06-02 09:00  the arm had time to go round either way             10,000
    Wiper  2026-06-01 00:00  2026-06-01 04:24  the arm had time to go from stop to stop               700

    """
  expect files.run("balance farm") == CommandResult { stdout: expected }
}
