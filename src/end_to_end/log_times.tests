// The order and the clock of a log's rows.
import server/scenarios { CommandResult }
import ../main { Files }

test "a newest-first log with mixed UTC offsets keeps the clock of its first reading"
    with scenarios {
  files = Files {
    fields: """
      field,crop,gauge,wedge_degrees,fastest_turn_hours
      Home,cotton,,90,18
      Fallow,cotton,,90,18
      """,
    spans: """
      field,from_feet,to_feet,gpm
      Home,0,1320,800
      Fallow,0,1320,800
      """,
    log: """
      field,time,angle,direction,gpm
      Home,2026-11-01T08:00:00Z,20,stopped,0
      Home,2026-11-01T01:30:00-06:00,20,stopped,0
      Home,2026-11-01T01:30:00-06:00,20,CW,400
      Home,2026-11-01T01:30:00-05:00,10,cw,400
      Home,2026-11-01T00:30:00-05:00,0,cw,800
      """,
    need: "crop,from,inches_per_week\ncotton,2026-06-01,1.12",
  }

  expected = """
    == Gallons ==
    Field  From              To                On wedges  Unplaced  Metered
    Home   2026-11-01 00:30  2026-11-01 03:00     72,000         0   72,000

    == Unplaced water ==
    None.

    """
  warning = "wedges: Fallow is left out, since log.csv has no readings for it\n"
  expect files.run("balance farm") == CommandResult { stdout: expected, stderr: warning }
}
