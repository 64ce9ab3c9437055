// Rows that stop the run, and blank rows, which don't.
import server/scenarios { CommandResult, run_command, write_file }
import ../drawn_farm
import ../main { Files, refused }
import ./farms { drawn_report, fields_header, from_lines, three_weeks }

test "a bad row is named, and nothing is reported" with scenarios {
  files = Files { ..three_weeks, log: three_weeks.log.replace(",240,", ",420,") }
  expect files.run("balance farm")
    == refused(1, "log.csv line 4: angle has to be a number from 0 to 360, but is \"420\"")
}

test "every command refuses a start that's above the soil" with scenarios {
  fields = "{fields_header},soil_inches,start_inches\nHome,cotton,barn,90,18,0.60,0.61"
  files = Files { ..three_weeks, fields }
  message = "fields.csv line 2: start_inches has to be no more than soil_inches, but is \"0.61\""
  expect files.run("{each("season", "weeks", "balance", "soil")} farm") == refused(1, message)
}

test "a mistake that's on no one line names its file" with scenarios {
  no_log = Files { ..three_weeks, log: three_weeks.log.lines()[0] }
  expect no_log.run("season farm") == refused(1, "log.csv has no readings")

  no_need = Files { ..no_log, need: three_weeks.need.lines()[0] }
  expect no_need.run("season farm") == refused(1, "need.csv: cotton has no stated need")
}

test "a row that isn't UTF-8 is named" with scenarios {
  (before, some(after)) = three_weeks.log.cut_text(",240,") else panic("the log has that angle")
  three_weeks.play(() => {
    // Files holds only text, so these bytes are written by hand.
    write_file("farm/log.csv", concat([before, ",240", [0xb0], ",", after]))
    expect run_command("balance farm") == refused(1, "log.csv line 4: this isn't UTF-8 text")
  })
}

type Damage = junk | negative | too_large | lost_cell | extra_cell | open_quote | blank

// The row with one cell damaged, or none if that leaves a row that could be meant.
fn damaged(header: Str, row: Str, pick: Int, damage: Damage) -> Text? {
  var cells: List<Text> = row.split(',').map(cell => copy cell)
  at = pick % cells.size
  column = header.split(',').list()[at]

  // A new name in fields.csv is refused in the file that lacks it.
  is_new_name =
    header.starts_with("field,crop") and at < 3 and damage is :junk | :negative | :too_large
  if is_new_name { return none }
  has_both_flows =
    header.ends_with("new_meter") and not (cells[4].is_empty() or cells[5].is_empty())
  may_be_blank = cells[at].is_empty()
    or column is "angle" | "start_inches" | "new_meter"
    or (has_both_flows and (column == "gpm" or (column == "meter" and cells[6].is_empty())))
    or (column == "gauge" and at == 2)
    or (column == "soil_inches" and cells[at + 1].is_empty())
  match damage {
    :junk => cells[at] = "{cells[at]}x"
    :negative => cells[at] = "-1"
    :too_large => cells[at] = "1000000000000"
    :lost_cell => _ = cells.remove(at)
    :extra_cell => cells.insert(at, "1")
    :open_quote => cells[at] = "\"{cells[at]}"
    :blank if may_be_blank => return none
    :blank => cells[at] = ""
  }

  cells.join(",")
}

type FileNumber = Int where 0 <= it < 5

test "a damaged row anywhere in a farm stops the run and is named" (
  drawn: drawn_farm.Farm,
  file: FileNumber,
  row: u16,
  cell: u8,
  damage: Damage,
) with scenarios {
  var files = drawn.files()
  (name, lines) = files[file]
  if lines.size == 1 { return }
  at = 1 + row % (lines.size - 1)
  files[file].1[at] = damaged(lines[0], lines[at], cell, damage) else return

  // That's so even if the row is another field's.
  outcome = from_lines(files).run("balance farm --field West")
  expect (outcome.exit_code, outcome.stdout) == (1, "")
  expect outcome.stderr.starts_with("wedges: {name} line {at + 1}: ")
}

test "blank rows are passed over in all five files, above and below the header" with scenarios {
  log = [
    ",,,,",
    "field,time,angle,direction,meter",
    "Home,2026-06-01 00:00,0,forward,1000",
    " ",
    "Home,2026-06-01 01:00,45,forward,49000",
    "Most,2026-06-01 00:00,0,forward,1000",
    "Most,2026-06-01 01:00,45,forward,701000",
    ",,",
    " , ,,,,,,",
  ]

  files = Files {
    fields: """
      ,,,,,
      field,crop,gauge,wedge_degrees,fastest_turn_hours,soil_inches
      Home,cotton,,90,4,0.60
      Most,cotton,,90,4,0.60
      """,
    spans: "field,from_feet,to_feet,gpm\nHome,0,300,400\nMost,0,300,400\n,\n",
    rain: ",,\ngauge,date,inches\n \n",
    need: " \ncrop,from,inches_per_week\ncotton,2026-06-01,1.12\n",
    log: log.join("\n"),
  }

  expected = """
    == Gallons ==
    Field  From              To                On wedges  Unplaced  Metered
    Home   2026-06-01 00:00  2026-06-01 01:00     48,000         0   48,000
    Most   2026-06-01 00:00  2026-06-01 01:00    700,000         0  700,000

    == Unplaced water ==
    None.

    """
  expect files.run("balance farm") == CommandResult { stdout: expected }
}

type BlankCells = List<BlankCell> where 1 <= it.size <= 12

table BlankCell | written: Str {
  empty         | ""
  space         | " "
  spaces        | "   "
  quoted        | "\" \""
}

// A row of blank cells, and where it goes among a file's lines.
data BlankRow { cells: BlankCells, is_at_top: Bool, place: u16 }

fn with_blank_rows(lines: [Text], blanks: [BlankRow]) -> List<Text> {
  var all = copy lines
  for blank in blanks {
    at = if blank.is_at_top { 0 } else { blank.place % (all.size + 1) }
    all.insert(at, blank.cells.map(cell => cell.written).join(","))
  }

  all
}

test "blank rows anywhere in a farm change nothing but the line numbers" (
  drawn: drawn_farm.Farm,
  blanks: List<BlankRow>,
  file: FileNumber,
) with scenarios {
  plain = drawn.files()
  var padded = plain.map(((name, lines)) => (name, with_blank_rows(lines, blanks)))
  expect drawn_report(from_lines(padded), "season farm")
    == drawn_report(from_lines(plain), "season farm")

  padded[file].1.push(" ,x")
  (name, lines) = plain[file]
  line = lines.size + blanks.size + 1
  expect from_lines(padded).run("season farm")
    == refused(1, "{name} line {line}: a row has a different number of cells than the header")
}
