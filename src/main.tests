// These tests run the real main on a simulated machine.
import server/scenarios { CommandResult, run_command, write_file }
import ./drawn_farm
import ./end_to_end/farms { three_weeks }

const fields_csv = three_weeks.fields
const spans_csv = three_weeks.spans
const need_csv = three_weeks.need
const log_csv = three_weeks.log

// The whole text of a farm's files.
pub data Files {
  fields: Text,
  spans: Text = "field,from_feet,to_feet,gpm\nHome,0,1320,800",
  log: Text,
  rain: Text = "gauge,date,inches",
  need: Text = "crop,from,inches_per_week\ncotton,2026-06-01,1.75",
}

// Plays a scene on a new machine, which has these files in a folder named farm.
pub fn Files.play(self, scene: fn()) {
  files = [
    ("farm/fields.csv", @fields.bytes),
    ("farm/spans.csv", @spans.bytes),
    ("farm/log.csv", @log.bytes),
    ("farm/rain.csv", @rain.bytes),
    ("farm/need.csv", @need.bytes),
  ]

  scenarios.run(main, autostart: false, files: files, scene)
}

pub fn Files.run(self, command: Str) -> CommandResult {
  var outcome = CommandResult {}
  @play(() => { outcome = run_command(command) })
  outcome
}

// What a command prints, with no blank lines and with single spaces between the columns.
pub fn Files.printed(self, command: Str) -> List<Text> {
  outcome = @run(command)
  expect (outcome.exit_code, outcome.stderr) == (0, "")
  outcome.stdout.lines()
    .filter(line => not line.is_blank())
    .map(line => line.words().list().join(" "))
}

fn printed(command: Str) -> List<Text> {
  outcome = run_command(command)
  expect (outcome.exit_code, outcome.stderr) == (0, "")
  outcome.stdout.lines()
    .filter(line => not line.is_blank())
    .map(line => line.words().list().join(" "))
}

fn with_files(files: Files, scene: fn()) { files.play(scene) }

fn with_farm(scene: fn()) { three_weeks.play(scene) }

pub fn refused(exit_code: u8, message: Str) -> CommandResult {
  CommandResult { exit_code, stderr: "wedges: {message}\n" }
}

test "blank rows are passed over in all five files, above and below the header" with scenarios {
  log = [
    ",,,,",
    "field,time,angle,direction,meter",
    "Home,2026-06-01 00:00,0,forward,1000",
    " ",
    "Home,2026-06-01 01:00,45,forward,49000",
    "Most,2026-06-01 00:00,0,forward,1000",
    "Most,2026-06-01 01:00,45,forward,701000",
    ",,",
    " , ,,,,,,",
  ]

  files = Files {
    fields: """
      ,,,,,
      field,crop,gauge,wedge_degrees,fastest_turn_hours,soil_inches
      Home,cotton,,90,4,0.60
      Most,cotton,,90,4,0.60
      """,
    spans: "field,from_feet,to_feet,gpm\nHome,0,300,400\nMost,0,300,400\n,\n",
    rain: ",,\ngauge,date,inches\n \n",
    need: " \ncrop,from,inches_per_week\ncotton,2026-06-01,1.12\n",
    log: log.join("\n"),
  }

  expected = """
    == Gallons ==
    Field  From              To                On wedges  Unplaced  Metered
    Home   2026-06-01 00:00  2026-06-01 01:00     48,000         0   48,000
    Most   2026-06-01 00:00  2026-06-01 01:00    700,000         0  700,000

    == Unplaced water ==
    None.

    """
  with_files(files, () => {
    expect run_command("balance farm") == CommandResult { stdout: expected }
  })
}

test "a bad row is named, and nothing is reported" with scenarios {
  with_farm(() => {
    write_file("farm/log.csv", log_csv.replace(",240,", ",420,"))
    expect run_command("balance farm")
      == refused(1, "log.csv line 4: angle has to be a number from 0 to 360, but is \"420\"")
  })
}

test "every command refuses a start that's above the soil" with scenarios {
  with_farm(() => {
    lines = fields_csv.lines()
    write_file("farm/fields.csv", "{lines[0]},soil_inches,start_inches\n{lines[1]},0.60,0.61")
    message = "fields.csv line 2: start_inches has to be no more than soil_inches, but is \"0.61\""
    expect run_command("{each("season", "weeks", "balance", "soil")} farm") == refused(1, message)
  })
}

test "a mistake that's on no one line names its file" with scenarios {
  with_farm(() => {
    write_file("farm/log.csv", log_csv.lines()[0])
    expect run_command("season farm") == refused(1, "log.csv has no readings")
    write_file("farm/need.csv", need_csv.lines()[0])
    expect run_command("season farm") == refused(1, "need.csv: cotton has no stated need")
  })
}

test "a row that isn't UTF-8 is named" with scenarios {
  with_farm(() => {
    (before, some(after)) = log_csv.cut_text(",240,") else panic("the log has that angle")
    write_file("farm/log.csv", concat([before, ",240", [0xb0], ",", after]))
    expect run_command("balance farm") == refused(1, "log.csv line 4: this isn't UTF-8 text")
  })
}

fn write_lines(name: Str, lines: [Text]) { write_file("farm/{name}", lines.join("\n") + "\n") }

fn with_drawn(drawn: drawn_farm.Farm, scene: fn()) {
  with_farm(() => {
    for (name, lines) in drawn.files() { write_lines(name, lines) }
    scene()
  })
}

fn drawn_report(command: Str) -> List<Text> { printed("{command} --gap {drawn_farm.gap_hours}h") }

pub fn number_in(line: Str, word: Int) -> Int {
  line.words().list()[word].replace(",", "").to_int() else panic("that's a number")
}

// The gallons in the rows of a report's tables of wedges. A row for a patch has "ft" in it.
pub fn gallons_in_tables(lines: [Text]) -> Int {
  rows = lines.filter(line => line.get(3) == '-' or line.starts_with("outside"))
  rows.filter(row => not row.contains(" ft ")).sum(row => number_in(row, 1))
}

type Damage = junk | negative | too_large | lost_cell | extra_cell | open_quote | blank

// The row with one cell damaged, or none if that leaves a row that could be meant.
fn damaged(header: Str, row: Str, pick: Int, damage: Damage) -> Text? {
  var cells: List<Text> = row.split(',').map(cell => copy cell)
  at = pick % cells.size
  column = header.split(',').list()[at]

  // A new name in fields.csv is refused in the file that lacks it.
  is_new_name =
    header.starts_with("field,crop") and at < 3 and damage is :junk | :negative | :too_large
  if is_new_name { return none }
  has_both_flows =
    header.ends_with("new_meter") and not (cells[4].is_empty() or cells[5].is_empty())
  may_be_blank = cells[at].is_empty()
    or column is "angle" | "start_inches" | "new_meter"
    or (has_both_flows and (column == "gpm" or (column == "meter" and cells[6].is_empty())))
    or (column == "gauge" and at == 2)
    or (column == "soil_inches" and cells[at + 1].is_empty())
  match damage {
    :junk => cells[at] = "{cells[at]}x"
    :negative => cells[at] = "-1"
    :too_large => cells[at] = "1000000000000"
    :lost_cell => _ = cells.remove(at)
    :extra_cell => cells.insert(at, "1")
    :open_quote => cells[at] = "\"{cells[at]}"
    :blank if may_be_blank => return none
    :blank => cells[at] = ""
  }

  cells.join(",")
}

type FileNumber = Int where 0 <= it < 5

test "a damaged row anywhere in a farm stops the run and is named" (
  drawn: drawn_farm.Farm,
  file: FileNumber,
  row: u16,
  cell: u8,
  damage: Damage,
) with scenarios {
  (name, lines) = drawn.files()[file]
  if lines.size == 1 { return }
  at = 1 + row % (lines.size - 1)
  bad = damaged(lines[0], lines[at], cell, damage) else return
  with_drawn(drawn, () => {
    write_lines(name, lines[..at].map(line => line) + [bad] + lines[at + 1..].map(line => line))

    // That's so even if the row is another field's.
    outcome = run_command("balance farm --field West")
    expect (outcome.exit_code, outcome.stdout) == (1, "")
    expect outcome.stderr.starts_with("wedges: {name} line {at + 1}: ")
  })
}

type BlankCells = List<BlankCell> where 1 <= it.size <= 12

table BlankCell | written: Str {
  empty         | ""
  space         | " "
  spaces        | "   "
  quoted        | "\" \""
}

// A row of blank cells, and where it goes among a file's lines.
data BlankRow { cells: BlankCells, is_at_top: Bool, place: u16 }

fn with_blank_rows(lines: [Text], blanks: [BlankRow]) -> List<Text> {
  var all = copy lines
  for blank in blanks {
    at = if blank.is_at_top { 0 } else { blank.place % (all.size + 1) }
    all.insert(at, blank.cells.map(cell => cell.written).join(","))
  }

  all
}

test "blank rows anywhere in a farm change nothing but the line numbers" (
  drawn: drawn_farm.Farm,
  blanks: List<BlankRow>,
  file: FileNumber,
) with scenarios {
  with_drawn(drawn, () => {
    season = drawn_report("season farm")
    for (name, lines) in drawn.files() { write_lines(name, with_blank_rows(lines, blanks)) }
    expect drawn_report("season farm") == season

    (name, lines) = drawn.files()[file]
    write_lines(name, with_blank_rows(lines, blanks) + [" ,x"])
    line = lines.size + blanks.size + 1
    expect run_command("season farm")
      == refused(1, "{name} line {line}: a row has a different number of cells than the header")
  })
}
