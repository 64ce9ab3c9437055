// Runs the real main on a simulated machine, and reads what it prints. The tests that do so are in
// end_to_end/, which has a file for each subject.
import server/scenarios { CommandResult, run_command }

// The whole text of a farm's files.
pub data Files {
  fields: Text,
  spans: Text = "field,from_feet,to_feet,gpm\nHome,0,1320,800",
  log: Text,
  rain: Text = "gauge,date,inches",
  need: Text = "crop,from,inches_per_week\ncotton,2026-06-01,1.75",
}

// Plays a scene on a new machine, which has these files in a folder named farm.
pub fn Files.play(self, scene: fn()) {
  files = [
    ("farm/fields.csv", @fields.bytes),
    ("farm/spans.csv", @spans.bytes),
    ("farm/log.csv", @log.bytes),
    ("farm/rain.csv", @rain.bytes),
    ("farm/need.csv", @need.bytes),
  ]

  scenarios.run(main, autostart: false, files: files, scene)
}

pub fn Files.run(self, command: Str) -> CommandResult {
  var outcome = CommandResult {}
  @play(() => { outcome = run_command(command) })
  outcome
}

// What a command prints, with no blank lines and with single spaces between the columns.
pub fn Files.printed(self, command: Str) -> List<Text> {
  outcome = @run(command)
  expect (outcome.exit_code, outcome.stderr) == (0, "")
  outcome.stdout.lines()
    .filter(line => not line.is_blank())
    .map(line => line.words().list().join(" "))
}

pub fn refused(exit_code: u8, message: Str) -> CommandResult {
  CommandResult { exit_code, stderr: "wedges: {message}\n" }
}

pub fn number_in(line: Str, word: Int) -> Int {
  line.words().list()[word].replace(",", "").to_int() else panic("that's a number")
}

// The gallons in the rows of a report's tables of wedges. A row for a patch has "ft" in it.
pub fn gallons_in_tables(lines: [Text]) -> Int {
  rows = lines.filter(line => line.get(3) == '-' or line.starts_with("outside"))
  rows.filter(row => not row.contains(" ft ")).sum(row => number_in(row, 1))
}
