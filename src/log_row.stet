// Reads the cells of one row of log.csv.
import ./rates { Rate, rate_scale }
import ./readings { Angle, Direction, Gallons, degree, full_turn }
import ./sheet { Problem, Row }
import ./stamps { Stamp }

// One row of the log, as it was written.
pub data Entry {
  line: Int,
  stamp: Stamp,
  angle: Angle?,
  direction: Direction,
  dial: Gallons?,  // What the meter shows.
  is_new_meter: Bool,
  rate: Rate?,
} where dial is not none or (rate is not none and not is_new_meter)

pub fn Entry.problem(self, message: Str) -> Problem { Problem { line: @line, message } }

pub fn read(row: Row) -> Entry {
  stamp = stamps.parse(row.cell("time"))
    else fail row.expected("time", "a date and time such as 2026-06-01 14:30")
  angle = row.optional_scaled("angle", 0, 360, degree).map(it => it % full_turn)

  // Lowering a word copies it, and most need no lowering.
  word = row.cell("direction")
  direction = parse_direction(word)
    else parse_direction(word.lower_ascii())
    else fail row.expected("direction", "forward, reverse or stopped")
  rate = row.optional_scaled("gpm", 0, 1_000_000, rate_scale)
  is_new_meter = is_marked(row)
  dial = read_dial(row)
  if dial is none and rate is none { fail row.problem("the row has neither a meter nor a gpm") }
  Entry { line: row.line, stamp, angle, direction, dial, is_new_meter, rate }
}

fn is_marked(row: Row) -> Bool {
  mark = row.cell("new_meter")
  if mark.is_empty() { return false }
  if not mark.equals_no_case_ascii("yes") { fail row.expected("new_meter", "yes or blank") }
  if row.cell("meter").is_empty() {
    fail row.problem("new_meter is yes, but the row has no meter")
  }

  true
}

fn read_dial(row: Row) -> Gallons? {
  gallons = try row.optional_number("meter", 0, 999_999_999_999)
  gallons.floor().to_int() else panic("the range fits an Int")
}

table parse_direction(word: Str) -> Direction? {
  "forward" or "cw"  => :forward
  "reverse" or "ccw" => :backward
  "stopped"          => :stopped
  else               => none
}
