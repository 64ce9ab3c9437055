import ./readings { Angle, Direction }
import ./samples { monday }
import ./sheet { Problem }

const columns = ["field", "time", "angle", "direction", "meter", "gpm", "new_meter"]

// The header stops where the widest row does, and has at least the columns up to `meter`.
pub fn read_rows(rows: [any Shown]) -> Map<Text, Logbook> {
  lines = rows.map(row => "{row}")
  width = max(lines.map(line => line.count(",") + 1).max() else 0, 5)
  read("{columns[..width].join(",")}\n{lines.join("\n")}", samples.fields_named(["A", "B"]))
}

pub fn readings_of_a(rows: [any Shown]) -> List<Reading> {
  logs = read_rows(rows)
  (logs.get("A") else panic("A has readings")).readings
}

// The gallons that field A had pumped by each reading.
pub fn totals(rows: [any Shown]) -> List<Int> { readings_of_a(rows).map(reading => reading.total) }

// Fills out rows of field A that have just a time of day, and the cells of meter, gpm and
// new_meter.
pub fn one_day(rows: [any Shown]) -> List<Text> {
  rows.map(row => {
    cells = "{row}".split(',').map(cell => copy cell)
    "A,2026-06-01 {cells[0]},0,stopped,{cells[1..].join(",")}"
  })
}

pub fn hours_and_minutes(minutes: Int) -> Text {
  "{(minutes / 60).zero_pad(2)}:{(minutes % 60).zero_pad(2)}"
}

pub type Gpm = Int where 0 <= it <= 900

test "the end of summer time doesn't turn the clock back" {
  found = readings_of_a([
    "A,2026-11-01T01:50:00-05:00,0,forward,0",
    "A,2026-11-01T01:05:00-06:00,1,forward,5",
    "A,2026-11-01T07:20:00Z,2,forward,9",
  ])

  expect found.map(reading => reading.at - found[0].at) == [0, 900, 1800]
  expect found[0].at % day_seconds == 110 * 60
}

test "an offset can't carry a time past the calendar's end" {
  expect read_rows([
    "A,9999-12-31 23:00Z,0,forward,0",
    "A,9999-12-31 23:00-05:00,0,forward,0",
  ]) fails Problem { line: 3, message: "this is after the year 9999" }
}

test "a meter is preferred to a rate, but a field can't switch between them" {
  first = "A,2026-06-01 00:00,0,forward,50,800"
  expect totals([first, "A,2026-06-01 00:01,0,forward,57,800"]) == [0, 7]
  expect totals([first, "A,2026-06-01 00:01,0,forward,,800"]) fails Problem {
    line: 3,
    message: "either this row or line 2 lacks its meter reading",
  }
}

type Minute = Int where 0 <= it <= 300

// How far a row's clock is ahead of UTC, in steps of 90 minutes.
type Offset = Int where -2 <= it <= 2

data Logged {
  is_b: Bool,
  minute: Minute,
  angle: Angle?,
  direction: Direction,
  offset: Offset,
  follows_blank: Bool,
}

// The meter follows the clock, so these rows are sound in any order, with any ties and repeats.
test "every row becomes one reading of its own field" (rows: List<Logged>) {
  noon = monday + 12 * 3600
  var lines = List<Text>()
  for row in rows {
    if row.follows_blank {
      lines.push(if row.is_b { "" } else { ",,,," })
    }

    local = 12 * 60 + row.minute + row.offset * 90
    ahead = (row.offset * 90).abs()
    zone = "{if row.offset < 0 { "-" } else { "+" }}{hours_and_minutes(ahead)}"
    angle = if row.angle is some(it) { "{it / 100}.{(it % 100).zero_pad(2)}" } else { "" }
    direction = if row.direction == :backward { "reverse" } else { row.direction.name }
    name = if row.is_b { "B" } else { "A" }
    lines.push(
      "{name},2026-06-01 {hours_and_minutes(local)}{zone},{angle},{direction},{row.minute * 7}"
    )
  }

  logs = read_rows(lines)
  for (name, is_b) in [("A", false), ("B", true)] {
    own = rows.filter(row => row.is_b == is_b)
    found = logs.get(name)?.readings else []
    expect found.size == own.size
    if own.is_empty() { continue }

    // The field keeps the clock of one of its earliest rows.
    earliest = own.filter(row => own.all(other => row.minute <= other.minute))
    shift = found[0].at - (noon + earliest[0].minute * 60)
    expect earliest.any(row => shift == row.offset * 90 * 60)
    wanted = own.map(row => {
      at = noon + row.minute * 60 + shift
      meter = (row.minute - earliest[0].minute) * 7
      Reading { at, angle: row.angle, direction: row.direction, total: meter }
    })

    expect wanted.all(one => found.count(it => it == one) == wanted.count(it => it == one))
  }
}
