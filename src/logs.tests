import ./readings { Angle, Direction }
import ./samples { monday }
import ./sheet { Problem }

const columns = ["field", "time", "angle", "direction", "meter", "gpm", "new_meter"]

// The header stops where the widest row does, and has at least the columns up to `meter`.
pub fn read_rows(rows: [any Shown]) -> Map<Text, Logbook> {
  lines = rows.map(row => "{row}")
  width = max(lines.map(line => line.count(",") + 1).max() else 0, 5)
  read("{columns[..width].join(",")}\n{lines.join("\n")}", samples.fields_named(["A", "B"]))
}

pub fn readings_of_a(rows: [any Shown]) -> List<Reading> {
  logs = read_rows(rows)
  (logs.get("A") else panic("A has readings")).readings
}

// The gallons that field A had pumped by each reading.
pub fn totals(rows: [any Shown]) -> List<Int> { readings_of_a(rows).map(reading => reading.total) }

// Fills out rows of field A that have just a time of day, and the cells of meter, gpm and
// new_meter.
pub fn one_day(rows: [any Shown]) -> List<Text> {
  rows.map(row => {
    cells = "{row}".split(',').map(cell => copy cell)
    "A,2026-06-01 {cells[0]},0,stopped,{cells[1..].join(",")}"
  })
}

pub fn hours_and_minutes(minutes: Int) -> Text {
  "{(minutes / 60).zero_pad(2)}:{(minutes % 60).zero_pad(2)}"
}

pub type Gpm = Int where 0 <= it <= 900

test "the end of summer time doesn't turn the clock back" {
  found = readings_of_a([
    "A,2026-11-01T01:50:00-05:00,0,forward,0",
    "A,2026-11-01T01:05:00-06:00,1,forward,5",
    "A,2026-11-01T07:20:00Z,2,forward,9",
  ])

  expect found.map(reading => reading.at - found[0].at) == [0, 900, 1800]
  expect found[0].at % day_seconds == 110 * 60
}

test "a meter that goes down is refused" {
  expect read_rows([
    "A,2026-06-02 00:00,0,forward,99",
    "A,2026-06-01 00:00,0,forward,100",
  ]) fails Problem {
    line: 2,
    message: "the meter has gone down since line 3. If it's new or reset, put yes in new_meter",
  }
}

test "an offset can't carry a time past the calendar's end" {
  expect read_rows([
    "A,9999-12-31 23:00Z,0,forward,0",
    "A,9999-12-31 23:00-05:00,0,forward,0",
  ]) fails Problem { line: 3, message: "this is after the year 9999" }
}

test "a meter is preferred to a rate, but a field can't switch between them" {
  first = "A,2026-06-01 00:00,0,forward,50,800"
  expect totals([first, "A,2026-06-01 00:01,0,forward,57,800"]) == [0, 7]
  expect totals([first, "A,2026-06-01 00:01,0,forward,,800"]) fails Problem {
    line: 3,
    message: "either this row or line 2 lacks its meter reading",
  }
}

test "a new meter may begin at any reading, and counts on from there" {
  start = each(0, 520, 530, 531, 999_999_999_992)
  mark = each("yes", "YES", " Yes ")
  expect totals(one_day([
    "06:00,500,,",
    "07:00,530,,",
    "08:00,{start},,{mark}",
    "09:00,{start + 7},,",
  ])) == [0, 30, 30, 37]
}

test "a mark on a field's first reading has no effect" {
  expect totals(one_day(["06:00,500,,{each("yes", "")}", "07:00,530,,"])) == [0, 30]
}

test "an unmarked copy is named wherever it is, among other rows of its time" {
  start = each(20, 530, 7000)
  var rows: List<Text> = ["06:00Z,500,,", "07:00Z,531,,", "07:00Z,{start},,yes", "07:00Z,9,,yes"]
  at = each(0..=4)
  rows.insert(at, each("07:00Z,{start},,", "02:00:00-05:00,{start}.5,400,"))
  expect totals(one_day(rows)) fails Problem { line: at + 2, .. }
}

test "a row isn't a copy if it's marked too, or has another time, meter or field" {
  marked = "07:00,900,,yes"
  expect totals(one_day(["06:00,500,,", marked, each(marked, "07:00:01,900,,")])) == [0, 0, 0]
  expect totals(one_day(["06:00,500,,", marked, "07:00,899,,"])) == [0, 399, 399]

  rows = "A,2026-06-01 07:00,0,cw,900,yes\nB,2026-06-01 07:00,0,cw,900,"
  known = samples.fields_named(["A", "B"])
  expect read("field,time,angle,direction,meter,new_meter\n{rows}", known).size == 2
}

test "a new meter can't go down either" {
  expect totals(one_day(["06:00,5,,", "07:00,900,,yes", "08:00,899,,"])) fails Problem {
    line: 4,
    ..,
  }
}

test "the 12 digits limit what the meters counted, and not what they show" {
  expect totals(one_day([
    "06:00,999999999990,,", "07:00,999999999999,,", "08:00,0,,yes", "09:00,500,,",
  ])) == [0, 9, 9, 509]
}

test "a meter may rise by 100,000 gallons plus 10,000 a minute, and by no more" {
  (time, most) =
    each(("06:00", 100_000), ("06:00:01", 100_166), ("06:01:30", 115_000), ("07:00", 700_000))
  first = "06:00,5,{each("", "800")},"
  expect totals(one_day([first, "{time},{5 + most},,"])) == [0, most]
  expect totals(one_day([first, "{time},{6 + most},,"])) fails Problem { line: 3, .. }
}

// For each step, whether its meter is stuck.
fn stuck(rows: [any Shown]) -> List<Bool> {
  readings_of_a(one_day(rows))[1..].map(reading => reading.is_meter_stuck)
}

test "a meter is stuck once the lower rates add up to any fraction over 5,000 gallons" {
  (rate, is_over) = each(("500", false), ("500.001", true))
  expect stuck(["06:00,7,900,", "06:05,7,{rate},", "06:10,7,900,", "06:10:01,7,1,"])
    == [false, is_over, true]
}

test "a rise or a change of meter starts that sum again" {
  row = each("06:20,8,500,", "06:20,8,500,yes")
  expect stuck(["06:00,7,500,", "06:11,7,500,", row, "06:30,8,500,", "06:31,8,500,"])
    == [true, false, false, true]
}

test "a step that takes no time, or lacks a rate above 0, isn't stuck but keeps the sum" {
  rest = "07:00,7,{each("0", "")},"
  expect stuck(["06:00,7,500,", "06:11,7,500,", "06:11,7,500,", rest, "08:00,7,1,", "08:01,7,1,"])
    == [true, false, false, false, true]
}

type Tick = Int where 1 <= it <= 5000
type Wait = Int where 0 <= it <= 100
type Waits = List<Wait> where it.size <= 14

test "a sound meter is never stuck, even if it counts in steps of 5,000 gallons" (
  tick: Tick,
  gpm: Gpm,
  waits: Waits,
) {
  rows = List.filled_by(waits.size + 1, row => {
    minutes = waits[..row].sum()
    "{hours_and_minutes(minutes)},{minutes * gpm / tick * tick},{gpm},"
  })

  expect not stuck(rows).has(true)
}

type Minute = Int where 0 <= it <= 300

// How far a row's clock is ahead of UTC, in steps of 90 minutes.
type Offset = Int where -2 <= it <= 2

data Logged {
  is_b: Bool,
  minute: Minute,
  angle: Angle?,
  direction: Direction,
  offset: Offset,
  follows_blank: Bool,
}

// The meter follows the clock, so these rows are sound in any order, with any ties and repeats.
test "every row becomes one reading of its own field" (rows: List<Logged>) {
  noon = monday + 12 * 3600
  var lines = List<Text>()
  for row in rows {
    if row.follows_blank {
      lines.push(if row.is_b { "" } else { ",,,," })
    }

    local = 12 * 60 + row.minute + row.offset * 90
    ahead = (row.offset * 90).abs()
    zone = "{if row.offset < 0 { "-" } else { "+" }}{hours_and_minutes(ahead)}"
    angle = if row.angle is some(it) { "{it / 100}.{(it % 100).zero_pad(2)}" } else { "" }
    direction = if row.direction == :backward { "reverse" } else { row.direction.name }
    name = if row.is_b { "B" } else { "A" }
    lines.push(
      "{name},2026-06-01 {hours_and_minutes(local)}{zone},{angle},{direction},{row.minute * 7}"
    )
  }

  logs = read_rows(lines)
  for (name, is_b) in [("A", false), ("B", true)] {
    own = rows.filter(row => row.is_b == is_b)
    found = logs.get(name)?.readings else []
    expect found.size == own.size
    if own.is_empty() { continue }

    // The field keeps the clock of one of its earliest rows.
    earliest = own.filter(row => own.all(other => row.minute <= other.minute))
    shift = found[0].at - (noon + earliest[0].minute * 60)
    expect earliest.any(row => shift == row.offset * 90 * 60)
    wanted = own.map(row => {
      at = noon + row.minute * 60 + shift
      meter = (row.minute - earliest[0].minute) * 7
      Reading { at, angle: row.angle, direction: row.direction, total: meter }
    })

    expect wanted.all(one => found.count(it => it == one) == wanted.count(it => it == one))
  }
}

test "the greatest rate beside a still meter for ten thousand years is refused, and doesn't overflow" {
  expect totals([
    "A,0001-01-01 00:00,0,cw,5,1000000",
    "A,9999-01-01 00:00,0,cw,5,1000000",
  ]) fails Problem { line: 3, .. }
}
