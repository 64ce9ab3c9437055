import ./logs { Gpm, hours_and_minutes, one_day, read_rows, readings_of_a, totals }
import ./samples
import ./sheet { Problem }

test "a new meter may begin at any reading, and counts on from there" {
  start = each(0, 520, 530, 531, 999_999_999_992)
  mark = each("yes", "YES", " Yes ")
  expect totals(one_day([
    "06:00,500,,",
    "07:00,530,,",
    "08:00,{start},,{mark}",
    "09:00,{start + 7},,",
  ])) == [0, 30, 30, 37]
}

test "a mark on a field's first reading has no effect" {
  expect totals(one_day(["06:00,500,,{each("yes", "")}", "07:00,530,,"])) == [0, 30]
}

test "the 12 digits limit what the meters counted, and not what they show" {
  expect totals(one_day([
    "06:00,999999999990,,", "07:00,999999999999,,", "08:00,0,,yes", "09:00,500,,",
  ])) == [0, 9, 9, 509]
}

test "a meter that goes down is refused" {
  expect read_rows([
    "A,2026-06-02 00:00,0,forward,99",
    "A,2026-06-01 00:00,0,forward,100",
  ]) fails Problem {
    line: 2,
    message: "the meter has gone down since line 3. If it's new or reset, put yes in new_meter",
  }
}

test "a new meter can't go down either" {
  expect totals(one_day(["06:00,5,,", "07:00,900,,yes", "08:00,899,,"])) fails Problem {
    line: 4,
    ..,
  }
}

test "a meter may rise by 100,000 gallons plus 10,000 a minute, and by no more" {
  (time, most) =
    each(("06:00", 100_000), ("06:00:01", 100_166), ("06:01:30", 115_000), ("07:00", 700_000))
  first = "06:00,5,{each("", "800")},"
  expect totals(one_day([first, "{time},{5 + most},,"])) == [0, most]
  expect totals(one_day([first, "{time},{6 + most},,"])) fails Problem { line: 3, .. }
}

test "an unmarked copy is named wherever it is, among other rows of its time" {
  start = each(20, 530, 7000)
  var rows: List<Text> = ["06:00Z,500,,", "07:00Z,531,,", "07:00Z,{start},,yes", "07:00Z,9,,yes"]
  at = each(0..=4)
  rows.insert(at, each("07:00Z,{start},,", "02:00:00-05:00,{start}.5,400,"))
  expect totals(one_day(rows)) fails Problem { line: at + 2, .. }
}

test "a row isn't a copy if it's marked too, or has another time, meter or field" {
  marked = "07:00,900,,yes"
  expect totals(one_day(["06:00,500,,", marked, each(marked, "07:00:01,900,,")])) == [0, 0, 0]
  expect totals(one_day(["06:00,500,,", marked, "07:00,899,,"])) == [0, 399, 399]

  rows = "A,2026-06-01 07:00,0,cw,900,yes\nB,2026-06-01 07:00,0,cw,900,"
  known = samples.fields_named(["A", "B"])
  expect logs.read("field,time,angle,direction,meter,new_meter\n{rows}", known).size == 2
}

// For each step, whether its meter is stuck.
fn stuck(rows: [any Shown]) -> List<Bool> {
  readings_of_a(one_day(rows))[1..].map(reading => reading.is_meter_stuck)
}

test "a meter is stuck once the lower rates add up to any fraction over 5,000 gallons" {
  (rate, is_over) = each(("500", false), ("500.001", true))
  expect stuck(["06:00,7,900,", "06:05,7,{rate},", "06:10,7,900,", "06:10:01,7,1,"])
    == [false, is_over, true]
}

test "a rise or a change of meter starts that sum again" {
  row = each("06:20,8,500,", "06:20,8,500,yes")
  expect stuck(["06:00,7,500,", "06:11,7,500,", row, "06:30,8,500,", "06:31,8,500,"])
    == [true, false, false, true]
}

test "a step that takes no time, or lacks a rate above 0, isn't stuck but keeps the sum" {
  rest = "07:00,7,{each("0", "")},"
  expect stuck(["06:00,7,500,", "06:11,7,500,", "06:11,7,500,", rest, "08:00,7,1,", "08:01,7,1,"])
    == [true, false, false, false, true]
}

type Tick = Int where 1 <= it <= 5000
type Wait = Int where 0 <= it <= 100
type Waits = List<Wait> where it.size <= 14

test "a sound meter is never stuck, even if it counts in steps of 5,000 gallons" (
  tick: Tick,
  gpm: Gpm,
  waits: Waits,
) {
  rows = List.filled_by(waits.size + 1, row => {
    minutes = waits[..row].sum()
    "{hours_and_minutes(minutes)},{minutes * gpm / tick * tick},{gpm},"
  })

  expect not stuck(rows).has(true)
}

test "the greatest rate beside a still meter for ten thousand years is refused, and doesn't overflow" {
  expect totals([
    "A,0001-01-01 00:00,0,cw,5,1000000",
    "A,9999-01-01 00:00,0,cw,5,1000000",
  ]) fails Problem { line: 3, .. }
}
