import ./logs { one_day, read_rows, readings_of_a, totals }
import ./samples { monday }

test "the columns may come in any order" {
  text = "new_meter,gpm,meter,direction,angle,time,field\nyes,0,7,cw,5,2026-06-01 00:00,A"
  first = logs.read(text, samples.fields_named(["A"])).values()[0].first()
  expect (first.at, first.angle, first.direction) == (monday, 500, :forward)
  expect first.has_meter and first.is_new_meter and first.is_pumping == false
}

test "360 degrees is north" {
  expect readings_of_a(["A,2026-06-01 00:00,{each("360", "359.999")},stopped,0"])[0].angle == 0
}

test "a row that can't be trusted is named" {
  bad = each(
    "C,2026-06-02 00:00,0,forward,200",
    "A,2026-06-31 00:00,0,forward,200",
    "A,2026-06-02,0,forward,200",
    "A,2026-06-02 00:00+5,0,forward,200",
    "A,2026-06-02 00:00Z,0,forward,200",
    "A,2027-06-02 00:01,0,forward,200",
    "A,2026-06-02 00:00,360.1,forward,200",
    "A,2026-06-02 00:00,0,sideways,200",
    "A,2026-06-02 00:00,0,forward,",
    "A,2026-06-02 00:00,0,forward,1000000000000",
  )

  expect read_rows(["A,2026-06-01 00:00,0,forward,100", bad]) fails Problem { line: 3, .. }
}

test "a rate beside a meter has to be readable, since it says whether the pump was on" {
  expect totals(["A,2026-06-01 00:00,0,forward,50,{each("off", "-1")}"]) fails Problem {
    line: 2,
    ..,
  }
}

test "a mark has to be yes, and beside a meter" {
  mark = each("no", "y", "1", "yess")
  expect totals(one_day(["06:00,5,,{mark}"])) fails Problem { line: 2, .. }
  expect totals(one_day(["06:00,,{each("400", "")},yes"])) fails Problem {
    line: 2,
    message: "new_meter is yes, but the row has no meter",
  }
}
