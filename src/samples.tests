// Values that several modules' tests share.
import time
import ./fields { Fields }
import ./readings { Direction, Logbook, Reading, degree }

pub const monday = 1_780_272_000  // 2026-06-01

// Cotton fields with these names, which share the gauge at the barn.
pub fn fields_named(names: [Str]) -> Fields {
  rows = names.map(name => "{name},cotton,barn,90,18\n").join("")
  fields.read("field,crop,gauge,wedge_degrees,fastest_turn_hours\n{rows}")
}

pub fn june(first: Int, last: Int) -> List<time.Date> {
  List.filled_by(last - first + 1, index => time.Date { year: 2026, month: 6, day: first + index })
}

// Each row has the second, the angle in degrees, the direction and the gallons so far.
pub fn logbook(rows: [(Int, Int?, Direction, Int)]) -> Logbook {
  all = rows.map(((at, angle, direction, gallons)) => {
    Reading { at, angle: angle.map(it => it * degree), direction, total: gallons }
  })

  var log = Logbook.new(all[0])
  for reading in all[1..] { expect log.add(reading) }
  log
}
