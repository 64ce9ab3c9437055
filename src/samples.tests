// Values that several modules' tests share.
import time
import ./fields { Fields }

// Cotton fields with these names, which share the gauge at the barn.
pub fn fields_named(names: [Str]) -> Fields {
  rows = names.map(name => "{name},cotton,barn,90,18\n").join("")
  fields.read("field,crop,gauge,wedge_degrees,fastest_turn_hours\n{rows}")
}

pub fn june(first: Int, last: Int) -> List<time.Date> {
  List.filled_by(last - first + 1, index => time.Date { year: 2026, month: 6, day: first + index })
}
