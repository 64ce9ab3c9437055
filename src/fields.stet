// Reads fields.csv, which has a row for each pivot.
import ./route { TurnSeconds }
import ./sheet { Row }
import ./wedges { WedgeDegrees }

pub data Field {
  name: Text,
  crop: Text,
  gauge: Text?,  // With no rain gauge, a field counts no rain.
  wedge_degrees: WedgeDegrees,
  fastest_turn: TurnSeconds,
}

// The wedges' numbers, clockwise from north.
pub fn Field.wedges(self) -> List<Int> { List.filled_by(360 / @wedge_degrees, wedge => wedge) }

pub fn Field.wedge_label(self, wedge: Int) -> Text {
  "{(wedge * @wedge_degrees).zero_pad(3)}-{((wedge + 1) * @wedge_degrees).zero_pad(3)}"
}

// The fields by name, in the order of the file.
pub type Fields = Map<Text, Field>

pub fn read(text: Str) -> Fields {
  var fields = Fields()
  sheet.each_row(text, ["field", "crop", "gauge", "wedge_degrees", "fastest_turn_hours"], row => {
    name = row.name("field")
    if fields.has(name) { fail row.problem("{name} is listed twice") }
    fields[name] = Field {
      name,
      crop: row.name("crop"),
      gauge: if row.cell("gauge").is_empty() { none } else { row.cell("gauge") },
      wedge_degrees: read_wedge_degrees(row),
      fastest_turn: row.scaled("fastest_turn_hours", 0.01, 10_000, 3600),
    }
  })

  fields
}

fn read_wedge_degrees(row: Row) -> WedgeDegrees {
  if row.cell("wedge_degrees").to_int() is some(number)
      and WedgeDegrees.of(number) is some(degrees) {
    return degrees
  }

  fail row.expected("wedge_degrees", "a whole number that divides 360")
}

// The name in another file's `field` column. A misspelled one mustn't lose its row.
pub fn name_in(row: Row, fields: Fields) -> Str {
  name = row.name("field")
  if not fields.has(name) { fail row.problem("{name} isn't in fields.csv") }
  name
}
