// Reads fields.csv, which has a row for each pivot.
import ./arm { Inches }
import ./arm_limits { Limits, Stops, TurnSeconds }
import ./readings { degree }
import ./sheet { Row }
import ./wedges { WedgeDegrees }

pub data Field {
  name: Text,
  crop: Text,
  gauge: Text?,  // With no rain gauge, a field counts no rain.
  wedge_degrees: WedgeDegrees,
  fastest_turn: TurnSeconds,
  arc: Arc? = none,  // This is none for a full circle.
  soil: Soil? = none,
}

// The most water that the soil `holds` for the crop, and what it had at the `start` of the season.
pub data Soil { holds: Inches, start: Inches } where 0 <= start <= holds

// The part of a circle that's watered, which runs clockwise from `from` for `degrees`.
pub data Arc { from: Int, degrees: Int }

// The numbers of the wedges that have a crop, clockwise from the start of the arc or from north.
pub fn Field.wedges(self) -> List<Int> {
  arc = @arc else Arc { from: 0, degrees: 360 }
  List.filled_by(arc.degrees / @wedge_degrees, index => {
    (arc.from + index * @wedge_degrees) % 360 / @wedge_degrees
  })
}

pub fn Field.wedge_label(self, wedge: Int) -> Text {
  "{(wedge * @wedge_degrees).zero_pad(3)}-{((wedge + 1) * @wedge_degrees).zero_pad(3)}"
}

pub fn Field.limits(self, gap: Duration) -> Limits {
  Limits {
    fastest_turn: @fastest_turn,
    gap_seconds: gap.seconds(),
    stops: @arc.map(arc => Stops { first: arc.from % 360 * degree, apart: arc.degrees * degree }),
  }
}

// What fields.csv and --gap say that this field's arm can do. Claims use this to check
// Field.limits, so the two are kept apart.
pub spec fn own_limits(field: Field, gap: Duration) -> Limits {
  free = Limits { fastest_turn: field.fastest_turn, gap_seconds: gap.seconds() }
  arc = field.arc else return free
  Limits { ..free, stops: Stops { first: arc.from % 360 * 100, apart: arc.degrees * 100 } }
}

// The fields by name, in the order of the file.
pub type Fields = Map<Text, Field>

pub fn read(text: Str) -> Fields {
  var fields = Fields()
  sheet.each_row(text, ["field", "crop", "gauge", "wedge_degrees", "fastest_turn_hours"], row => {
    name = row.name("field")
    if fields.has(name) { fail row.problem("{name} is listed twice") }
    wedge_degrees = read_wedge_degrees(row)
    fields[name] = Field {
      name,
      crop: row.name("crop"),
      gauge: if row.cell("gauge").is_empty() { none } else { row.cell("gauge") },
      wedge_degrees,
      fastest_turn: row.scaled("fastest_turn_hours", 0.01, 10_000, 3600),
      arc: read_arc(row, wedge_degrees),
      soil: read_soil(row),
    }
  })

  fields
}

fn read_wedge_degrees(row: Row) -> WedgeDegrees {
  if row.cell("wedge_degrees").to_int() is some(number)
      and WedgeDegrees.of(number) is some(degrees) {
    return degrees
  }

  fail row.expected("wedge_degrees", "a whole number that divides 360")
}

fn read_arc(row: Row, wedge_degrees: WedgeDegrees) -> Arc? {
  if row.cell("arc_from").is_empty() and row.cell("arc_to").is_empty() { return none }
  from = read_edge(row, "arc_from", wedge_degrees)
  degrees = (read_edge(row, "arc_to", wedge_degrees) - from).floor_mod(360)
  if degrees == 0 { none } else { Arc { from, degrees } }
}

// A wedge that was only partly in the arc would always look dry.
fn read_edge(row: Row, column: Str, wedge_degrees: WedgeDegrees) -> Int {
  if row.cell(column).to_int() is some(edge) and 0 <= edge <= 360 and edge % wedge_degrees == 0 {
    return edge
  }

  fail row.expected(column, "a multiple of {wedge_degrees} from 0 to 360")
}

fn read_soil(row: Row) -> Soil? {
  holds = read_depth(row, "soil_inches")
  start = read_depth(row, "start_inches")
  full = holds else {
    if start is not none {
      fail row.problem("start_inches is given without soil_inches")
    }

    return none
  }

  if (start else full) > full {
    fail row.expected("start_inches", "no more than soil_inches")
  }

  Soil { holds: full, start: start else full }
}

fn read_depth(row: Row, column: Str) -> Inches? {
  Inches.units(try row.optional_scaled(column, 0, 100, 100))
}

// The name in another file's `field` column. A misspelled one mustn't lose its row.
pub fn name_in(row: Row, fields: Fields) -> Str {
  name = row.name("field")
  if not fields.has(name) { fail row.problem("{name} isn't in fields.csv") }
  name
}
