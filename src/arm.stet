// An arm's nozzle spans, from spans.csv, and the depth that gallons make on the ground below them.
import math { pi }
import ./fields { Fields }
import ./sheet { Problem, Row }
import ./wedges { WedgeDegrees }

pub type Inches = Decimal(2)

// A gallon is 231 cubic inches, and a square foot is 144 square inches.
const gallon_depth_on_square_foot = 231.0 / 144.0

const max_feet = 100_000.0

// `gpm` is what the span's nozzles give together. It only matters in proportion to the others.
pub data Span { from_feet: F64, to_feet: F64, gpm: F64 }

// The spans, from the well outward. They don't overlap, and at least one gives water.
pub type Arm { pub readonly spans: List<Span> }

pub fn read(text: Str, known: Fields) -> Map<Text, Arm> {
  var arms = Map<Text, Arm>()
  sheet.each_row(text, ["field", "from_feet", "to_feet", "gpm"], row => {
    span = read_span(row)
    edit arm = arms.get_or_insert(fields.name_in(row, known), Arm { spans: [] })
    if arm.spans.first_where(other => span.overlaps(other)) is some(other) {
      fail row.problem("this overlaps the span at {other.label()}")
    }

    arm.spans.push(span)
  })

  for name, _ in known {
    edit arm = arms.get(name) else fail Problem { line: none, message: "{name} has no spans" }
    if arm.gpm() == 0 {
      fail Problem { line: none, message: "no span of {name} gives water" }
    }

    arm.spans.sort_by(span => span.from_feet)
  }

  arms
}

fn read_span(row: Row) -> Span {
  span = Span {
    from_feet: row.number("from_feet", 0, max_feet),
    to_feet: row.number("to_feet", 0, max_feet),
    gpm: row.number("gpm", 0, 1_000_000),
  }

  if span.to_feet < span.from_feet + 1 {
    fail row.expected("to_feet", "a foot or more past from_feet")
  }

  span
}

fn Span.overlaps(self, other: Span) -> Bool {
  @from_feet < other.to_feet and other.from_feet < @to_feet
}

pub fn Span.label(self) -> Text { "{@from_feet}-{@to_feet} ft" }

// The whole ring that the span covers in a lap.
fn Span.square_feet(self) -> F64 { pi * (@to_feet * @to_feet - @from_feet * @from_feet) }

fn Arm.gpm(self) -> F64 { @spans.sum(span => span.gpm) }

// The average depth when these gallons are pumped over so many degrees of the circle.
pub fn Arm.depth(self, gallons: Int, degrees: Int) -> Inches {
  inches(F64(gallons), @spans.sum(span => span.square_feet()), degrees, :half_even)
}

// The depth below one span, which gets its nozzles' share of the gallons.
pub fn Arm.span_depth(
  self,
  span: Span,
  gallons: Int,
  degrees: Int,
  rounding: Round = :half_even,
) -> Inches {
  inches(F64(gallons) * (span.gpm / @gpm()), span.square_feet(), degrees, rounding)
}

fn inches(gallons: F64, ring_square_feet: F64, degrees: Int, rounding: Round) -> Inches {
  square_feet = ring_square_feet * F64(degrees) / 360
  Inches.from_float(gallons * gallon_depth_on_square_foot / square_feet, rounding)
    else panic("a full meter on a degree of a one-foot span still fits")
}
