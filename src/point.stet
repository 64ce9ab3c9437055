// A point on a field's ground, as --at gives it.
import ./arm { Arm }
import ./fields { Field }
import ./patches { Patch }

type Degrees = Int where 0 <= it <= 360
type Feet = Int where it >= 0

// Clockwise from north, and outward from the well.
pub data Point { degrees: Degrees, feet: Feet }

pub Point is Shown {
  fn text(self) -> Text { "{@degrees},{@feet}" }
}

pub Point is FromText {
  misfit = "must be whole degrees from 0 to 360 and whole feet, such as 215,700"

  fn read(text: Str) -> Point? {
    (degrees, feet) = text.cut(',')
    Point {
      degrees: try Degrees.of(try degrees.parse_digits(10)),
      feet: try Feet.of(try (try feet).parse_digits(10)),
    }
  }
}

// A point on an edge belongs to the ground clockwise and outward of it.
pub fn Point.patch(self, field: Field, arm: Arm) -> Patch? {
  wedge = @degrees % 360 / field.wedge_degrees
  if not field.wedges().has(wedge) { return none }
  span = try arm.spans.first_where(span => span.from_feet <= F64(@feet) < span.to_feet)
  Patch { wedge, span }
}
