import ./readings { Gallons }
import ./samples

fn arm_of(rows: Str) -> Arm {
  arms = read("field,from_feet,to_feet,gpm\n{rows}", samples.fields_named(["A"]))
  arms.get("A") else panic("A has spans")
}

test "27,154 gallons make an inch on an acre" {
  // A quarter-mile arm covers 125.66 acres.
  arm = arm_of("A,0,1320,800")
  expect arm.depth(3_412_300, 360) == 1.00
  expect arm.depth(3_412_300, 15) == 24.00
}

test "each span's depth follows its nozzles and the area of its ring" {
  // The outer ring has three times the area of the inner, but only the same flow.
  arm = arm_of("A,660,1320,400\nA,0,660,400")
  expect arm.spans.map(span => arm.span_depth(span, 3_412_300, 360)) == [2.00, 0.67]
}

test "ground with no span above it isn't counted" {
  expect arm_of("A,660,1320,400").depth(3_412_300, 360) == 1.33
}

test "the most water on the least ground has a depth" {
  arm = arm_of("A,0,1,1e-320")
  expect arm.span_depth(arm.spans[0], 999_999_999_999, 1) > 183_000_000_000_000
}

// The claims about `short` try only the most water that a place could have had, so they rely on
// this.
test "more gallons never make less depth" (gallons: Gallons, more: u8, degrees: WedgeDegrees) {
  arm = arm_of("A,0,1,7\nA,1,660.5,0.3\nA,700,1320,400")
  expect arm.depth(gallons, degrees) <= arm.depth(gallons + more, degrees)
  for span in arm.spans {
    expect arm.span_depth(span, gallons, degrees) <= arm.span_depth(span, gallons + more, degrees)
  }
}

test "spans that make no arm are refused" {
  expect arm_of("A,0,200,5\nA,199,300,5") fails Problem {
    line: 3,
    message: "this overlaps the span at 0-200 ft",
  }

  expect arm_of("A,200,{each("200", "100")},5") fails Problem { line: 2, .. }
  expect arm_of("A,0,200,0") fails Problem { line: none, message: "no span of A gives water" }
  expect arm_of("") fails Problem { line: none, message: "A has no spans" }
}
