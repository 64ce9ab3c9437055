import ./fields { Arc }
import ./samples

test "a point is whole degrees and whole feet" {
  expect Point.read("215,700") == Point { degrees: 215, feet: 700 }
  expect Point.read("360,0") == Point { degrees: 360, feet: 0 }
  expect Point.read("005,0200000") == Point { degrees: 5, feet: 200_000 }
  expect Point.read(each("", ",", "215", "215,", ",700", "1,2,3", "215, 700", "north,1")) is none
  expect Point.read(each("361,0", "-1,0", "0,-1", "+1,0", "1.5,0", "1,0.5", "1e1,0")) is none
}

// The field runs from west to east through north, and has no span from 600 to 700.5 feet.
fn patch_at(degrees: Degrees, feet: Feet) -> Text? {
  known = samples.fields_named(["A"])
  field = Field { ..known.values()[0], arc: Arc { from: 270, degrees: 180 } }
  spans = "field,from_feet,to_feet,gpm\nA,10,300,1\nA,300,600,1\nA,700.5,900,1"
  patch = try Point { degrees, feet }.patch(field, arm.read(spans, known).values()[0])
  "{field.wedge_label(patch.wedge)} {patch.span.label()}"
}

test "a point on an edge belongs to the ground clockwise and outward of it" {
  expect patch_at(270, 10) == "270-360 10-300 ft"
  expect patch_at(359, 299) == "270-360 10-300 ft"
  expect patch_at(each(0, 89, 360), 300) == "000-090 300-600 ft"
  expect patch_at(0, each(701, 899)) == "000-090 700.5-900 ft"
}

test "there's no patch beyond the stops, or where no span passes" {
  expect patch_at(each(90, 180, 269), 100) is none
  expect patch_at(0, each(0, 9, 600, 700, 900, Int.max_value())) is none
}
