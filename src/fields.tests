import ./sheet { Problem }

const header = "field,crop,gauge,wedge_degrees,fastest_turn_hours\n"

test "fields keep the order of the file" {
  expect read("{header}West,cotton,barn,15,18.5\nEast,milo,,360,24\n").values() == [
    Field { name: "West", crop: "cotton", gauge: "barn", wedge_degrees: 15, fastest_turn: 66_600 },
    Field { name: "East", crop: "milo", gauge: none, wedge_degrees: 360, fastest_turn: 86_400 },
  ]
}

test "wedges have to fill the circle evenly" {
  expect read(
    "{header}West,cotton,barn,{each("0", "7", "-15", "22.5", "720")},18\n"
  ) fails Problem { line: 2, .. }
}

test "a field can't be listed twice" {
  expect read("{header}West,cotton,barn,15,18\nWest,cotton,barn,10,18\n") fails Problem {
    line: 3,
    message: "West is listed twice",
  }
}

fn wedges_of_arc(from: Str, to: Str) -> List<Int> {
  read("{header.trim()},arc_from,arc_to\nWest,cotton,,90,18,{from},{to}").values()[0].wedges()
}

test "a part circle has only the wedges in its arc, which may cross north" {
  expect wedges_of_arc("270", "180") == [3, 0, 1]
  expect wedges_of_arc("180", "360") == [2, 3]
  expect wedges_of_arc("360", "90") == [0]
  expect wedges_of_arc("0", "360") == [0, 1, 2, 3]
  expect wedges_of_arc("", "") == [0, 1, 2, 3]
}

test "an arc needs both ends, on the edges of wedges" {
  expect wedges_of_arc("90", each("", "100", "450", "-90")) fails Problem { line: 2, .. }
}

fn soil_of(holds: Str, start: Str) -> Soil? {
  text = "{header.trim()},soil_inches,start_inches\nWest,cotton,,90,18,{holds},{start}"
  read(text).values()[0].soil
}

test "a soil begins full unless its start is given" {
  expect soil_of("1.25", "") == Soil { holds: 1.25, start: 1.25 }
  expect soil_of("100", "0") == Soil { holds: 100, start: 0 }
  expect soil_of("0", each("", "0")) == Soil { holds: 0, start: 0 }
  expect soil_of("", "") is none
}

test "a soil and its start are rounded to hundredths before they're compared" {
  expect soil_of("0.596", "0.604") == Soil { holds: 0.60, start: 0.60 }
  expect soil_of("0.604", "0.606") fails Problem { line: 2, .. }
}

test "a soil or a start that isn't from 0 to 100 is refused" {
  bad = each("-0.001", "100.001", "deep", "nan", "inf")
  expect soil_of(bad, "") fails Problem { line: 2, .. }
  expect soil_of("100", bad) fails Problem { line: 2, .. }
}

test "a start needs a soil" {
  expect soil_of("", each("0", "1")) fails Problem {
    line: 2,
    message: "start_inches is given without soil_inches",
  }
}
