import ./sheet { Problem }

const header = "field,crop,gauge,wedge_degrees,fastest_turn_hours\n"

test "fields keep the order of the file" {
  expect read("{header}West,cotton,barn,15,18.5\nEast,milo,,360,24\n").values() == [
    Field { name: "West", crop: "cotton", gauge: "barn", wedge_degrees: 15, fastest_turn: 66_600 },
    Field { name: "East", crop: "milo", gauge: none, wedge_degrees: 360, fastest_turn: 86_400 },
  ]
}

test "wedges have to fill the circle evenly" {
  expect read(
    "{header}West,cotton,barn,{each("0", "7", "-15", "22.5", "720")},18\n"
  ) fails Problem { line: 2, .. }
}

test "a field can't be listed twice" {
  expect read("{header}West,cotton,barn,15,18\nWest,cotton,barn,10,18\n") fails Problem {
    line: 3,
    message: "West is listed twice",
  }
}
