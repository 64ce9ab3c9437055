import ./sheet { Problem }

const header = "field,wedge_degrees,fastest_turn_hours\n"

test "fields keep the order of the file" {
  expect read("{header}West,15,18.5\nEast,360,24\n").values() == [
    Field { name: "West", wedge_degrees: 15, fastest_turn: 66_600 },
    Field { name: "East", wedge_degrees: 360, fastest_turn: 86_400 },
  ]
}

test "wedges have to fill the circle evenly" {
  expect read("{header}West,{each("0", "7", "-15", "22.5", "720")},18\n") fails Problem {
    line: 2,
    ..,
  }
}

test "a field can't be listed twice" {
  expect read("{header}West,15,18\nWest,10,18\n") fails Problem {
    line: 3,
    message: "West is listed twice",
  }
}
