fn depths(text: Str) -> List<Int> {
  var found = List<Int>()
  each_row(text, ["depth"], row => found.push(row.scaled("depth", 0, 10, 100)))
  found
}

test "a spreadsheet's export is read as it comes" {
  expect depths("\u{feff}Note, Depth \r\n\"a, b\", 1.255 \r\n,\r\n\r\nc,10\r\n") == [125, 1000]
}

test "a bad number is named with its line" {
  cell = each("", "wet", "-0.1", "10.01", "NaN", "inf", "1e999")
  expect depths("note,depth\na,1\nb,{cell}\n") fails Problem {
    line: 3,
    message: "depth has to be a number from 0 to 10, but is \"{cell}\"",
  }
}

test "a missing column or a short row is refused" {
  expect depths(each("", "note\n", ",,\n \n")) fails Problem {
    line: none,
    message: "there's no column named depth",
  }

  expect depths("note,depth\na\n") fails Problem { line: 2, .. }
}

test "a long row or a repeated column is refused, but columns with no name may repeat" {
  expect depths("note,depth\na,1,\n") fails Problem { line: 2, .. }
  expect depths(",\ndepth, Depth\n1,2\n") fails Problem { line: 2, .. }
  expect depths("\u{feff},\r\n,depth, ,\r\n,1,,\r\n") == [100]
}
