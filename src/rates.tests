import ./logs { totals }

test "a rate holds until the next reading, and fractions of a gallon carry forward" {
  found = totals([
    "A,2026-06-01 00:00,0,forward,,0.6",
    "A,2026-06-01 00:01,0,forward,,0.6",
    "A,2026-06-01 00:02,0,forward,,800",
    "A,2026-06-01 00:12,0,forward,,0",
    "A,2026-06-01 00:59,0,forward,,900",
  ])

  expect found == [0, 0, 1, 8001, 8001]
}

test "the greatest rate for the longest season fits the meter" {
  expect totals(["A,2026-06-01 00:00,0,stopped,,1000000", "A,2027-06-02 00:00,0,stopped,,0"])
    == [0, 527_040_000_000]
}
