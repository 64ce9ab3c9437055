import ./samples { june }

fn barn(rows: Str) -> Rain {
  gauges = read("gauge,date,inches\n{rows}", samples.fields_named(["A"]))
  gauges.get("barn") else panic("the barn has readings")
}

test "readings add up, even two on one day" {
  rain = barn("barn,2026-06-07,0.3\nbarn,2026-06-08,1\nbarn,2026-06-07,0.25\nbarn,2026-06-01,0.01")
  expect rain.over(june(1, 7)) == 0.56
  expect rain.over(june(9, 15)) == 0
}

test "a misspelled gauge or negative rain is refused" {
  expect barn("bran,2026-06-07,1") fails Problem {
    line: 2,
    message: "no field uses the gauge bran",
  }

  expect barn("") fails Problem { line: none, message: "the gauge barn has no readings" }
  expect barn("barn,2026-06-07,-1") fails Problem { line: 2, .. }
}

test "a gauge that logs every tenth of a millimeter loses no rain" {
  expect barn("barn,2026-06-03,0.003937\n".repeat(254)).over(june(1, 7)) == 1.00
}
