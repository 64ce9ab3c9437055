import ./samples { june }

fn cotton(rows: Str) -> Need {
  crops = read("crop,from,inches_per_week\n{rows}", samples.fields_named(["A"]))
  crops.get("cotton") else panic("cotton has a need")
}

test "need follows the stages day by day" {
  need = cotton("cotton,2026-06-11,1.4\ncotton,2026-06-04,0.7")
  expect need.over(june(1, 3)) == 0
  expect need.over(june(1, 7)) == 0.40
  expect need.over(june(8, 14)) == 1.10
  expect need.over(june(15, 21)) == 1.40
}

test "a misspelled crop or two needs for one date are refused" {
  expect cotton("coton,2026-06-01,1") fails Problem { line: 2, message: "no field grows coton" }
  expect cotton("") fails Problem { line: none, message: "cotton has no stated need" }
  expect cotton("cotton,2026-06-01,1\ncotton,2026-06-01,2") fails Problem { line: 3, .. }
}
