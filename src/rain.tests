import ./samples { june }

fn barn(rows: Str) -> Rain {
  gauges = read("gauge,date,inches\n{rows}", samples.fields_named(["A"]))
  gauges.get("barn") else panic("the barn has readings")
}

test "readings add up, even two on one day" {
  rain = barn("barn,2026-06-07,0.3\nbarn,2026-06-08,1\nbarn,2026-06-07,0.25\nbarn,2026-06-01,0.01")
  expect rain.over(june(1, 7)) == 0.56
  expect rain.over(june(9, 15)) == 0
}

test "a misspelled gauge or negative rain is refused" {
  expect barn("bran,2026-06-07,1") fails Problem {
    line: 2,
    message: "no field uses the gauge bran",
  }

  expect barn("") fails Problem { line: none, message: "the gauge barn has no readings" }
  expect barn("barn,2026-06-07,-1") fails Problem { line: 2, .. }
}

test "a gauge that logs every tenth of a millimeter loses no rain" {
  expect barn("barn,2026-06-03,0.003937\n".repeat(254)).over(june(1, 7)) == 1.00
}

type Day = Int where 1 <= it <= 7
type Millionths = Int where 0 <= it < 1_000_000

// A gauge logs the same small depth many times in a day.
data Shower { day: Day, depth: Millionths, times: u8 }

test "a week's rain is the hundredth nearest to all that fell" (showers: List<Shower>) {
  rows = showers.map(shower => {
    "barn,2026-06-0{shower.day},0.{shower.depth.zero_pad(6)}\n".repeat(shower.times)
  })

  fallen = showers.sum(shower => shower.depth * shower.times)
  counted = barn("barn,2026-05-31,1\n{rows.join("")}").over(june(1, 7))
  expect (counted.units * 10_000 - fallen).abs() <= 5000
}
