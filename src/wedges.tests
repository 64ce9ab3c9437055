import ./readings { Travel }

fn quarters_after(start: Int, travel: Int, pumped: Gallons) -> List<Int> {
  var wedges = Wedges.new(90)
  wedges.spread(Sweep { start: start * degree, travel: travel * degree }, pumped)
  wedges.gallons
}

test "a sweep shares its water by the angle in each wedge" {
  expect quarters_after(80, 120, 1200) == [100, 900, 200, 0]
  expect quarters_after(200, -120, 1200) == [100, 900, 200, 0]
}

test "a sweep across north wets only the wedges beside north" {
  expect quarters_after(350, 40, 400) == [300, 0, 0, 100]
  expect quarters_after(30, -40, 400) == [300, 0, 0, 100]
}

test "a sweep that ends on an edge doesn't wet the next wedge" {
  expect quarters_after(80, 10, 7) == [7, 0, 0, 0]
  expect quarters_after(0, -10, 7) == [0, 0, 0, 7]
}

test "a stall soaks one wedge" { expect quarters_after(90, 0, 5000) == [0, 5000, 0, 0] }

test "a dry move wets nothing" { expect quarters_after(10, 170, 0) == [0, 0, 0, 0] }

test "gallons that don't divide evenly are all kept" {
  expect quarters_after(45, 180, 7) == [1, 4, 2, 0]
}

type WedgeCount = Int where 1 <= it <= 360

test "each wedge is within rounding of its exact share" (
  count: WedgeCount,
  start: Angle,
  travel: Travel,
  pumped: Gallons,
) {
  if travel == 0 { return }
  degrees = count.gcd(360)
  var wedges = Wedges.new(degrees)
  wedges.spread(Sweep { start, travel }, pumped)

  // This counts the hundredths of a degree in each wedge, one at a time.
  var ticks = List.filled(360 / degrees, 0)
  for position in min(start, start + travel)..max(start, start + travel) {
    ticks[position.floor_mod(36_000) / (degrees * 100)] += 1
  }

  for wedge, gallons in wedges.gallons {
    expect (gallons * travel.abs() - pumped * ticks[wedge]).abs() < travel.abs()
  }
}
