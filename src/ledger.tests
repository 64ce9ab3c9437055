import ./readings { Direction }
import ./samples { monday }

const limits = Limits { fastest_turn: 18 * 3600, gap_seconds: 90 * 60 }

// Each row has the hour from Monday, the angle in degrees, the direction and the gallons so far.
fn quarters(rows: [(Int, Int?, Direction, Int)], unit: Unit = :week) -> Ledger {
  log = samples.logbook(rows.map(row => (monday + row.0 * 3600, row.1, row.2, row.3)))
  tally(log, limits, 90, unit)
}

test "a run through north, a stall, a reversal and a dry move" {
  ledger = quarters([
    (0, 350, :forward, 1000),
    (1, 10, :stopped, 1200),
    (2, 10, :backward, 1700),
    (3, 355, :backward, 2000),
    (4, 340, :backward, 2000),
  ])

  expect ledger.pages.size == 1
  expect ledger.pages[0].placed.gallons == [800, 0, 0, 200]
  expect ledger.stretches.is_empty()
}

test "a sweep through Sunday midnight is divided between the weeks" {
  ledger = quarters([(164, 60, :forward, 0), (165, 70, :forward, 1000), (169, 110, :forward, 5000)])
  expect ledger.pages[0].placed.gallons == [3000, 1000, 0, 0]
  expect ledger.pages[1].placed.gallons == [0, 1000, 0, 0]
}

test "a sweep that leaves an edge just before Sunday midnight doesn't wet the wedge behind it" {
  (start, end, direction, wedge) = each(
    (9000, 8500, Direction.backward, 0),
    (0, 35_500, Direction.backward, 3),
    (9000, 9500, Direction.forward, 1),
  )

  midnight = monday + 168 * 3600
  var log = Logbook.new(Reading { at: midnight - 1, angle: start, direction, total: 0 })
  expect log.add(Reading { at: midnight + 3599, angle: end, direction, total: 36_000 })
  ledger = tally(log, limits, 90, :week)
  expect ledger.pages.map(week => week.placed.gallons[wedge]) == [10, 35_990]
}

test "a long gap's water is unplaced in each week that it covers" {
  ledger = quarters([(84, 0, :forward, 0), (420, 10, :forward, 1001)])
  expect ledger.pages.map(week => week.unplaced) == [250, 500, 251]
  expect ledger.pages.map(week => week.doubtful) == [1001, 1001, 1001]
  expect ledger.placed_gallons() == 0
}

test "a step past midnight is divided between days as it is between weeks" {
  ledger =
    quarters([(46, 60, :forward, 0), (47, 70, :forward, 1000), (51, 110, :forward, 5000)], :day)
  expect ledger.pages.map(day => day.placed.gallons) == [[2000, 0, 0, 0], [1000, 2000, 0, 0]]
}

test "each day that an unplaced step is even partly in may have had all of its water" {
  ledger = quarters(
    [(0, 0, :stopped, 0), (47, 0, :forward, 0), (96, 9, :forward, 490), (97, 9, :stopped, 490)],
    :day,
  )
  expect ledger.pages.map(day => day.doubtful) == [0, 490, 490, 490, 0]
}

test "one outage is one stretch, and a dry gap isn't listed" {
  ledger = quarters([
    (0, 0, :forward, 0),
    (1, none, :forward, 10),
    (2, 9, :stopped, 30),
    (90, 9, :forward, 30),
  ])

  expect ledger.stretches
    == [Stretch { from: monday, to: monday + 7200, gallons: 30, reason: :unknown(:no_angle) }]
}

test "outages are listed apart if there's a good step between them, or their reasons differ" {
  ledger = quarters([
    (0, none, :forward, 0),
    (1, 0, :forward, 1),
    (2, 5, :forward, 3),
    (3, none, :forward, 7),
    (4, 15, :forward, 15),
    (5, 90, :forward, 31),
  ])

  expect ledger.stretches.map(
    stretch => ((stretch.from - monday) / 3600, stretch.gallons, stretch.reason)
  ) == [(0, 1, :unknown(:no_angle)), (2, 12, :unknown(:no_angle)), (4, 16, :unknown(:too_fast))]
}

test "two readings at the season's last instant still count" {
  ledger = quarters([(167, 0, :stopped, 0), (168, 0, :stopped, 5), (168, 0, :stopped, 12)])
  expect ledger.pages.map(week => week.placed.gallons[0]) == [12]
}

test "the fullest meter over the longest gap doesn't overflow" {
  ledger = quarters([(0, 0, :stopped, 0), (366 * 24, 0, :stopped, 999_999_999_999)])
  expect ledger.unplaced_gallons() == 999_999_999_999
}

type Minutes = Int where 1 <= it <= 170
type Gpm = Int where 0 <= it <= 3
type Degrees = Int where 0 <= it < 360

// What a real arm does for a while. If `is_lost`, its logger has no angle for that time.
data Leg { direction: Direction, minutes: Minutes, gpm: Gpm, is_lost: Bool }

// The model is the arm itself. It moves a degree a minute from Sunday evening, and each minute's
// water is noted where it falls. The ledger sees only the log, in which no leg is a gap.
test "the ledger matches what a simulated arm really put down" (
  start: Degrees,
  legs: List<Leg>,
  unit: Unit,
) {
  period_minutes = if unit == :week { 7 * 24 * 60 } else { 24 * 60 }
  var minute = 165 * 60, angle: Int = start, meter = 0
  var log = Logbook.new(Reading {
    at: monday + minute * 60,
    angle: angle * 100,
    direction: :stopped,
    total: meter,
  })

  var fallen = Map<(Int, Int), Int>(), lost = 0
  for leg in legs {
    direction = leg.direction
    logged: Int? = if leg.is_lost { none } else { angle * 100 }
    expect log.add(Reading { at: monday + minute * 60, angle: logged, direction, total: meter })
    for _ in 0..leg.minutes {
      if direction == :backward { angle = (angle + 359) % 360 }
      if leg.is_lost {
        lost += leg.gpm
      } else {
        fallen.get_or_insert(
          (minute / period_minutes - 165 * 60 / period_minutes, angle / 10),
          0,
        ) += leg.gpm
      }

      if direction == :forward { angle = (angle + 1) % 360 }
      (minute, meter) = (minute + 1, meter + leg.gpm)
    }

    expect log.add(Reading {
      at: monday + minute * 60,
      angle: angle * 100,
      direction,
      total: meter,
    })
  }

  ledger = tally(log, Limits { fastest_turn: 360 * 60, gap_seconds: 170 * 60 }, 10, unit)
  expect ledger.unplaced_gallons() == lost
  expect ledger.placed_gallons() == meter - lost
  for index, page in ledger.pages {
    expect page.placed.gallons == List.filled_by(36, wedge => fallen.get((index, wedge)) else 0)
  }
}
