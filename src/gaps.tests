// A simulated arm reverses, stalls and laps while its logger is silent. The arm knows what it
// really did, and the ledger sees only the rows. Angles are in hundredths of a degree.
import ./arm_limits { Limits, Stops }
import ./ledger
import ./readings { Direction, Logbook, Reading }
import ./route
import ./samples { monday }

const week_minutes = 7 * 24 * 60
const gap_minutes = 60

// A `stuck` arm is in a rut, and still logs the direction that it's trying to go in.
table Pace | per_minute: Int {
  full     | 100
  half     | 50
  crawl    | 7
  stuck    | 0
}

// At full pace, these are a part of a wedge, just under and over a gap, and up to more than a lap.
table Spell      | minutes: Int {
  blink          | 1
  brief          | 12
  hour           | 60
  over_an_hour   | 61
  third_of_a_lap | 120
  half_a_lap     | 178
  most_of_a_lap  | 350
  over_a_lap     | 375
}

// How far the sensor is off when a row is logged, or that there's no row. `still_silent` repeats
// `silent`, so that several legs often run between two rows and a step can hide a change.
table Logger   | error: Int? {
  exact        | 0
  ahead        | 100
  behind       | -100
  silent       | none
  still_silent | none
}

table Shape      | arc: Int? {
  circle         | none
  quarter        | 9000
  three_quarters | 27_000
}

type Gpm = Int where 0 <= it <= 900
type Degrees = Int where 0 <= it < 360

// The logger's part comes as the leg ends.
data Leg { direction: Direction, pace: Pace, spell: Spell, gpm: Gpm, logger: Logger }
type Legs = List<Leg> where it.size <= 12

// What really happened between two rows. Positions don't wrap at north, so they show every lap.
// `changes` counts starts, stops and reversals, and `seen` is the travel with the sensor's errors.
data Step { from: Reading, to: Reading, seen: Int, low: Int, high: Int, changes: Int }

fn Step.minutes(self) -> Int { (@to.at - @from.at) / 60 }
fn Step.gallons(self) -> Int { @to.total - @from.total }

fn reading(minute: Int, position: Int, direction: Direction, meter: Int) -> Reading {
  Reading { at: monday + minute * 60, angle: position.floor_mod(36_000), direction, total: meter }
}

// The arm starts on Sunday evening. A part circle's stops are 20 degrees behind it and the rest of
// the arc ahead, and it reverses when it meets one.
fn drive(start: Degrees, shape: Shape, legs: [Leg]) -> List<Step> {
  var minute = week_minutes - 200, position = start * 100, meter = 0
  var direction = legs.first()?.direction else :stopped
  var steps = List<Step>(), from = reading(minute, position, direction, meter)
  var last_seen = position, low = position, high = position, changes = 0
  first_stop = start * 100 - 2000
  for leg in legs {
    if leg.direction != direction { changes += 1 }
    direction = leg.direction
    for _ in 0..leg.spell.minutes {
      if direction == :forward { position += leg.pace.per_minute }
      if direction == :backward { position -= leg.pace.per_minute }
      if shape.arc is some(arc) and not (first_stop <= position <= first_stop + arc) {
        position = position.clamp(first_stop, first_stop + arc)
        direction = if direction == :forward { :backward } else { :forward }
        changes += 1
      }

      (low, high) = (min(low, position), max(high, position))
      (minute, meter) = (minute + 1, meter + leg.gpm)
    }

    error = leg.logger.error else continue
    to = reading(minute, position + error, direction, meter)
    steps.push(Step { from, to, seen: position + error - last_seen, low, high, changes })
    (from, last_seen, low, high, changes) = (to, position + error, position, position, 0)
  }

  steps
}

fn limits(start: Degrees, shape: Shape) -> Limits {
  stops = shape.arc.map(apart => Stops { first: (start * 100 - 2000).floor_mod(36_000), apart })
  Limits { fastest_turn: 360 * 60, gap_seconds: gap_minutes * 60, stops }
}

test "a step is placed along the way that the arm really went, or not at all" (
  start: Degrees,
  shape: Shape,
  legs: Legs,
) {
  for step in drive(start, shape, legs) {
    found = route.find(step.from, step.to, limits(start, shape))
    if found is :swept(sweep) { expect sweep.travel == step.seen }

    // A hidden lap, or a hidden run from stop to stop.
    room = shape.arc else 36_000
    if step.high - step.low >= room { expect found is :unknown(_) }

    // A start, a stop or a reversal that's hidden in a gap.
    if step.minutes() > gap_minutes and step.changes == 1 { expect found is :unknown(_) }

    // An arm that kept on, at any pace, with no time for another path, even with the sensor's
    // error.
    reach = step.minutes() * 100 + 200
    if step.changes == 0 and reach < min(room, 36_000 - step.seen.abs()) {
      expect found is :swept(_)
    }
  }
}

// Whether the arm came within the sensor's error of a wedge of 10 degrees.
fn Step.came_near(self, wedge: Int) -> Bool {
  // Readings that show it backing away from an edge and returning put it just behind that edge.
  behind = if @seen == 0 and @from.direction == :backward and @to.direction == :forward {
    1
  } else {
    0
  }

  for tenth in (@low - 100 - behind).floor_div(1000)..=(@high + 100).floor_div(1000) {
    if tenth.floor_mod(36) == wedge { return true }
  }

  false
}

fn Step.is_in_week(self, week: Int) -> Bool {
  @from.at < monday + (week + 1) * week_minutes * 60 and @to.at > monday + week * week_minutes * 60
}

test "whatever the log hides, no wedge gets water that wasn't pumped while the arm was near it" (
  start: Degrees,
  shape: Shape,
  legs: Legs,
) {
  steps = drive(start, shape, legs)
  first = steps.first() else return
  var log = Logbook.new(first.from)
  for step in steps { expect log.add(step.to) }

  tallied = ledger.tally(log, limits(start, shape), 10, :week)
  expect tallied.placed_gallons() + tallied.unplaced_gallons() == steps.sum(step => step.gallons())
  for index, week in tallied.pages {
    for wedge, gallons in week.placed.gallons {
      nearby = steps.filter(step => step.is_in_week(index) and step.came_near(wedge))
      expect gallons <= nearby.sum(step => step.gallons())
    }
  }
}

test "an arm that the sensor puts on an edge, and that turns forward there, waters behind it" {
  lap = Leg { direction: :forward, pace: :full, spell: :most_of_a_lap, gpm: 0, logger: :exact }
  rut = Leg { direction: :forward, pace: :stuck, spell: :blink, gpm: 1, logger: :behind }
  step = drive(1, :three_quarters, [lap, Leg { ..lap, logger: :behind }, rut])[2]
  expect route.find(step.from, step.to, limits(1, :three_quarters))
    == :swept(route.Sweep { start: 0, travel: 0, leans_back: true })
  expect step.came_near(35) and not step.came_near(34)
}

// What an arm that's watering its way forward may do for a while in a gap.
table Mishap | travel: Int | is_pumping: Bool {
  stall      | 0           | true
  reversal   | -1          | true
  dry_move   | 1           | false
  power_cut  | 0           | false
}

// It does that for so many minutes, and then waters forward again for so many.
type Minutes = Int where 0 <= it <= 40
data Lapse { minutes: Minutes, onward: Minutes }
type Lapses = List<Lapse> where it.size <= 2

// The arm does a degree a minute, and logs the minute before the gap. Every row says forward. This
// doesn't use the rule for a gap's pace, but asks where the water really fell.
test "little of a gap's water is booked on ground that didn't get it" (
  start: Degrees,
  gpm: Gpm,
  mishap: Mishap,
  lapses: Lapses,
) {
  var minutes: List<(Int, Bool)> = [(1, true), (1, true)]
  for lapse in lapses {
    minutes.grow_by(lapse.minutes, (mishap.travel, mishap.is_pumping))
    minutes.grow_by(lapse.onward, (1, true))
  }

  var log = Logbook.new(reading(0, start * 100, :forward, 0))
  var angle: Int = start, fallen = List.filled(36, 0)
  for minute, (travel, is_pumping) in minutes {
    if is_pumping {
      fallen[min(angle, angle + travel).floor_mod(360) / 10] += gpm
    }

    angle += travel
    if minute == 0 or minute == minutes.size - 1 {
      expect log.add(reading(minute + 1, angle * 100, :forward, fallen.sum()))
    }
  }

  tallied = ledger.tally(log, Limits { fastest_turn: 360 * 60, gap_seconds: 60 }, 10, :week)
  var misplaced = 0
  for wedge, gallons in tallied.pages[0].placed.gallons {
    // Each wedge's share is rounded to a gallon.
    misplaced += max(gallons - fallen[wedge] - 1, 0)
  }

  expect misplaced <= (fallen.sum() - gpm) / 10 + 2 * gpm
  if mishap == :power_cut or lapses.all(lapse => lapse.minutes == 0) {
    expect tallied.placed_gallons() == fallen.sum() and misplaced == 0
  }
}
