// A farm for tests to draw, its five files, and what its arms really did. This uses none of the
// program's own code. Hours and days count from Monday 2026-06-01.
import time

pub const week_hours = 7 * 24

// `from` and `degrees` are the planted arc.
pub table Shape | width: Int | from: Int | degrees: Int {
  quarters      | 90         | 0         | 360
  twelfths      | 30         | 0         | 360
  one_wedge     | 360        | 0         | 360
  over_north    | 30         | 270       | 150
  two_thirds    | 120        | 120       | 240
}

// Each span has its feet from, its feet to and its gpm.
pub type Spans = single | even | clogged

pub table spans_of(spans: Spans) -> List<(Int, Int, Int)> {
  :single  => [(0, 1200, 800)]
  :even    => [(0, 600, 200), (600, 1200, 600)]
  :clogged => [(100, 500, 150), (500, 900, 40), (950, 1100, 300)]
}

pub type Crop = cotton | milo
pub type Gauge = barn | road

// The arm turns 10 degrees an hour, which is its full speed.
pub table Motion | per_hour: Int {
  forward        | 10
  reverse        | -10
  stopped        | 0
}

// A lap at the usual rate puts down about an inch.
pub table Pump | gpm: Int {
  usual        | 1300
  off          | 0
  trickle      | 7
  low          | 433
  flood        | 2900
}

pub table Spell | hours: Int {
  lap           | 36
  hour          | 1
  morning       | 5
  two_days      | 47
  four_days     | 101
  nine_days     | 216
}

// The usual time between rows, which the commands have to be given as --gap.
pub const gap_hours = 8

// A `sparse` logger leaves 12 hours between all of its rows, and a `patchy` one between some. In a
// blackout the logger is silent for the leg and for two days of parking after or before it. One
// that `oversleeps` logs the pump as off while it's parked, and wakes as the leg ends. In a
// `late_start`, the pivot is still parked at the leg's first row, and sets off just after it. With
// a `stuck_meter`, only the rows' gpm shows the leg's water.
pub type Logging =
  | logged
  | also_logged
  | patchy
  | sparse
  | blackout_then_park
  | park_then_blackout
  | oversleeps
  | late_start
  | stuck_meter

// Whether there's a row so many hours into a leg.
fn Logging.is_due(self, passed: Int) -> Bool {
  match self {
    :logged | :also_logged | :late_start | :stuck_meter => passed % gap_hours == 0
    :patchy => passed % (gap_hours + 12) is 0 | 12
    :sparse => passed % 12 == 0
    :blackout_then_park | :park_then_blackout | :oversleeps => false
  }
}

pub data Leg { motion: Motion, pump: Pump, spell: Spell, logging: Logging }

// A new meter is first read on the first row of a leg, which shares its minute with the last leg's
// last row, or else on the leg's second row. In a leg that `shows_pump`, the rows have gpm too.
pub type Swap = between_legs | in_leg | shows_pump

type LegNumber = Int where 0 <= it < 8
type Dial = Int where 0 <= it <= 999_000_000_000
pub data NewMeter { leg: LegNumber, swap: Swap, reading: Dial }
type NewMeters = List<NewMeter> where it.size <= 3

type Hour = Int where 0 <= it < week_hours
type Tens = Int where 0 <= it < 36
type Legs = List<Leg> where 1 <= it.size <= 8

pub data Pivot {
  shape: Shape,
  spans: Spans,
  crop: Crop,
  gauge: Gauge?,
  has_meter: Bool,
  new_meters: NewMeters,  // These are only fitted if it has a meter, and has that leg.
  first_hour: Hour,
  first_angle: Tens,
  legs: Legs,
  holds: Hundredths,
  lacks: Hundredths,  // How far the soil is from full at first, unless that's more than it holds.
}

pub fn Pivot.start(self) -> Int { max(@holds - @lacks, 0) }

type Day = Int where -2 <= it <= 30
type Hundredths = Int where 0 <= it <= 150
pub data Shower { gauge: Gauge, day: Day, hundredths: Hundredths }
pub data Stage { crop: Crop, day: Day, hundredths: Hundredths }

pub type Order = by_field | by_time | newest_first
type Pivots = List<Pivot> where 1 <= it.size <= 3
type Showers = List<Shower> where it.size <= 6
type Stages = List<Stage> where it.size <= 4

pub data Farm { pivots: Pivots, showers: Showers, changes: Stages, order: Order }

pub const names: List<Text> = ["West", "East", "Home"]

// Every crop has a need from May. Of two changes on one day, only the first is kept.
pub fn Farm.stages(self, crop: Crop) -> List<(Int, Int)> {
  var stages: List<(Int, Int)> = [(-20, if crop == :cotton { 100 } else { 45 })]
  for change in @changes {
    if change.crop == crop and not stages.any(stage => stage.0 == change.day) {
      stages.push((change.day, change.hundredths))
    }
  }

  stages
}

// One hour of an arm's season. `step` numbers the silence between two rows that it's in. The log
// counts `gallons`, and `fallen` is what was really pumped. If the step ends at a new meter,
// `unmetered` is what its first row says.
pub data Tick {
  hour: Int,
  angle: Int,
  travel: Int,
  gallons: Int,
  fallen: Int,
  step: Int,
  is_blackout: Bool,
  follows_parked_row: Bool,
  is_stuck: Bool,
  unmetered: Status?,
}

pub data Status { motion: Motion, gpm: Int? }

pub data History { ticks: List<Tick>, rows: List<(Int, Text)> }

// A degree that the arm waters in an hour. At the end of its arc, it stands over the crop.
fn Shape.ground_below(self, angle: Int, travel: Int) -> Int {
  is_at_end = travel == 0 and @degrees < 360 and angle == (@from + @degrees) % 360
  (if is_at_end { angle - 1 } else { angle + travel / 2 }).floor_mod(360)
}

// The logger writes a row at both ends of each leg, and whenever one is due.
pub fn Pivot.history(self) -> History {
  var hour: Int = @first_hour, angle = @first_angle * 10, meter = 5_000_000, marked_hour = -1
  var ticks = List<Tick>(), rows = List<(Int, Text)>()
  for number, leg in @legs {
    is_silent = leg.logging is :blackout_then_park | :park_then_blackout | :oversleeps
    hours = leg.spell.hours + if is_silent { 48 } else { 0 }
    sets_off = if leg.logging is :park_then_blackout | :oversleeps { 48 } else { 0 }

    // No log of rates could show a leg that's slept through if it ends where it began.
    is_missed = leg.logging == :oversleeps
      and not @has_meter
      and leg.spell.hours * leg.motion.per_hour % 360 != 0

    // Nor could it show a late start if the arm stays where it was parked.
    is_late = leg.logging == :late_start and not @has_meter and leg.motion != :stopped

    // A stuck meter only shows once it has missed 5,000 gallons, so here it misses more each hour.
    is_stuck = leg.logging == :stuck_meter and @has_meter and leg.pump.gpm * 60 > 5000

    // Only a rate could show that the pump ran while the arm stood and no meter counted.
    fitted = @new_meters.first_where(it => @has_meter and it.leg == number)
    shows_pump = is_stuck
      or fitted?.swap == :shows_pump
      or (fitted?.swap == :in_leg and leg.motion == :stopped)
    status = Status { motion: leg.motion, gpm: if shows_pump { leg.pump.gpm } else { none } }
    marked_row = rows.size + if fitted?.swap == :between_legs { 0 } else { 1 }
    for passed in 0..=hours {
      if passed == 0 or passed == hours or leg.logging.is_due(passed) {
        if fitted is some(new) and rows.size == marked_row {
          // A new meter can't have the old one's reading in the same minute, or that row is
          // refused.
          is_copy = passed == 0 and new.reading == meter
          (meter, marked_hour) = (new.reading + if is_copy { 1 } else { 0 }, hour)
        }

        // Each of a new meter's rows in its first minute is marked.
        mark = if hour == marked_hour { "yes" } else { "" }
        gpm = if (is_missed or is_late) and passed == 0 { 0 } else { leg.pump.gpm }
        motion = if is_late and passed == 0 { Motion.stopped } else { leg.motion }
        flow = if shows_pump { "{meter},{gpm}" } else if @has_meter { "{meter}," } else { ",{gpm}" }
        rows.push((hour, "{clock(hour)},{angle},{motion.name},{flow},{mark}"))
      }

      if passed == hours { break }

      // With no meter, a rate is all that's known, so the pump runs on while the arm is parked.
      is_running = sets_off <= passed < sets_off + leg.spell.hours
      fallen = if is_running or not (@has_meter or is_missed) { leg.pump.gpm * 60 } else { 0 }
      is_unmetered = fitted is not none and rows.size == marked_row
      follows_parked_row = is_late and passed < gap_hours
      gallons = if is_missed or is_unmetered or follows_parked_row or is_stuck { 0 } else { fallen }
      travel = if is_running { leg.motion.per_hour } else { 0 }
      ticks.push(Tick {
        hour,
        angle: @shape.ground_below(angle, travel),
        travel,
        gallons,
        fallen,
        step: rows.size,
        is_blackout: is_silent,
        follows_parked_row,
        is_stuck,
        unmetered: if is_unmetered { status } else { none },
      })

      (hour, angle, meter) = (hour + 1, (angle + travel).floor_mod(360), meter + gallons)
    }
  }

  History { ticks, rows }
}

pub fn date(day: Int) -> Text {
  "{time.Date { year: 2026, month: 6, day: 1 }.plus_days(day) else panic("that's a date")}"
}

pub fn clock(hour: Int) -> Text { "{date(hour / 24)} {(hour % 24).zero_pad(2)}:00" }

pub fn inches(hundredths: Int) -> Text { "{hundredths / 100}.{(hundredths % 100).zero_pad(2)}" }

// Each file's name and its lines, of which the first is the header.
pub fn Farm.files(self) -> List<(Text, List<Text>)> {
  var fields: List<Text> = [
    "field,crop,gauge,wedge_degrees,fastest_turn_hours,arc_from,arc_to,soil_inches,start_inches",
  ]
  var spans: List<Text> = ["field,from_feet,to_feet,gpm"], rows = List<(Int, Text)>()
  for index, pivot in @pivots {
    (name, shape) = (names[index], pivot.shape)
    arc = if shape.degrees == 360 {
      ","
    } else {
      "{shape.from},{(shape.from + shape.degrees) % 360}"
    }

    soil = "{inches(pivot.holds)},{if pivot.lacks == 0 { "" } else { inches(pivot.start()) }}"
    fields.push(
      "{name},{pivot.crop.name},{pivot.gauge?.name else ""},{shape.width},36,{arc},{soil}"
    )
    for (from, to, gpm) in spans_of(pivot.spans).reversed() {
      spans.push("{name},{from},{to},{gpm}")
    }

    for (hour, row) in pivot.history().rows { rows.push((hour, "{name},{row}")) }
  }

  if @order != :by_field { rows.sort_by(row => row.0) }
  if @order == :newest_first { rows.reverse() }
  var log: List<Text> = ["field,time,angle,direction,meter,gpm,new_meter"]
  for (_, row) in rows { log.push(row) }

  [
    ("fields.csv", fields),
    ("spans.csv", spans),
    ("rain.csv", @rain_lines()),
    ("need.csv", @need_lines()),
    ("log.csv", log),
  ]
}

fn Farm.rain_lines(self) -> List<Text> {
  var lines: List<Text> = ["gauge,date,inches"]
  for gauge in Gauge.all {
    if not @pivots.any(pivot => pivot.gauge == gauge) { continue }
    lines.push("{gauge.name},2026-05-01,3")
    for shower in @showers {
      if shower.gauge == gauge {
        lines.push("{gauge.name},{date(shower.day)},{inches(shower.hundredths)}")
      }
    }
  }

  lines
}

fn Farm.need_lines(self) -> List<Text> {
  var lines: List<Text> = ["crop,from,inches_per_week"]
  for crop in Crop.all {
    if not @pivots.any(pivot => pivot.crop == crop) { continue }
    for (day, weekly) in @stages(crop) { lines.push("{crop.name},{date(day)},{inches(weekly)}") }
  }

  lines
}
