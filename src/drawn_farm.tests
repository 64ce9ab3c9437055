// A farm for tests to draw, its five files, and what its arms really did. This uses none of the
// program's own code. Hours and days count from Monday 2026-06-01.
import time

pub const week_hours = 7 * 24

// `from` and `degrees` are the planted arc.
pub table Shape | width: Int | from: Int | degrees: Int {
  quarters      | 90         | 0         | 360
  twelfths      | 30         | 0         | 360
  one_wedge     | 360        | 0         | 360
  over_north    | 30         | 270       | 150
  two_thirds    | 120        | 120       | 240
}

// Each span has its feet from, its feet to and its gpm.
pub type Spans = single | even | clogged

pub table spans_of(spans: Spans) -> List<(Int, Int, Int)> {
  :single  => [(0, 1200, 800)]
  :even    => [(0, 600, 200), (600, 1200, 600)]
  :clogged => [(100, 500, 150), (500, 900, 40), (950, 1100, 300)]
}

pub type Crop = cotton | milo
pub type Gauge = barn | road

// The arm turns 10 degrees an hour, which is its full speed.
pub table Motion | per_hour: Int {
  forward        | 10
  reverse        | -10
  stopped        | 0
}

// A lap at the usual rate puts down about an inch.
pub table Pump | gpm: Int {
  usual        | 1300
  off          | 0
  trickle      | 7
  low          | 433
  flood        | 2900
}

pub table Spell | hours: Int {
  lap           | 36
  hour          | 1
  morning       | 5
  two_days      | 47
  four_days     | 101
  nine_days     | 216
}

// The usual time between rows, which the commands have to be given as --gap.
pub const gap_hours = 8

// How a leg is logged.
pub type Logging =
  | logged              // There's a row every `gap_hours`.
  | also_logged         // The same, so that a sound leg is drawn twice as often as each fault.
  | patchy              // Some rows are 12 hours apart.
  | sparse              // All rows are.
  | blackout_then_park  // There's no row in the leg, or in two days of parking after it.
  | park_then_blackout  // The same, with the parking first.
  | oversleeps          // The same again, but the first row has the pump off, as it really is.
  | late_start          // The pivot is still parked at the first row, and sets off just after it.
  | stuck_meter         // Only the rows' gpm shows the leg's water.

// Whether there's a row so many hours into a leg.
fn Logging.is_due(self, passed: Int) -> Bool {
  match self {
    :logged | :also_logged | :late_start | :stuck_meter => passed % gap_hours == 0
    :patchy => passed % (gap_hours + 12) is 0 | 12
    :sparse => passed % 12 == 0
    :blackout_then_park | :park_then_blackout | :oversleeps => false
  }
}

pub fn Logging.is_blackout(self) -> Bool {
  self is :blackout_then_park | :park_then_blackout | :oversleeps
}

pub data Leg { motion: Motion, pump: Pump, spell: Spell, logging: Logging }

// A new meter is first read on the first row of a leg, which shares its minute with the last leg's
// last row, or else on the leg's second row. In a leg that `shows_pump`, the rows have gpm too.
pub type Swap = between_legs | in_leg | shows_pump

type LegNumber = Int where 0 <= it < 8
type Dial = Int where 0 <= it <= 999_000_000_000
pub data NewMeter { leg: LegNumber, swap: Swap, reading: Dial }
type NewMeters = List<NewMeter> where it.size <= 3

type Hour = Int where 0 <= it < week_hours
type Tens = Int where 0 <= it < 36
type Legs = List<Leg> where 1 <= it.size <= 8

pub data Pivot {
  shape: Shape,
  spans: Spans,
  crop: Crop,
  gauge: Gauge?,
  has_meter: Bool,
  new_meters: NewMeters,  // These are only fitted if it has a meter, and has that leg.
  first_hour: Hour,
  first_angle: Tens,
  legs: Legs,
  holds: Hundredths,
  lacks: Hundredths,  // How far the soil is from full at first, unless that's more than it holds.
}

pub fn Pivot.start(self) -> Int { max(@holds - @lacks, 0) }

type Day = Int where -2 <= it <= 30
type Hundredths = Int where 0 <= it <= 150
pub data Shower { gauge: Gauge, day: Day, hundredths: Hundredths }
pub data Stage { crop: Crop, day: Day, hundredths: Hundredths }

pub type Order = by_field | by_time | newest_first
type Pivots = List<Pivot> where 1 <= it.size <= 3
type Showers = List<Shower> where it.size <= 6
type Stages = List<Stage> where it.size <= 4

pub data Farm { pivots: Pivots, showers: Showers, changes: Stages, order: Order }

pub const names: List<Text> = ["West", "East", "Home"]

// Every crop has a need from May. Of two changes on one day, only the first is kept.
pub fn Farm.stages(self, crop: Crop) -> List<(Int, Int)> {
  var stages: List<(Int, Int)> = [(-20, if crop == :cotton { 100 } else { 45 })]
  for change in @changes {
    if change.crop == crop and not stages.any(stage => stage.0 == change.day) {
      stages.push((change.day, change.hundredths))
    }
  }

  stages
}

// The legs as they're played. A fault that this pivot's log couldn't show is left out.
fn Pivot.played_legs(self) -> List<Leg> {
  @legs.map(leg => Leg {
    ..leg,
    logging: match leg.logging {
      // A meter counts a leg that's slept through, and rates can't show one that ends where it
      // began.
      :oversleeps if @has_meter or leg.spell.hours * leg.motion.per_hour % 360 == 0 =>
        :park_then_blackout

      // Nor can they show a late start if the arm stays where it was parked.
      :late_start if @has_meter or leg.motion == :stopped => :logged

      // A stuck meter only shows once it has missed 5,000 gallons, so here it misses more each
      // hour.
      :stuck_meter if not @has_meter or leg.pump.gpm * 60 <= 5000 => :logged
      else => leg.logging
    },
  })
}

// What the arm really did in one hour. It began at `angle`, and `fallen` gallons landed around the
// degree `ground`.
pub data Tick { hour: Int, angle: Int, travel: Int, ground: Int, fallen: Int }

fn Tick.end_angle(self) -> Int { (@angle + @travel).floor_mod(360) }

// A degree that the arm waters in an hour. At the end of its arc, it stands over the crop.
fn Shape.ground_below(self, angle: Int, travel: Int) -> Int {
  is_at_end = travel == 0 and @degrees < 360 and angle == (@from + @degrees) % 360
  (if is_at_end { angle - 1 } else { angle + travel / 2 }).floor_mod(360)
}

// Runs the arm through one leg, with any parking.
fn Pivot.drive(self, leg: Leg, hour: Int, first_angle: Int) -> List<Tick> {
  (before, after) = match leg.logging {
    :blackout_then_park => (0, 48)
    :park_then_blackout | :oversleeps => (48, 0)
    else => (0, 0)
  }

  // With no meter, the logged rate is all that's known, so the pump runs on while the arm is
  // parked.
  pumps_while_parked = not @has_meter and leg.logging != :oversleeps
  var ticks = List<Tick>(), angle = first_angle
  for passed in 0..before + leg.spell.hours + after {
    is_running = before <= passed < before + leg.spell.hours
    travel = if is_running { leg.motion.per_hour } else { 0 }
    tick = Tick {
      hour: hour + passed,
      angle,
      travel,
      ground: @shape.ground_below(angle, travel),
      fallen: if is_running or pumps_while_parked { leg.pump.gpm * 60 } else { 0 },
    }

    ticks.push(tick)
    angle = tick.end_angle()
  }

  ticks
}

// What a row says of the arm and the pump.
pub data Status { motion: Motion, gpm: Int? }

// Why the log counts none of a step's water.
pub type Fault = slept | started_late | meter_stuck | meter_changed

// The hours between two rows, and the `status` in the first of them.
pub data Step { ticks: List<Tick>, status: Status, logging: Logging, fault: Fault? }

// What the log counts of one hour's water.
pub fn Step.counted(self, tick: Tick) -> Int {
  if @fault is none { tick.fallen } else { 0 }
}

pub fn Step.gallons(self) -> Int { @ticks.sum(tick => @counted(tick)) }

// What a leg's rows say, unless a fault changes the first one.
fn Pivot.status(self, leg: Leg, swap: Swap?) -> Status {
  // Only a rate could show that the pump ran while the arm stood and no meter counted.
  has_rate = not @has_meter
    or leg.logging == :stuck_meter
    or swap == :shows_pump
    or (swap == :in_leg and leg.motion == :stopped)
  Status { motion: leg.motion, gpm: if has_rate { leg.pump.gpm } else { none } }
}

table fault_of(logging: Logging, is_first_step: Bool, swap: Swap?) -> Fault? {
  _            | true | some(:in_leg) or some(:shows_pump) => :meter_changed
  :stuck_meter | _    | _                                  => :meter_stuck
  :late_start  | true | _                                  => :started_late
  :oversleeps  | _    | _                                  => :slept
  _            | _    | _                                  => none
}

// Cuts a leg's hours wherever a row is due.
fn steps_of(ticks: [Tick], logging: Logging, usual: Status, swap: Swap?) -> List<Step> {
  var steps = List<Step>()
  for passed, tick in ticks {
    if passed == 0 or logging.is_due(passed) {
      fault = fault_of(logging, passed == 0, swap)
      status = match fault {
        some(:slept) => Status { ..usual, gpm: 0 }
        some(:started_late) => Status { motion: :stopped, gpm: 0 }
        else => usual
      }

      steps.push(Step { ticks: [], status, logging, fault })
    }

    steps[steps.size - 1].ticks.push(tick)
  }

  steps
}

// `dial` is what the meter shows, if there is one. `rows` has each row's hour and its text.
data Logger { dial: Int?, marked_hour: Int? = none, rows: List<(Int, Text)> = [] }

fn Logger.write(edit self, hour: Int, angle: Int, status: Status) {
  // Each of a new meter's rows in its first minute is marked.
  mark = if @marked_hour == hour { "yes" } else { "" }
  flow = "{cell(@dial)},{cell(status.gpm)}"
  @rows.push((hour, "{clock(hour)},{angle},{status.motion.name},{flow},{mark}"))
}

fn cell(number: Int?) -> Text { number.map(it => "{it}") else "" }

// Writes a row as each step begins, and one more as the leg ends.
fn Logger.write_leg(edit self, steps: [Step], last_status: Status, fitted: NewMeter?) {
  first = steps[0].ticks[0]
  if fitted is some(new) and new.swap == :between_legs {
    // A new meter can't have the old one's reading in the same minute, or that row is refused.
    @dial = new.reading + if @dial == new.reading { 1 } else { 0 }
    @marked_hour = first.hour
  }

  var hour = first.hour, angle = first.angle
  for step in steps {
    @write(hour, angle, step.status)
    last = step.ticks[step.ticks.size - 1]
    (hour, angle) = (last.hour + 1, last.end_angle())
    @dial = @dial.map(dial => dial + step.gallons())
    if step.fault == :meter_changed { (@dial, @marked_hour) = (fitted?.reading, hour) }
  }

  @write(hour, angle, last_status)
}

// What the arm really did is in the ticks of the `steps`, and what its logger wrote is in `rows`.
pub data History { steps: List<Step>, rows: List<(Int, Text)> }

pub fn Pivot.history(self) -> History {
  var hour: Int = @first_hour, angle = @first_angle * 10, all_steps = List<Step>()
  var logger = Logger { dial: if @has_meter { 5_000_000 } else { none } }
  for number, leg in @played_legs() {
    ticks = @drive(leg, hour, angle)
    (hour, angle) = (hour + ticks.size, ticks[ticks.size - 1].end_angle())

    fitted: NewMeter? = @new_meters.first_where(it => @has_meter and it.leg == number)
    status = @status(leg, fitted?.swap)
    steps = steps_of(ticks, leg.logging, status, fitted?.swap)
    logger.write_leg(steps, status, fitted)
    all_steps.append(steps)
  }

  History { steps: all_steps, rows: logger.rows }
}

pub fn date(day: Int) -> Text {
  "{time.Date { year: 2026, month: 6, day: 1 }.plus_days(day) else panic("that's a date")}"
}

pub fn clock(hour: Int) -> Text { "{date(hour / 24)} {(hour % 24).zero_pad(2)}:00" }

pub fn inches(hundredths: Int) -> Text { "{hundredths / 100}.{(hundredths % 100).zero_pad(2)}" }

// Each file's name and its lines, of which the first is the header.
pub fn Farm.files(self) -> List<(Text, List<Text>)> {
  var fields: List<Text> = [
    "field,crop,gauge,wedge_degrees,fastest_turn_hours,arc_from,arc_to,soil_inches,start_inches",
  ]
  var spans: List<Text> = ["field,from_feet,to_feet,gpm"], rows = List<(Int, Text)>()
  for index, pivot in @pivots {
    (name, shape) = (names[index], pivot.shape)
    arc = if shape.degrees == 360 {
      ","
    } else {
      "{shape.from},{(shape.from + shape.degrees) % 360}"
    }

    soil = "{inches(pivot.holds)},{if pivot.lacks == 0 { "" } else { inches(pivot.start()) }}"
    fields.push(
      "{name},{pivot.crop.name},{pivot.gauge?.name else ""},{shape.width},36,{arc},{soil}"
    )
    for (from, to, gpm) in spans_of(pivot.spans).reversed() {
      spans.push("{name},{from},{to},{gpm}")
    }

    for (hour, row) in pivot.history().rows { rows.push((hour, "{name},{row}")) }
  }

  if @order != :by_field { rows.sort_by(row => row.0) }
  if @order == :newest_first { rows.reverse() }
  var log: List<Text> = ["field,time,angle,direction,meter,gpm,new_meter"]
  for (_, row) in rows { log.push(row) }

  [
    ("fields.csv", fields),
    ("spans.csv", spans),
    ("rain.csv", @rain_lines()),
    ("need.csv", @need_lines()),
    ("log.csv", log),
  ]
}

fn Farm.rain_lines(self) -> List<Text> {
  var lines: List<Text> = ["gauge,date,inches"]
  for gauge in Gauge.all {
    if not @pivots.any(pivot => pivot.gauge == gauge) { continue }
    lines.push("{gauge.name},2026-05-01,3")
    for shower in @showers {
      if shower.gauge == gauge {
        lines.push("{gauge.name},{date(shower.day)},{inches(shower.hundredths)}")
      }
    }
  }

  lines
}

fn Farm.need_lines(self) -> List<Text> {
  var lines: List<Text> = ["crop,from,inches_per_week"]
  for crop in Crop.all {
    if not @pivots.any(pivot => pivot.crop == crop) { continue }
    for (day, weekly) in @stages(crop) { lines.push("{crop.name},{date(day)},{inches(weekly)}") }
  }

  lines
}
