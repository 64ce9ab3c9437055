// A slow, plain model of `season`, `weeks` and `balance`. It works from what a drawn farm's arms
// really did, hour by hour, and uses none of the program's own code. Depths are in hundredths of an
// inch.
import math { pi }
import ./drawn_farm { Farm, Pivot, Tick, clock, date, gap_hours, inches, week_hours }

// A wedge, by its first degree, below some or all of the spans.
pub data Ground { wedge: Int, spans: List<(Int, Int, Int)> }

// The hours between two rows, and why their water is unplaced, if it is.
pub data Step { drawn: drawn_farm.Step, doubt: Text? = none }

fn Step.hours(self) -> Int { @drawn.ticks.size }
fn Step.from(self) -> Int { @drawn.ticks[0].hour }
fn Step.to(self) -> Int { @from() + @hours() }
fn Step.gallons(self) -> Int { @drawn.gallons() }
fn Step.degrees(self) -> Int { @drawn.ticks.sum(tick => tick.travel).abs() }
fn Step.is_gap(self) -> Bool { @hours() > gap_hours }

const no_flow = "the arm moved during a gap with no flow logged"
const no_meter = "the meter was changed while the pivot ran"
const late_start = "the pump started between two readings"
const stuck = "the meter stood still while the pump ran"

fn is_missed(doubt: Text?) -> Bool {
  [no_flow, no_meter, late_start, stuck].any(it => doubt == it)
}

fn doubt_of(step: Step, all: [Step], has_meter: Bool) -> Text? {
  has_moved = 2 < step.degrees() % 360 < 358
  (fault, status) = (step.drawn.fault, step.drawn.status)
  if fault == :meter_changed {
    has_run = match status.gpm {
      none => status.motion != :stopped
      some(0) => step.is_gap() and has_moved
      some(_) => true
    }

    return if has_run { no_meter } else { none }
  }

  if fault == :meter_stuck { return stuck }
  if fault == :started_late and step.drawn.ticks[0].fallen > 0 { return late_start }
  if not has_meter and step.is_gap() and step.gallons() == 0 and has_moved { return no_flow }
  if step.gallons() == 0 or not step.is_gap() { return none }
  if step.drawn.logging.is_blackout() { return "the arm had time to go round either way" }
  near = all.filter(other => {
    is_close = 0 <= step.from() - other.to() < 12 or 0 <= other.from() - step.to() < 12
    is_close and other.gallons() > 0 and not other.is_gap()
  })

  if near.is_empty() { return "no readings near the gap show the arm's pace" }

  // These are degrees times the nearby gallons, so that nothing is rounded.
  gallons = near.sum(other => other.gallons())
  expected = step.gallons() * near.sum(other => other.degrees())
  is_off = (step.degrees() * gallons - expected).abs() * 10 > expected + 20 * gallons
  if is_off { "the gap's water doesn't fit the arm's pace" } else { none }
}

fn steps_of(pivot: Pivot) -> List<Step> {
  steps = pivot.history().steps.map(drawn => Step { drawn })
  steps.map(step => Step { ..step, doubt: doubt_of(step, steps, pivot.has_meter) })
}

pub data Field { name: Text, farm: Farm, pivot: Pivot, steps: List<Step>, tolerance: Int }

pub fn fields(farm: Farm, tolerance: Int) -> List<Field> {
  List.filled_by(farm.pivots.size, index => {
    pivot = farm.pivots[index]
    Field { name: drawn_farm.names[index], farm, pivot, steps: steps_of(pivot), tolerance }
  })
}

pub fn Field.pumped(self) -> Int { @steps.sum(step => step.gallons()) }

pub fn Field.lost(self) -> Int {
  @steps.filter(step => step.doubt is not none).sum(step => step.gallons())
}

// A week or a day. `placed` has the logged gallons by each wedge's first degree, and `fallen` has
// all that really fell. `doubted` has the gallons of each unplaced step, and `missed` has the
// wedges with missed flow.
pub data Period {
  days: List<Int> = [],
  hours: Int = 0,
  placed: List<Int>,
  fallen: List<Int>,
  unplaced: Int = 0,
  doubted: Map<Int, Int>,
  missed: Set<Int> = Set(),
}

pub fn Field.weeks(self) -> List<Period> { @periods(week_hours) }

fn Field.wedge_below(self, tick: Tick) -> Int { tick.ground - tick.ground % @pivot.shape.width }

// The season in periods of so many hours.
pub fn Field.periods(self, hours: Int) -> List<Period> {
  var periods = Map<Int, Period>()
  for number, step in @steps {
    (run, pumped) = (step.drawn.ticks, step.gallons())
    for passed, tick in run {
      edit period = periods.get_or_insert_by(tick.hour / hours, () => {
        Period { placed: List.filled(360, 0), fallen: List.filled(360, 0), doubted: Map() }
      })

      period.hours += 1
      period.days.push_unique(tick.hour / 24)
      wedge = @wedge_below(tick)
      period.fallen[wedge] += tick.fallen
      if step.doubt == late_start {
        period.missed.extend(run.map(it => @wedge_below(it)))
      } else if is_missed(step.doubt) {
        period.missed.extend(@wedges().map(ground => ground.wedge))
      }

      if step.doubt is not none {
        period.unplaced += pumped * (passed + 1) / run.size - pumped * passed / run.size
        period.doubted[number] = pumped
      } else {
        period.placed[wedge] += step.drawn.counted(tick)
      }
    }
  }

  periods.values()
}

pub fn Field.rain(self, period: Period) -> Int {
  @farm.showers
    .filter(shower => @pivot.gauge == shower.gauge and period.days.has(shower.day))
    .sum(shower => shower.hundredths)
}

pub fn Field.need_in_sevenths(self, period: Period) -> Int {
  stages = @farm.stages(@pivot.crop).sorted()
  period.days.sum(day => stages.last_where(stage => stage.0 <= day)?.1 else 0)
}

pub fn Field.need(self, period: Period) -> Int { (@need_in_sevenths(period) + 3) / 7 }

pub fn Field.spans(self) -> List<(Int, Int, Int)> { drawn_farm.spans_of(@pivot.spans) }

pub fn Field.wedges(self) -> List<Ground> {
  shape = @pivot.shape
  List.filled_by(shape.degrees / shape.width, index => {
    Ground { wedge: (shape.from + index * shape.width) % 360, spans: @spans() }
  })
}

pub fn Field.patches(self) -> List<Ground> {
  @wedges().flat_map(whole => whole.spans.map(span => Ground { ..whole, spans: [span] }))
}

// Cubic inches of water over square inches of ground.
pub fn Field.exact_depth(self, spans: [(Int, Int, Int)], gallons: Int, degrees: Int) -> F64 {
  volume = F64(gallons * 231 * spans.sum(span => span.2)) / F64(@spans().sum(span => span.2))
  area = pi * F64(spans.sum(((from, to, _)) => (to * to - from * from) * 144) * degrees) / 360
  volume / area * 100
}

pub fn Field.depth(self, spans: [(Int, Int, Int)], gallons: Int, degrees: Int) -> Int {
  @exact_depth(spans, gallons, degrees).round().to_int() else panic("that's a number")
}

fn Field.irrigation(self, week: Period, ground: Ground, extra: Int = 0) -> Int {
  @depth(ground.spans, week.placed[ground.wedge] + extra, @pivot.shape.width)
}

fn Field.surplus(self, week: Period, ground: Ground, extra: Int = 0) -> Int {
  @irrigation(week, ground, extra) + @rain(week) - @need(week)
}

fn Field.mark(self, week: Period, ground: Ground) -> Text {
  allowed = @need(week) * @tolerance
  if @surplus(week, ground) * 100 > allowed { return "soaked" }
  if @surplus(week, ground) * 100 >= -allowed { return "" }
  if week.missed.has(ground.wedge) { return "short?" }
  if @surplus(week, ground, week.doubted.values().sum()) * 100 >= -allowed {
    "short?"
  } else {
    "short"
  }
}

pub fn Field.wedge_label(self, ground: Ground) -> Text {
  "{ground.wedge.zero_pad(3)}-{(ground.wedge + @pivot.shape.width).zero_pad(3)}"
}

pub fn Field.patch_label(self, patch: Ground) -> Text {
  "{@wedge_label(patch)} {patch.spans[0].0}-{patch.spans[0].1} ft"
}

fn depths(irrigation: Int, rain: Int, need: Int) -> Text {
  surplus = irrigation + rain - need
  sign = if surplus > 0 { "+" } else if surplus < 0 { "-" } else { "" }
  "{inches(irrigation)} {inches(irrigation + rain)} {sign}{inches(surplus.abs())}"
}

fn Field.cells(self, week: Period, ground: Ground) -> Text {
  text = "{depths(@irrigation(week, ground), @rain(week), @need(week))} {@mark(week, ground)}"
  text.trim()
}

fn Field.outside(self, weeks: [Period]) -> List<Text> {
  planted = @wedges().map(ground => ground.wedge)
  var gallons = 0
  for wedge in 0..360 {
    if not planted.has(wedge) { gallons += weeks.sum(week => week.placed[wedge]) }
  }

  if gallons > 0 { ["outside {gallons.with_commas()}"] } else { [] }
}

pub fn Field.week_lines(self, week: Period, top: Int) -> List<Text> {
  note = if week.hours < week_hours { " (part of a week)" } else { "" }
  var lines: List<Text> = [
    "== {@name}, {date(week.days[0])} to {date(week.days[week.days.size - 1])}{note} ==",
    "Need {inches(@need(week))} in, rain {inches(@rain(week))} in. "
      + "Gallons: {week.placed.sum().with_commas()} on wedges, {week.unplaced.with_commas()} unplaced.",
    "Wedge Gallons Irrigation With rain Vs need",
  ]

  for ground in @wedges() {
    gallons = week.placed[ground.wedge].with_commas()
    lines.push("{@wedge_label(ground)} {gallons} {@cells(week, ground)}")
  }

  lines += @outside([week])
  for (title, sign) in [("Driest", 1), ("Most soaked", -1)] {
    lines.push("{title} Span Irrigation With rain Vs need")
    patches = @patches().sorted_by(patch => sign * @irrigation(week, patch))
    for patch in patches.first_items(top) {
      lines.push("{@patch_label(patch)} {@cells(week, patch)}")
    }
  }

  lines
}

fn Field.season_lines(self) -> List<Text> {
  weeks = @weeks()
  (rain, need) = (weeks.sum(week => @rain(week)), weeks.sum(week => @need(week)))
  var planted = 0
  var lines: List<Text> = [
    "== {@name}, whole season ==",
    "Need {inches(need)} in, rain {inches(rain)} in.",
    "Wedge Gallons Irrigation With rain Vs need",
  ]

  for ground in @wedges() {
    gallons = weeks.sum(week => week.placed[ground.wedge])
    cells = depths(@depth(ground.spans, gallons, @pivot.shape.width), rain, need)
    lines.push("{@wedge_label(ground)} {gallons.with_commas()} {cells}")
    planted += gallons
  }

  lines += @outside(weeks)
  lines.push("Span Irrigation With rain Vs need")
  for span in @spans() {
    cells = depths(@depth([span], planted, @pivot.shape.degrees), rain, need)
    lines.push("{span.0}-{span.1} ft {cells}")
  }

  lines
}

fn Field.totals_line(self) -> Text {
  (pumped, lost) = (@pumped(), @lost())
  gallons = [pumped - lost, lost, pumped].map(amount => amount.with_commas()).join(" ")
  "{@name} {clock(@pivot.first_hour)} {clock(@steps[@steps.size - 1].to())} {gallons}"
}

fn Field.whole_weeks(self) -> List<Period> { @weeks().filter(week => week.hours == week_hours) }

fn ranking(all: [Field], mark: Str, title: Str, top: Int) -> List<Text> {
  var rows = List<(Int, Int, Text)>()
  for field in all {
    weeks = field.whole_weeks()
    for patch in field.patches() {
      marked = weeks.filter(week => field.mark(week, patch) == mark)
      off = marked.sum(week => field.surplus(week, patch).abs())
      line = "{field.name} {field.patch_label(patch)} {marked.size} of {weeks.size} {inches(off)}"
      if marked.size > 0 { rows.push((marked.size, off, line)) }
    }
  }

  rows.sort_by(row => (-row.0, -row.1))
  header = if rows.is_empty() { "None." } else { "Field Wedge Span Weeks Inches {title}" }
  var lines: List<Text> = ["== Most often {mark} ==", header]
  lines + rows.first_items(top).map(row => row.2)
}

fn Field.caveats(self) -> List<Text> {
  weeks = @whole_weeks()
  if weeks.is_empty() {
    return ["{@name} isn't ranked, since its log has no whole week from Monday to Sunday."]
  }

  doubted = weeks.count(week => @patches().any(patch => @mark(week, patch) == "short?"))
  if doubted == 0 { return [] }
  count = doubted.with_noun("week", "weeks")
  ["{@name} may have been short in more places: unplaced water leaves {count} in doubt."]
}

fn totals(all: [Field]) -> List<Text> {
  header: List<Text> = ["== Gallons ==", "Field From To On wedges Unplaced Metered"]
  header + all.map(field => field.totals_line())
}

pub fn season_lines(all: [Field], top: Int) -> List<Text> {
  all.flat_map(field => field.season_lines())
    + totals(all)
    + ranking(all, "short", "short", top)
    + all.flat_map(field => field.caveats())
    + ranking(all, "soaked", "over", top)
}

// Unplaced steps that follow one another for the same reason are listed as one.
fn Field.outages(self) -> List<Text> {
  var lines = List<Text>()
  for run in @steps.chunks_by(step => step.doubt else "") {
    doubt = run[0].doubt else continue
    times = "{clock(run[0].from())} {clock(run[run.size - 1].to())}"
    gallons = if is_missed(doubt) {
      "unknown"
    } else {
      run.sum(step => step.gallons()).with_commas()
    }

    lines.push("{@name} {times} {doubt} {gallons}")
  }

  lines
}

pub fn balance_lines(all: [Field]) -> List<Text> {
  outages = all.flat_map(field => field.outages())
  header = if outages.is_empty() { "None." } else { "Field From To Why Gallons" }
  heading: List<Text> = ["== Unplaced water ==", header]
  totals(all) + heading + outages
}
