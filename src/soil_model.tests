// A slow, plain model of `soil`, which uses none of the program's own code. Depths are in
// hundredths of an inch.
import ./drawn_farm { date, inches }
import ./farm_model { Field, Ground, Period }

// A day in both books. The first of a pair is the first book's.
data Row {
  irrigation: Int,
  rain: Int,
  need: Int,
  drained: Int,
  unmet: (Int, Int),
  left: (Int, Int),
}

fn need_in_sevenths(field: Field, day: Period) -> Int {
  if day.hours == 24 { field.need_in_sevenths(day) } else { 0 }
}

fn rows(field: Field, days: [Period], patch: Ground) -> List<Row> {
  (holds, width) = (field.pivot.holds, field.pivot.shape.width)
  var all = List<Row>(), first = field.pivot.start(), second = field.pivot.start()
  var gallons = 0, sevenths = 0
  for day in days {
    gallons += day.placed[patch.wedge]
    sevenths += need_in_sevenths(field, day)
    irrigation = field.depth(patch.spans, gallons, width) - all.sum(row => row.irrigation)
    need = (sevenths + 3) / 7 - all.sum(row => row.need)
    rain = field.rain(day)
    doubt = field.exact_depth(patch.spans, day.doubted.values().sum(), width).ceil()
    first += irrigation + rain - need
    second += irrigation + rain - need + (doubt.to_int() else panic("that's a number"))
    if day.missed.has(patch.wedge) { second = holds }
    drained = if first > holds { first - holds } else { 0 }
    unmet = (-min(first, 0), -min(second, 0))
    (first, second) = (first.clamp(0, holds), second.clamp(0, holds))
    all.push(Row { irrigation, rain, need, drained, unmet, left: (first, second) })
  }

  all
}

fn total(days: [Row]) -> Row {
  Row {
    irrigation: days.sum(row => row.irrigation),
    rain: days.sum(row => row.rain),
    need: days.sum(row => row.need),
    drained: days.sum(row => row.drained),
    unmet: (days.sum(row => row.unmet.0), days.sum(row => row.unmet.1)),
    left: days[days.size - 1].left,
  }
}

fn ordered(pair: (Int, Int)) -> (Int, Int) { (min(pair.0, pair.1), max(pair.0, pair.1)) }

fn both(pair: (Int, Int), show: fn(Int) -> Text) -> Text {
  (lower, higher) = ordered(pair)
  if lower == higher { show(lower) } else { "{show(lower)}-{show(higher)}" }
}

fn soil_line(field: Field) -> Text {
  "Holds {inches(field.pivot.holds)} in, began with {inches(field.pivot.start())} in."
}

fn field_lines(field: Field) -> List<Text> {
  days = field.periods(24)
  any_patch = total(rows(field, days, field.patches()[0]))
  var lines: List<Text> = [
    "== {field.name}, soil water, {date(days[0].days[0])} to {date(days[days.size - 1].days[0])} ==",
    "{soil_line(field)} Need {inches(any_patch.need)} in, rain {inches(any_patch.rain)} in.",
  ]

  for title in ["Unmet", "Drained", "Left"] {
    lines.push("{title} {field.spans().map(span => "{span.0}-{span.1} ft").join(" ")}")
    for wedge in field.wedges() {
      cells = wedge.spans.map(span => {
        season = total(rows(field, days, Ground { ..wedge, spans: [span] }))
        match title {
          "Unmet" => both(season.unmet, inches)
          "Drained" => inches(season.drained)
          else => both(season.left, inches)
        }
      })

      lines.push("{field.wedge_label(wedge)} {cells.join(" ")}")
    }
  }

  lines
}

pub fn report_lines(all: [Field], top: Int) -> List<Text> {
  var ranked = List<(Int, Int, Text)>(), doubts = List<Text>()
  for field in all {
    days = field.periods(24)
    for patch in field.patches() {
      book = rows(field, days, patch)
      (lower, higher) = ordered(total(book).unmet)
      dry_days = (book.count(row => row.unmet.0 > 0), book.count(row => row.unmet.1 > 0))
      figures = "{both(dry_days, count => "{count}")} {both((lower, higher), inches)}"
      if lower > 0 {
        ranked.push((lower, higher, "{field.name} {field.patch_label(patch)} {figures}"))
      } else if higher > 0 {
        doubts.push_unique("{field.name} may have run dry in more places.")
      }
    }
  }

  ranked.sort_by(row => (-row.0, -row.1))
  header = if ranked.is_empty() { "None." } else { "Field Wedge Span Days Inches unmet" }
  heading: List<Text> = ["== Ran dry ==", header]
  all.flat_map(field => field_lines(field))
    + heading
    + ranked.first_items(top).map(row => row.2)
    + doubts
}

fn cells(row: Row) -> Text {
  sure = [row.irrigation, row.rain, row.need, row.drained].map(depth => inches(depth))
  "{sure.join(" ")} {both(row.unmet, inches)} {both(row.left, inches)}"
}

pub fn lines_at(field: Field, degrees: Int, feet: Int) -> List<Text> {
  patch = field.patches().first_where(patch => {
    (degrees - patch.wedge).floor_mod(360) < field.pivot.shape.width
      and patch.spans[0].0 <= feet < patch.spans[0].1
  }) else return []

  days = field.periods(24)
  book = rows(field, days, patch)
  var lines: List<Text> = [
    "== {field.name}, {field.wedge_label(patch)}, {patch.spans[0].0}-{patch.spans[0].1} ft ==",
    soil_line(field),
    "Date Irrigation Rain Need Drained Unmet Left",
  ]

  for index, row in book { lines.push("{date(days[index].days[0])} {cells(row)}") }
  lines + ["Total {cells(total(book))}"]
}

// What the crop lacked, by all the water that really fell, with no rounding.
pub fn really_unmet(field: Field, days: [Period], patch: Ground) -> F64 {
  var level = F64(field.pivot.start()), unmet = 0.0
  for day in days {
    level += field.exact_depth(patch.spans, day.fallen[patch.wedge], field.pivot.shape.width)
    level += F64(field.rain(day)) - F64(need_in_sevenths(field, day)) / 7
    if level < 0 { unmet -= level }
    level = level.clamp(0, F64(field.pivot.holds))
  }

  unmet
}
