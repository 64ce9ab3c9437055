// Prints how the soil of each field's patches fared, and then ranks those that ran dry. Or else
// prints one patch's checkbook.
import printf
import ./checkbook { Line }
import ./diary { Diary }
import ./dryness { Outcome }
import ./fields { Soil }
import ./layout
import ./patches { Patch }
import ./point { Point }

pub fn write(diaries: [Diary], top: Int) -> Text {
  var sections = List<Text>(), all = List<Outcome>(), caveats = ""
  for diary in diaries {
    outcomes = dryness.outcomes(diary)
    sections.push(field_section(diary, outcomes))
    if outcomes.any(outcome => outcome.is_in_doubt()) {
      name = printf.replace_control_chars(diary.field.name)
      caveats.add("{name} may have run dry in more places.\n")
    }

    all.append(outcomes)
  }

  sections.push(layout.heading("Ran dry") + ranks(dryness.driest(all, top)) + caveats)
  sections.join("\n")
}

fn field_section(diary: Diary, outcomes: [Outcome]) -> Text {
  dates = "{diary.dates[0]} to {diary.dates[diary.dates.size - 1]}"
  [
    layout.heading("{diary.field.name}, soil water, {dates}")
      + "{describe(diary.soil)} Need {diary.need.sum()} in, rain {diary.rain.sum()} in.\n",
    grid("Unmet", diary, outcomes, outcome => unmet(outcome.placed, outcome.hopeful)),
    grid("Drained", diary, outcomes, outcome => "{outcome.placed.drained}"),
    grid("Left", diary, outcomes, outcome => left(outcome.placed, outcome.hopeful)),
  ].join("\n")
}

fn describe(soil: Soil) -> Text { "Holds {soil.holds} in, began with {soil.start} in." }

// A row for each wedge, and a column for each span.
fn grid(title: Str, diary: Diary, outcomes: [Outcome], cell: fn(Outcome) -> Text) -> Text {
  spans = diary.arm.spans.map(span => span.label())
  rows = outcomes.chunks(spans.size).map(wedge => [wedge[0].label.wedge] + wedge.map(cell))
  layout.columns([title] + spans.map(span => span[..]), rows, 1)
}

fn ranks(outcomes: [Outcome]) -> Text {
  rows = outcomes.map(outcome => {
    days = range(outcome.hopeful.dry_days, outcome.placed.dry_days)
    outcome.label.cells() + [days, unmet(outcome.placed, outcome.hopeful)]
  })

  layout.columns_or_none(["Field", "Wedge", "Span", "Days", "Inches unmet"], rows, 3)
}

// This is empty if no field has a patch at the point.
pub fn write_at(diaries: [Diary], point: Point) -> Text {
  diaries
    .filter_map(
      diary => point.patch(diary.field, diary.arm).map(patch => patch_section(diary, patch))
    )
    .join("\n")
}

fn patch_section(diary: Diary, patch: Patch) -> Text {
  books = diary.checkbook(patch)
  var rows = List.filled_by(diary.dates.size, day => {
    row("{diary.dates[day]}", books.placed.lines[day], books.hopeful.lines[day])
  })

  rows.push(row("Total", books.placed.total, books.hopeful.total))
  layout.heading(patch.label(diary.field).cells().join(", "))
    + "{describe(diary.soil)}\n\n"
    + layout.columns(["Date", "Irrigation", "Rain", "Need", "Drained", "Unmet", "Left"], rows, 1)
}

fn row(title: Str, placed: Line, hopeful: Line) -> List<Text> {
  [
    title,
    "{placed.irrigation}",
    "{placed.rain}",
    "{placed.need}",
    "{placed.drained}",
    unmet(placed, hopeful),
    left(placed, hopeful),
  ]
}

fn unmet(placed: Line, hopeful: Line) -> Text { range(hopeful.unmet, placed.unmet) }
fn left(placed: Line, hopeful: Line) -> Text { range(placed.left, hopeful.left) }

fn range<T: Equal + Shown>(low: T, high: T) -> Text {
  if low == high { "{low}" } else { "{low}-{high}" }
}
