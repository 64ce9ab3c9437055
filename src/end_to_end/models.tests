// On drawn farms, each report is compared with a plain model's, and with what really fell.
import server/scenarios
import ../drawn_farm
import ../farm_model
import ../main { gallons_in_tables, number_in, refused }
import ../soil_model
import ../verdict { Tolerance }
import ./farms { drawn_report, from_lines }

test "the gallons that each command prints add up to what was pumped" (drawn: drawn_farm.Farm)
    with scenarios {
  files = from_lines(drawn.files())
  for field in farm_model.fields(drawn, 0) {
    (name, pumped, lost) = (field.name, field.pumped(), field.lost())

    balance = drawn_report(files, "balance farm --field {name}")
    expect [5, 6, 7].map(word => number_in(balance[2], word)) == [pumped - lost, lost, pumped]
    stretches =
      balance[3..].filter(line => line.starts_with(name) and not line.ends_with("unknown"))
    expect stretches.sum(line => number_in(line, line.words().count() - 1)) == lost

    season = drawn_report(files, "season farm --field {name}")
    expect gallons_in_tables(season) == pumped - lost and season.has(balance[2])

    weeks = drawn_report(files, "weeks farm --field {name}")
    summaries = weeks.filter(line => line.starts_with("Need"))
    expect gallons_in_tables(weeks) == pumped - lost
    expect summaries.sum(line => number_in(line, 7)) == pumped - lost
    expect summaries.sum(line => number_in(line, 10)) == lost
  }
}

type Listed = Int where 1 <= it <= 40
type WeekDay = Int where 0 <= it < 7

test "every line of the weekly tables agrees with a plain model" (
  drawn: drawn_farm.Farm,
  tolerance: Tolerance,
  top: Listed,
  day: WeekDay,
) with scenarios {
  fields = farm_model.fields(drawn, tolerance)
  files = from_lines(drawn.files())
  command = "weeks farm --tolerance {tolerance} --top {top}"
  expect drawn_report(files, command)
    == fields.flat_map(field => field.weeks().flat_map(week => field.week_lines(week, top)))

  // Every log begins in the first week.
  expect drawn_report(files, "{command} --week {drawn_farm.date(day)}")
    == fields.flat_map(field => field.week_lines(field.weeks()[0], top))
}

test "every line of the season's totals and rankings agrees with a plain model" (
  drawn: drawn_farm.Farm,
  tolerance: Tolerance,
  top: Listed,
) with scenarios {
  files = from_lines(drawn.files())
  expect drawn_report(files, "season farm --tolerance {tolerance} --top {top}")
    == farm_model.season_lines(farm_model.fields(drawn, tolerance), top)
  expect drawn_report(files, "season farm --field West --tolerance {tolerance} --top {top}")
    == farm_model.season_lines(farm_model.fields(drawn, tolerance)[..1], top)
}

test "every line of the balance agrees with a plain model" (drawn: drawn_farm.Farm) with scenarios {
  files = from_lines(drawn.files())
  expect drawn_report(files, "balance farm")
    == farm_model.balance_lines(farm_model.fields(drawn, 0))
}

// This doesn't use the rule for `short`. It asks what really fell, in the gaps too.
test "a patch that really got its need is never called short" (drawn: drawn_farm.Farm)
    with scenarios {
  files = from_lines(drawn.files())
  for field in farm_model.fields(drawn, 0) {
    for week in field.weeks() {
      date = drawn_farm.date(week.days[0])
      command = "weeks farm --field {field.name} --week {date} --tolerance 0 --top 99"
      lines = drawn_report(files, command)
      for patch in field.patches() {
        row = lines.first_where(line => line.starts_with(field.patch_label(patch)))
          else panic("every patch is listed")
        fallen = field.depth(patch.spans, week.fallen[patch.wedge], field.pivot.shape.width)
        if row.ends_with("short") { expect fallen + field.rain(week) < field.need(week) }
      }
    }
  }
}

test "every line of the soil report agrees with a plain model" (drawn: drawn_farm.Farm, top: Listed)
    with scenarios {
  files = from_lines(drawn.files())
  expect drawn_report(files, "soil farm --top {top}")
    == soil_model.report_lines(farm_model.fields(drawn, 0), top)
}

// Most edges of wedges and spans are at multiples of 30 degrees and 50 feet.
type Bearing = Int where 0 <= it <= 24
type Reach = Int where 0 <= it <= 24

test "every line of a patch's checkbook agrees with a plain model" (
  drawn: drawn_farm.Farm,
  bearing: Bearing,
  reach: Reach,
) with scenarios {
  (degrees, feet) = (bearing * 15, reach * 50)
  expected =
    farm_model.fields(drawn, 0).flat_map(field => soil_model.lines_at(field, degrees, feet))
  files = from_lines(drawn.files())
  command = "soil farm --at {degrees},{feet}"
  if expected.is_empty() {
    expect files.run(command) == refused(1, "there's no patch at {degrees},{feet}")
  } else {
    expect drawn_report(files, command) == expected
  }
}

// This doesn't use the second book. It asks what really fell, in the gaps too, and rounds nothing.
// Over any run of days, the printed irrigation and need are each within a hundredth of the truth.
test "a patch that's ranked as dry really lacked its lower figure" (drawn: drawn_farm.Farm)
    with scenarios {
  files = from_lines(drawn.files())
  lines = drawn_report(files, "soil farm --top 999")
  for field in farm_model.fields(drawn, 0) {
    days = field.periods(24)
    for patch in field.patches() {
      label = "{field.name} {field.patch_label(patch)} "
      row = lines.first_where(line => line.starts_with(label)) else continue
      lower =
        row[label.size..].words().map(range => number_in(range.cut('-').0.replace(".", ""), 0))
      [dry_days, unmet] = lower else panic("a row ends with its days and its inches")
      expect soil_model.really_unmet(field, days, patch) > F64(unmet - 2 * dry_days)
    }
  }
}
