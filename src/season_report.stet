// Prints each field's totals for the season, and then ranks the patches of all the fields.
import printf
import ./account { Account }
import ./arm { Inches }
import ./balance_report
import ./layout
import ./ranking { Record }

pub fn write(accounts: [Account], top: Int) -> Text {
  short = ranking.worst(accounts, :short, top)
  soaked = ranking.worst(accounts, :soaked, top)
  var sections = accounts.map(account => field_section(account))
  sections.push(balance_report.totals(accounts))
  sections.push(
    layout.heading("Most often short") + ranks(short, "Inches short") + caveats(accounts)
  )
  sections.push(layout.heading("Most often soaked") + ranks(soaked, "Inches over"))
  sections.join("\n")
}

fn field_section(account: Account) -> Text {
  rain = account.weeks.sum(week => week.rain)
  need = account.weeks.sum(week => week.need)
  degrees = account.field.wedge_degrees
  wedges = account.field.wedges()
  wedge_rows = wedges.map(wedge => {
    gallons = account.season_gallons(wedge)
    [account.field.wedge_label(wedge), gallons.with_commas()]
      + cells(account.arm.depth(gallons, degrees), rain, need)
  })

  outside = layout.outside_rows(account.weeks.sum(week => account.outside_arc(week)))
  all_gallons = wedges.sum(wedge => account.season_gallons(wedge))
  span_rows = account.arm.spans.map(span => {
    [span.label()]
      + cells(account.arm.span_depth(span, all_gallons, wedges.size * degrees), rain, need)
  })

  [
    layout.heading("{account.field.name}, whole season") + "Need {need} in, rain {rain} in.\n",
    layout.columns(
      ["Wedge", "Gallons", "Irrigation", "With rain", "Vs need"],
      wedge_rows + outside,
      1,
    ),
    layout.columns(["Span", "Irrigation", "With rain", "Vs need"], span_rows, 1),
  ].join("\n")
}

fn cells(irrigation: Inches, rain: Inches, need: Inches) -> List<Text> {
  ["{irrigation}", "{irrigation + rain}", layout.signed(irrigation + rain - need)]
}

fn ranks(records: [Record], inches_title: Str) -> Text {
  rows = records.map(record => {
    record.label.cells() + ["{record.weeks} of {record.whole_weeks}", "{record.inches}"]
  })

  layout.columns_or_none(["Field", "Wedge", "Span", "Weeks", inches_title], rows, 3)
}

// A field that's missing from the ranking may have been well watered, or only badly logged.
fn caveats(accounts: [Account]) -> Text {
  var text = ""
  for account in accounts {
    name = printf.replace_control_chars(account.field.name)
    if not account.weeks.any(week => week.is_whole) {
      text.add("{name} isn't ranked, since its log has no whole week from Monday to Sunday.\n")
    }

    weeks = ranking.weeks_in_doubt(account)
    if weeks > 0 {
      text.add(
        "{name} may have been short in more places: unplaced water leaves {weeks.with_noun("week", "weeks")} in doubt.\n"
      )
    }
  }

  text
}
