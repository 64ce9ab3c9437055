// Prints a table for each week of each field, with the driest and most soaked patches below it.
import time
import ./account { Account, Standing, Week }
import ./layout
import ./patches { Patch }

// With a date, this has just the week that holds it, and is empty if no log reaches that week.
pub fn write(accounts: [Account], date: time.Date?, top: Int) -> Text {
  var sections = List<Text>()
  for account in accounts {
    for week in account.weeks {
      if date is some(wanted) and sunday_before(wanted) != sunday_before(week.dates[0]) { continue }
      sections.push(section(account, week, top))
    }
  }

  sections.join("\n")
}

fn sunday_before(date: time.Date) -> Int { date.day_number() - date.weekday() }

fn section(account: Account, week: Week, top: Int) -> Text {
  patches = account.patches().map(patch => (patch, account.patch_standing(week, patch)))
  driest = patches.sorted_by(((_, standing)) => standing.water)
  wettest = patches.sorted_by(((_, standing)) => -standing.water)
  [
    summary(account, week),
    wedge_table(account, week),
    patch_table(account, "Driest", driest.first_items(top)),
    patch_table(account, "Most soaked", wettest.first_items(top)),
  ].join("\n")
}

fn summary(account: Account, week: Week) -> Text {
  part = if week.is_whole { "" } else { " (part of a week)" }
  page = account.page(week)
  placed = page.placed.gallons.sum()
  layout.heading("{account.field.name}, {week.dates[0]} to {week.dates[week.dates.size - 1]}{part}")
    + "Need {week.need} in, rain {week.rain} in. "
    + "Gallons: {placed.with_commas()} on wedges, {page.unplaced.with_commas()} unplaced.\n"
}

fn wedge_table(account: Account, week: Week) -> Text {
  gallons = account.page(week).placed.gallons
  rows = account.field.wedges().map(wedge => {
    [account.field.wedge_label(wedge), gallons[wedge].with_commas()]
      + cells(account.wedge_standing(week, wedge))
  })

  outside = layout.outside_rows(account.outside_arc(week))
  layout.columns(["Wedge", "Gallons", "Irrigation", "With rain", "Vs need"], rows + outside, 1)
}

fn patch_table(account: Account, title: Str, patches: [(Patch, Standing)]) -> Text {
  rows = patches.map(((patch, standing)) => {
    [account.field.wedge_label(patch.wedge), patch.span.label()] + cells(standing)
  })

  layout.columns([title, "Span", "Irrigation", "With rain", "Vs need"], rows, 2)
}

fn cells(standing: Standing) -> List<Text> {
  [
    "{standing.irrigation}",
    "{standing.water}",
    layout.signed(standing.surplus),
    standing.verdict.mark,
  ]
}
