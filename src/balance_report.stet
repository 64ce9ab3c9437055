// Shows that the gallons add up, and lists the water that couldn't be placed.
import ./account { Account }
import ./layout

pub fn write(accounts: [Account]) -> Text {
  var rows = List<List<Text>>()
  for account in accounts {
    for stretch in account.ledger.stretches {
      rows.push([
        account.field.name,
        layout.clock(stretch.from),
        layout.clock(stretch.to),
        stretch.reason.text(),
        if stretch.reason is :missed(_) { "unknown" } else { stretch.gallons.with_commas() },
      ])
    }
  }

  stretches = layout.columns_or_none(["Field", "From", "To", "Why", "Gallons"], rows, 4)
  "{totals(accounts)}\n{layout.heading("Unplaced water")}{stretches}"
}

pub fn totals(accounts: [Account]) -> Text {
  rows: List<List<Text>> = accounts.map(account => [
    account.field.name,
    layout.clock(account.ledger.season.start),
    layout.clock(account.ledger.season.end),
    account.ledger.placed_gallons().with_commas(),
    account.ledger.unplaced_gallons().with_commas(),
    account.metered.with_commas(),
  ])

  layout.heading("Gallons")
    + layout.columns(["Field", "From", "To", "On wedges", "Unplaced", "Metered"], rows, 3)
}
