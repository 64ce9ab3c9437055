// Ranks the patches that are short, or soaked, week after week.
import ./account { Account }
import ./arm { Inches }
import ./verdict { Verdict }

// A patch had the verdict in `weeks` of its field's `whole_weeks`, and in those weeks it was
// `inches` from the need in all.
pub data Record {
  field: Text,
  wedge: Text,
  span: Text,
  weeks: Int,
  whole_weeks: Int,
  inches: Inches,
}

// Returns the patches that ever had the verdict, worst first. Part of a week doesn't count, since
// an arm takes days to get round.
pub fn worst(accounts: [Account], wanted: Verdict, top: Int) -> List<Record> {
  leaders(accounts.flat_map(account => records(account, wanted)), top)
}

fn records(account: Account, wanted: Verdict) -> List<Record> {
  whole_weeks = account.weeks.filter(week => week.is_whole())
  account.patches().filter_map(patch => {
    standings = whole_weeks.map(week => account.patch_standing(week, patch))
    matching = standings.filter(standing => standing.verdict == wanted)
    if matching.is_empty() { return none }
    Record {
      field: account.field.name,
      wedge: account.field.wedge_label(patch.wedge),
      span: patch.span.label(),
      weeks: matching.size,
      whole_weeks: whole_weeks.size,
      inches: matching.sum(standing => standing.surplus.abs()),
    }
  })
}

// Ties keep their order.
fn leaders(take all: List<Record>, top: Int) -> List<Record> {
  all.sort_by(record => (-record.weeks, -record.inches))
  all.truncate(top)
  all
}

// The whole weeks in which unplaced water may have saved some patch from being short.
pub fn weeks_in_doubt(account: Account) -> Int {
  patches = account.patches()
  account.weeks.count(week => {
    week.is_whole()
      and patches.any(patch => account.patch_standing(week, patch).verdict == :maybe_short)
  })
}

test "many small shortages outrank one large one, and inches break a tie" {
  once = Record { field: "A", wedge: "", span: "", weeks: 1, whole_weeks: 9, inches: 2.00 }
  often = Record { ..once, weeks: 3, inches: 0.60 }
  deeper = Record { ..often, inches: 0.61 }
  twin = Record { ..often, field: "B" }
  expect leaders([once, often, twin, deeper], 9) == [deeper, often, twin, once]
  expect leaders([once, often, twin, deeper], 1) == [deeper]
}
