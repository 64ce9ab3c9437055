// Ranks the patches that are short, or soaked, week after week.
import ./account { Account, Week }
import ./arm { Inches }
import ./leaders { Ranked }
import ./patches { Label, Patch }
import ./verdict { Verdict }

// A patch had the verdict in `weeks` of its field's `whole_weeks`, and in those weeks it was
// `inches` from the need in all.
pub data Record { label: Label, weeks: Int, whole_weeks: Int, inches: Inches }

Record is Ranked {
  fn sort_key(self) -> (Int, Int) { (-@weeks, -@inches.units) }

  spec fn is_worse(self, other: Record) -> Bool {
    @weeks > other.weeks or (@weeks == other.weeks and @inches > other.inches)
  }
}

// Returns the patches that ever had the verdict, worst first. Part of a week doesn't count, since
// an arm takes days to get round.
pub fn worst(accounts: [Account], wanted: Verdict, top: Int) -> List<Record> {
  leaders.worst(accounts.flat_map(account => records(account, wanted)), top)
}

fn records(account: Account, wanted: Verdict) -> List<Record> {
  // Only whole weeks count against a patch.
  claim every record in result {
    any patch in account.patches() {
      record.weeks == account.weeks
        .filter(week => week.is_whole)
        .count(week => account.patch_standing(week, patch).verdict == wanted)
    }
  }

  whole_weeks = account.weeks.filter(week => week.is_whole)
  account.patches().filter_map(patch => record_of(account, whole_weeks, patch, wanted))
}

fn record_of(account: Account, weeks: [Week], patch: Patch, wanted: Verdict) -> Record? {
  // A patch is ranked for just the weeks in which it had the verdict.
  spec times = weeks.count(week => account.patch_standing(week, patch).verdict == wanted)
  claim if result is some(record) { record.weeks == times and times > 0 } else { times == 0 }

  standings = weeks.map(week => account.patch_standing(week, patch))
  matching = standings.filter(standing => standing.verdict == wanted)
  if matching.is_empty() { return none }
  Record {
    label: patch.label(account.field),
    weeks: matching.size,
    whole_weeks: weeks.size,
    inches: matching.sum(standing => standing.surplus.abs()),
  }
}

// The whole weeks in which unplaced water may have saved some patch from being short.
pub fn weeks_in_doubt(account: Account) -> Int {
  patches = account.patches()
  account.weeks.count(week => {
    week.is_whole
      and patches.any(patch => account.patch_standing(week, patch).verdict == :maybe_short)
  })
}

test "many small shortages outrank one large one, and inches break a tie" {
  label = Label { field: "A", wedge: "", span: "" }
  once = Record { label, weeks: 1, whole_weeks: 9, inches: 2.00 }
  often = Record { ..once, weeks: 3, inches: 0.60 }
  deeper = Record { ..often, inches: 0.61 }
  twin = Record { ..often, label: Label { ..label, field: "B" } }
  expect leaders.worst([once, often, twin, deeper], 9) == [deeper, often, twin, once]
  expect leaders.worst([once, often, twin, deeper], 1) == [deeper]
}
