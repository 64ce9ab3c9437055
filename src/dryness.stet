// Sums up each patch's checkbook, and ranks the patches that ran dry.
import ./checkbook { Line }
import ./diary { Diary }
import ./patches { Label, Patch, patches_of }

// The totals of a patch's two books.
pub data Outcome { label: Label, placed: Line, hopeful: Line }

// Clockwise, and in each wedge from the well outward.
pub fn outcomes(diary: Diary) -> List<Outcome> {
  spec patches = patches_of(diary.field, diary.arm)
  claim result.size == patches.size
  claim every at, patch in patches { result[at] == outcome_of(diary, patch) }

  patches_of(diary.field, diary.arm).map(patch => outcome_of(diary, patch))
}

fn outcome_of(diary: Diary, patch: Patch) -> Outcome {
  // No patch counts as dry if the water in doubt could have kept it from running dry.
  spec days = diary.days(patch)
  claim every extra: [Int] {
    if checkbook.could_have_fallen(extra, days) {
      real = checkbook.fate(diary.soil, days, extra, days.size)
      checkbook.is_between(real, result.placed, result.hopeful)
        and (real.unmet > 0 or not result.ran_dry())
    }
  }

  books = diary.checkbook(patch)
  Outcome {
    label: patch.label(diary.field),
    placed: books.placed.total,
    hopeful: books.hopeful.total,
  }
}

fn Outcome.ran_dry(self) -> Bool { @hopeful.unmet > 0 }

// Whether the patch ran dry unless it got some of the water that's in doubt.
pub fn Outcome.is_in_doubt(self) -> Bool { @placed.unmet > 0 and not @ran_dry() }

spec fn is_worse(a: Outcome, b: Outcome) -> Bool {
  a.hopeful.unmet > b.hopeful.unmet
    or (a.hopeful.unmet == b.hopeful.unmet and a.placed.unmet > b.placed.unmet)
}

// Returns the patches that surely ran dry, worst first. Ties keep their order.
pub fn driest(all: [Outcome], top: Int) -> List<Outcome> {
  require top >= 0
  claim result.size == min(top, all.count(outcome => outcome.hopeful.unmet > 0))
  claim every outcome in result { outcome.ran_dry() and all.has(outcome) }

  // No patch is listed twice in place of another.
  claim every outcome in result {
    result.count(it => it == outcome) <= all.count(it => it == outcome)
  }

  // The worst come first, and none that's left out is worse than one that's listed.
  claim every i in 1..result.size { not is_worse(result[i], result[i - 1]) }
  claim every outcome in all {
    result.has(outcome) or every listed in result { not is_worse(outcome, listed) }
  }

  var dry = all.filter(outcome => outcome.ran_dry())
  dry.sort_by(outcome => (-outcome.hopeful.unmet, -outcome.placed.unmet))
  dry.truncate(top)
  dry
}

test "the lower figure ranks a patch, and the higher one breaks a tie" {
  (empty, little) = (Line { left: 0 }, Line { unmet: 0.10, left: 0 })
  label = Label { field: "A", wedge: "", span: "" }
  sure = Outcome { label, placed: little, hopeful: little }
  twin = Outcome { ..sure, label: Label { ..label, field: "B" } }
  wider = Outcome { ..sure, placed: Line { unmet: 5, left: 0 } }
  doubted = Outcome { ..wider, hopeful: empty }
  deeper = Outcome {
    ..sure,
    placed: Line { unmet: 0.11, left: 0 },
    hopeful: Line { unmet: 0.11, left: 0 },
  }

  expect driest([doubted, sure, twin, wider, deeper], 9) == [deeper, wider, sure, twin]
  expect driest([doubted, sure, twin, wider, deeper], 1) == [deeper]
}
