// Sums up each patch's checkbook, and ranks the patches that ran dry.
import ./checkbook { Line }
import ./diary { Diary }
import ./leaders { Ranked }
import ./patches { Label, Patch, patches_of }

// The totals of a patch's two books.
pub data Outcome { label: Label, placed: Line, hopeful: Line }

// Clockwise, and in each wedge from the well outward.
pub fn outcomes(diary: Diary) -> List<Outcome> {
  spec patches = patches_of(diary.field, diary.arm)
  claim result.size == patches.size
  claim every at, patch in patches { result[at] == outcome_of(diary, patch) }

  patches_of(diary.field, diary.arm).map(patch => outcome_of(diary, patch))
}

fn outcome_of(diary: Diary, patch: Patch) -> Outcome {
  // No patch counts as dry if the water in doubt could have kept it from running dry.
  spec days = diary.days(patch)
  claim every extra: [Int] {
    if checkbook.could_have_fallen(extra, days) {
      real = checkbook.fate(diary.soil, days, extra, days.size)
      checkbook.is_between(real, result.placed, result.hopeful)
        and (real.unmet > 0 or not result.ran_dry())
    }
  }

  books = diary.checkbook(patch)
  Outcome {
    label: patch.label(diary.field),
    placed: books.placed.total,
    hopeful: books.hopeful.total,
  }
}

fn Outcome.ran_dry(self) -> Bool { @hopeful.unmet > 0 }

// Whether the patch ran dry unless it got some of the water that's in doubt.
pub fn Outcome.is_in_doubt(self) -> Bool { @placed.unmet > 0 and not @ran_dry() }

Outcome is Ranked {
  fn sort_key(self) -> (Int, Int) { (-@hopeful.unmet.units, -@placed.unmet.units) }

  spec fn is_worse(self, other: Outcome) -> Bool {
    @hopeful.unmet > other.hopeful.unmet
      or (@hopeful.unmet == other.hopeful.unmet and @placed.unmet > other.placed.unmet)
  }
}

// Returns the patches that surely ran dry, worst first.
pub fn driest(all: [Outcome], top: Int) -> List<Outcome> {
  require top >= 0
  claim result == leaders.worst(all.filter(outcome => outcome.hopeful.unmet > 0), top)

  leaders.worst(all.filter(outcome => outcome.ran_dry()), top)
}

test "the lower figure ranks a patch, and the higher one breaks a tie" {
  (empty, little) = (Line { left: 0 }, Line { unmet: 0.10, left: 0 })
  label = Label { field: "A", wedge: "", span: "" }
  sure = Outcome { label, placed: little, hopeful: little }
  twin = Outcome { ..sure, label: Label { ..label, field: "B" } }
  wider = Outcome { ..sure, placed: Line { unmet: 5, left: 0 } }
  doubted = Outcome { ..wider, hopeful: empty }
  deeper = Outcome {
    ..sure,
    placed: Line { unmet: 0.11, left: 0 },
    hopeful: Line { unmet: 0.11, left: 0 },
  }

  expect driest([doubted, sure, twin, wider, deeper], 9) == [deeper, wider, sure, twin]
  expect driest([doubted, sure, twin, wider, deeper], 1) == [deeper]
}
