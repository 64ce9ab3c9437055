// Sums up each patch's checkbook, and ranks the patches that ran dry.
import ./account { Patch }
import ./checkbook { Line }
import ./diary { Diary }

// The totals of a patch's two books.
pub data Outcome { field: Text, wedge: Text, span: Text, placed: Line, hopeful: Line }

// Clockwise, and in each wedge from the well outward.
pub fn outcomes(diary: Diary) -> List<Outcome> {
  account.patches_of(diary.field, diary.arm).map(patch => outcome_of(diary, patch))
}

fn outcome_of(diary: Diary, patch: Patch) -> Outcome {
  books = diary.checkbook(patch)
  Outcome {
    field: diary.field.name,
    wedge: diary.field.wedge_label(patch.wedge),
    span: patch.span.label(),
    placed: books.placed.total,
    hopeful: books.hopeful.total,
  }
}

fn Outcome.ran_dry(self) -> Bool { @hopeful.unmet > 0 }

// Whether the patch ran dry unless it got some of the water that's in doubt.
pub fn Outcome.is_in_doubt(self) -> Bool { @placed.unmet > 0 and not @ran_dry() }

// Returns the patches that surely ran dry, worst first. Ties keep their order.
pub fn driest(all: [Outcome], top: Int) -> List<Outcome> {
  var dry = all.filter(outcome => outcome.ran_dry())
  dry.sort_by(outcome => (-outcome.hopeful.unmet, -outcome.placed.unmet))
  dry.truncate(top)
  dry
}

test "the lower figure ranks a patch, and the higher one breaks a tie" {
  (empty, little) = (Line { left: 0 }, Line { unmet: 0.10, left: 0 })
  sure = Outcome { field: "A", wedge: "", span: "", placed: little, hopeful: little }
  twin = Outcome { ..sure, field: "B" }
  wider = Outcome { ..sure, placed: Line { unmet: 5, left: 0 } }
  doubted = Outcome { ..wider, hopeful: empty }
  deeper = Outcome {
    ..sure,
    placed: Line { unmet: 0.11, left: 0 },
    hopeful: Line { unmet: 0.11, left: 0 },
  }

  expect driest([doubted, sure, twin, wider, deeper], 9) == [deeper, wider, sure, twin]
  expect driest([doubted, sure, twin, wider, deeper], 1) == [deeper]
}
