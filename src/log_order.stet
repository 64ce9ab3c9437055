// Puts one field's rows in the order in which they were logged.
import ./log_row { Entry }

pub fn sort(edit entries: List<Entry>) {
  claim entries.size == old entries.size and is_sorted(entries)

  // Rows with the same time and rank keep their order, so a newest-first log is turned round
  // first.
  if is_newest_first(entries) { entries.reverse() }
  entries.sort_by(entry => (entry.stamp.universal(), rank(entry)))
}

// Whether more rows go back in time than on. The first and last rows alone don't show it, since
// downloads may be pasted together in any order, and a row may be added by hand.
fn is_newest_first(entries: [Entry]) -> Bool {
  var onward = 0
  for index in 1..entries.size {
    onward += (entries[index].stamp.universal() - entries[index - 1].stamp.universal()).sign()
  }

  onward < 0
}

// Orders the rows that have the same time. A new meter's reading can't be compared with any other,
// so marked rows all come last.
fn rank(entry: Entry) -> Int {
  if entry.is_new_meter { Int.max_value() } else { entry.dial else 0 }
}

// Whether the rows are in order of time, with the marked ones last at each time. This never runs.
pub spec fn is_sorted(entries: [Entry]) -> Bool {
  every index in 1..entries.size {
    (before, after) = (entries[index - 1], entries[index])
    before.stamp.universal() < after.stamp.universal()
      or (before.stamp.universal() == after.stamp.universal()
        and (after.is_new_meter or not before.is_new_meter))
  }
}
