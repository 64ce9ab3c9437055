// Says, for the claims in logs.stet and meters.stet, what a field's meters counted and when they
// can't be believed. None of this runs, and it mustn't be merged with the code that it checks.
import ./log_row { Entry }
import ./readings { Reading }

// The sum of what each meter counted among the first `count` rows, from its first reading to its
// last.
pub spec fn counted(entries: [Entry], count: Int) -> Int {
  decreases max(count, 0)

  if not (1 <= count <= entries.size) { return 0 }
  first = first_of_meter(entries, count - 1)
  counted(entries, first) + shown(entries[count - 1]) - shown(entries[first])
}

// The first row that was read from the same meter as this one.
spec fn first_of_meter(entries: [Entry], index: Int) -> Int {
  claim 0 <= result <= max(index, 0)

  if not (0 < index < entries.size) { return 0 }
  if entries[index].is_new_meter { index } else { first_of_meter(entries, index - 1) }
}

spec fn shown(entry: Entry) -> Int { entry.dial else 0 }

// Whether each step taken so far has what its meter counted, or nothing if it ends at a new one.
pub spec fn follows_meters(taken: [Reading], entries: [Entry]) -> Bool {
  taken.size <= entries.size and every index in 1..taken.size {
    (before, after) = (entries[index - 1], entries[index])
    pumped = if after.is_new_meter { 0 } else { shown(after) - shown(before) }
    taken[index].is_new_meter == after.is_new_meter
      and taken[index].total - taken[index - 1].total == pumped
  }
}

// Whether no step has over 100,000 gallons plus 10,000 for each of its minutes.
pub spec fn is_believable(taken: [Reading]) -> Bool {
  every index in 1..taken.size {
    (from, to) = (taken[index - 1], taken[index])
    (to.total - from.total - 100_000) * 60 <= 10_000 * (to.at - from.at)
  }
}

// Whether an unmarked row has the time and the dial of a marked one.
pub spec fn has_unmarked_copy(entries: [Entry]) -> Bool {
  any marked in entries {
    any other in entries {
      marked.is_new_meter
        and not other.is_new_meter
        and other.dial == marked.dial
        and seconds_between(marked, other) == 0
    }
  }
}

// Whether the step that ends at this row was pumped, and leaves over 5,000 gallons missed.
pub spec fn is_stuck(entries: [Entry], index: Int) -> Bool {
  0 < index < entries.size
    and is_pumped(entries[index - 1], entries[index])
    and missed_by(entries, index) > 5000 * 60_000
}

// What the rates show that a meter has missed by this row, since it last rose or was changed. It's
// in 60,000ths of a gallon.
pub spec fn missed_by(entries: [Entry], index: Int) -> Int {
  if not (0 < index < entries.size) { return 0 }
  (before, after) = (entries[index - 1], entries[index])
  if after.dial is none or after.is_new_meter or shown(after) > shown(before) { return 0 }
  missed_by(entries, index - 1)
    + if is_pumped(before, after) {
      min(before.rate else 0, after.rate else 0) * seconds_between(before, after)
    } else {
      0
    }
}

spec fn is_pumped(before: Entry, after: Entry) -> Bool {
  (before.rate else 0) > 0 and (after.rate else 0) > 0 and seconds_between(before, after) > 0
}

pub spec fn seconds_between(before: Entry, after: Entry) -> Int {
  after.stamp.universal() - before.stamp.universal()
}
