// Judges the meter readings in one field's sorted rows: what each step counted, and whether a
// reading jumped, was copied or stuck.
import ./log_row { Entry }
import ./meter_rules
import ./rates { rate_scale }
import ./readings { Gallons }

// A meter that counts in thousands stands still between its ticks, but not for more than this.
const max_uncounted_gallons = 5000

// A meter that rises by more than both of these together in one step was misread.
const max_jump_gallons = 100_000
const max_meter_gpm = 10_000

// The gallons in the step between two rows, which is 0 if it ends at a new meter.
pub fn counted_between(previous: Entry, entry: Entry, seconds: Int) -> Gallons {
  if entry.is_new_meter { return 0 }
  gallons = Gallons.of(rise(previous, entry)) else fail entry.problem(
    "the meter has gone down since line {previous.line}. If it's new or reset, put yes in new_meter"
  )

  if gallons > max_jump_gallons + max_meter_gpm * seconds / 60 {
    fail entry.problem(
      "the meter has risen by {gallons.with_commas()} gallons since line {previous.line}, "
        + "which is too much for that time. Check both readings, and their marks in new_meter"
    )
  }

  gallons
}

// This means nothing unless both rows have a dial. A log that has one in only some rows is refused.
fn rise(previous: Entry, entry: Entry) -> Int { (entry.dial else 0) - (previous.dial else 0) }

// An unmarked copy would sort before the marked row, and pass for a reading of the old meter.
pub fn refuse_unmarked_copies(entries: [Entry]) {
  claim fails == meter_rules.has_unmarked_copy(entries)

  var marked = Map<(Int, Gallons?), Int>()
  for index, entry in entries {
    // The map leads to the marked rows so far, and to no others.
    invariant every done in entries[..index] {
      if done.is_new_meter { marked.has(identity(done)) }
    }

    invariant every key, at in marked {
      0 <= at < index and entries[at].is_new_meter and identity(entries[at]) == key
    }

    if entry.is_new_meter { marked[identity(entry)] = index }
  }

  if marked.is_empty() { return }
  for entry in entries {
    if not entry.is_new_meter and marked.get(identity(entry)) is some(at) {
      fail entry.problem(
        "this has the time and meter of line {entries[at].line}, which is marked in new_meter. "
          + "Mark it too, or remove it"
      )
    }
  }
}

// What a row has in common with a copy of it.
fn identity(entry: Entry) -> (Int, Gallons?) { (entry.stamp.universal(), entry.dial) }

// For each row, whether its meter was stuck in the step that ends there.
pub fn find_stuck(entries: [Entry]) -> List<Bool> {
  proved require every index in 1..entries.size {
    meter_rules.seconds_between(entries[index - 1], entries[index]) >= 0
  }

  claim result.size == entries.size
  claim every index in 1..entries.size { result[index] == meter_rules.is_stuck(entries, index) }

  var stuck = List.filled(entries.size, false), uncounted = i128(0)
  for index in 1..entries.size {
    invariant uncounted == meter_rules.missed_by(entries, index - 1)
    invariant every row in 1..entries.size {
      stuck[row] == (row < index and meter_rules.is_stuck(entries, row))
    }

    (previous, entry) = (entries[index - 1], entries[index])
    if entry.dial is none or entry.is_new_meter or rise(previous, entry) > 0 {
      uncounted = 0
      continue
    }

    rate = min(previous.rate else 0, entry.rate else 0)
    seconds = entry.stamp.universal() - previous.stamp.universal()
    uncounted += i128(rate) * seconds
    stuck[index] = rate > 0 and seconds > 0 and uncounted > max_uncounted_gallons * 60 * rate_scale
  }

  stuck
}
