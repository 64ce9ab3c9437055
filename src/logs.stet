// Reads log.csv, which has every arm's readings, in any order.
import ./calendar { day_seconds }
import ./fields { Fields }
import ./log_order
import ./log_row { Entry }
import ./rates { rate_scale }
import ./readings { Gallons, Instant, Logbook, Reading }
import ./sheet

// A longer log has more than one season in it, or a logger's clock was reset.
const max_season_days = 366

// A meter that counts in thousands stands still between its ticks, but not for more than this.
const max_uncounted_gallons = 5000

// A meter that rises by more than both of these together in one step was misread.
const max_jump_gallons = 100_000
const max_meter_gpm = 10_000

// A field that has no readings is left out.
pub fn read(text: Str, known: Fields) -> Map<Text, Logbook> {
  var entries = Map<Text, List<Entry>>()
  sheet.each_row(text, ["field", "time", "angle", "direction"], row => {
    entries.get_or_insert(fields.name_in(row, known), []).push(log_row.read(row))
  })

  var logs = Map<Text, Logbook>()
  for name, edit own in entries { logs[name] = to_log(edit own) }
  logs
}

// The sum of what each meter counted among the first `count` rows, from its first reading to its
// last.
spec fn counted(entries: [Entry], count: Int) -> Int {
  decreases max(count, 0)

  if not (1 <= count <= entries.size) { return 0 }
  first = first_of_meter(entries, count - 1)
  counted(entries, first) + shown(entries[count - 1]) - shown(entries[first])
}

// The first row that was read from the same meter as this one.
spec fn first_of_meter(entries: [Entry], index: Int) -> Int {
  claim 0 <= result <= max(index, 0)

  if not (0 < index < entries.size) { return 0 }
  if entries[index].is_new_meter { index } else { first_of_meter(entries, index - 1) }
}

spec fn shown(entry: Entry) -> Int { entry.dial else 0 }

// Whether each step taken so far has what its meter counted, or nothing if it ends at a new one.
spec fn follows_meters(taken: [Reading], entries: [Entry]) -> Bool {
  taken.size <= entries.size and every index in 1..taken.size {
    (before, after) = (entries[index - 1], entries[index])
    pumped = if after.is_new_meter { 0 } else { shown(after) - shown(before) }
    taken[index].is_new_meter == after.is_new_meter
      and taken[index].total - taken[index - 1].total == pumped
  }
}

// What the rates show that a meter has missed by this row, since it last rose or was changed. It's
// in 60,000ths of a gallon.
spec fn missed_by(entries: [Entry], index: Int) -> Int {
  if not (0 < index < entries.size) { return 0 }
  (before, after) = (entries[index - 1], entries[index])
  if after.dial is none or after.is_new_meter or shown(after) > shown(before) { return 0 }
  missed_by(entries, index - 1)
    + if is_pumped(before, after) {
      min(before.rate else 0, after.rate else 0) * seconds_between(before, after)
    } else {
      0
    }
}

spec fn is_pumped(before: Entry, after: Entry) -> Bool {
  (before.rate else 0) > 0 and (after.rate else 0) > 0 and seconds_between(before, after) > 0
}

spec fn seconds_between(before: Entry, after: Entry) -> Int {
  after.stamp.universal() - before.stamp.universal()
}

// Whether the step that ends at this row was pumped, and leaves over 5,000 gallons missed.
spec fn is_stuck(entries: [Entry], index: Int) -> Bool {
  0 < index < entries.size
    and is_pumped(entries[index - 1], entries[index])
    and missed_by(entries, index) > 5000 * 60_000
}

// For each row, whether its meter was stuck in the step that ends there.
fn find_stuck(entries: [Entry]) -> List<Bool> {
  proved require every index in 1..entries.size {
    seconds_between(entries[index - 1], entries[index]) >= 0
  }

  claim result.size == entries.size
  claim every index in 1..entries.size { result[index] == is_stuck(entries, index) }

  var stuck = List.filled(entries.size, false), uncounted = i128(0)
  for index in 1..entries.size {
    invariant uncounted == missed_by(entries, index - 1)
    invariant every row in 1..entries.size {
      stuck[row] == (row < index and is_stuck(entries, row))
    }

    (previous, entry) = (entries[index - 1], entries[index])
    if entry.dial is none or entry.is_new_meter or (entry.dial else 0) > (previous.dial else 0) {
      uncounted = 0
      continue
    }

    rate = min(previous.rate else 0, entry.rate else 0)
    seconds = entry.stamp.universal() - previous.stamp.universal()
    uncounted += i128(rate) * seconds
    stuck[index] = rate > 0 and seconds > 0 and uncounted > max_uncounted_gallons * 60 * rate_scale
  }

  stuck
}

spec fn has_unmarked_copy(entries: [Entry]) -> Bool {
  any marked in entries {
    any other in entries {
      marked.is_new_meter
        and not other.is_new_meter
        and other.dial == marked.dial
        and seconds_between(marked, other) == 0
    }
  }
}

// Such a copy would sort before the marked row, and pass for a reading of the old meter.
fn refuse_unmarked_copies(entries: [Entry]) {
  claim fails == has_unmarked_copy(entries)

  var marked = Map<(Int, Gallons?), Int>()
  for index, entry in entries {
    // The map leads to the marked rows so far, and to no others.
    invariant every done in entries[..index] {
      if done.is_new_meter { marked.has(identity(done)) }
    }

    invariant every key, at in marked {
      0 <= at < index and entries[at].is_new_meter and identity(entries[at]) == key
    }

    if entry.is_new_meter { marked[identity(entry)] = index }
  }

  if marked.is_empty() { return }
  for entry in entries {
    if not entry.is_new_meter and marked.get(identity(entry)) is some(at) {
      fail entry.problem(
        "this has the time and meter of line {entries[at].line}, which is marked in new_meter. "
          + "Mark it too, or remove it"
      )
    }
  }
}

// What a row has in common with a copy of it.
fn identity(entry: Entry) -> (Int, Gallons?) { (entry.stamp.universal(), entry.dial) }

// Whether no step has over 100,000 gallons plus 10,000 for each of its minutes.
spec fn is_believable(taken: [Reading]) -> Bool {
  every index in 1..taken.size {
    (from, to) = (taken[index - 1], taken[index])
    (to.total - from.total - 100_000) * 60 <= 10_000 * (to.at - from.at)
  }
}

fn to_log(edit entries: List<Entry>) -> Logbook {
  // No row is dropped, even one that repeats another.
  claim if succeeds { result.readings.size == old entries.size }

  // A field's total is the sum of what its meters counted.
  claim if succeeds and entries[0].dial is not none {
    result.last().total - result.first().total == counted(entries, entries.size)
  }

  // The jump from one meter to another is never water, and each other step has what its meter
  // counted.
  claim if succeeds and entries[0].dial is not none { follows_meters(result.readings, entries) }

  // No reading is taken both for a new meter's first and for the old meter's.
  claim if succeeds { not has_unmarked_copy(entries) }

  // Whatever its meters read, no step has far more water than a pivot can pump.
  claim if succeeds and entries[0].dial is not none { is_believable(result.readings) }

  // A meter that stands still isn't believed for long if the rates say that the pump ran.
  claim if succeeds {
    every index in 1..entries.size {
      result.readings[index].is_meter_stuck == is_stuck(entries, index)
    }
  }

  // The rows are taken in order of time, and at each time the marked ones come last.
  claim log_order.is_sorted(entries)

  log_order.sort(edit entries)
  refuse_unmarked_copies(entries)
  stuck = find_stuck(entries)
  first = entries[0]
  var log = Logbook.new(to_reading(first, instant(first, first), 0))
  var by_rates = rates.Pumped()
  for index in 1..entries.size {
    invariant log.readings.size == index and log.first().total == 0
    invariant if first.dial is not none {
      entries[index - 1].dial is not none
        and log.last().total == counted(entries, index)
        and follows_meters(log.readings, entries)
        and is_believable(log.readings)
    }

    invariant every done in 1..index { log.readings[done].is_meter_stuck == stuck[done] }

    (previous, entry) = (entries[index - 1], entries[index])
    if (entry.dial is none) != (previous.dial is none) {
      fail entry.problem("either this row or line {previous.line} lacks its meter reading")
    }

    at = instant(entry, first)
    seconds = at - log.last().at

    // A meter also counts what flowed between readings, so it's preferred if the rows have both.
    total = if previous.dial is not none {
      log.last().total + counted_between(previous, entry, seconds)
    } else {
      // A rate holds until the next reading.
      by_rates.add(previous.rate else panic("a row with no meter has a rate"), seconds)
      by_rates.gallons()
    }

    metered = Gallons.of(total)
      else fail entry.problem("this takes the field's metered gallons past 12 digits")
    if not log.add(Reading { ..to_reading(entry, at, metered), is_meter_stuck: stuck[index] }) {
      panic("the rows are sorted, and no step is negative")
    }
  }

  log
}

fn counted_between(previous: Entry, entry: Entry, seconds: Int) -> Gallons {
  if entry.is_new_meter { return 0 }
  rise = Gallons.of((entry.dial else 0) - (previous.dial else 0)) else fail entry.problem(
    "the meter has gone down since line {previous.line}. If it's new or reset, put yes in new_meter"
  )

  if rise > max_jump_gallons + max_meter_gpm * seconds / 60 {
    fail entry.problem(
      "the meter has risen by {rise.with_commas()} gallons since line {previous.line}, "
        + "which is too much for that time. Check both readings, and their marks in new_meter"
    )
  }

  rise
}

fn to_reading(entry: Entry, at: Instant, total: Gallons) -> Reading {
  Reading {
    at,
    angle: entry.angle,
    direction: entry.direction,
    total,
    has_meter: entry.dial is not none,
    is_new_meter: entry.is_new_meter,
    is_pumping: entry.rate.map(it => it > 0),
  }
}

// A field keeps the clock of its first reading all season, so that summer time adds no hour.
fn instant(entry: Entry, first: Entry) -> Instant {
  if (entry.stamp.offset is none) != (first.stamp.offset is none) {
    fail entry.problem("either this time or the one on line {first.line} lacks its UTC offset")
  }

  elapsed = entry.stamp.universal() - first.stamp.universal()
  if elapsed > max_season_days * day_seconds {
    fail entry.problem(
      "this is over {max_season_days} days after line {first.line}, so it isn't the same season"
    )
  }

  Instant.of(first.stamp.clock + elapsed) else fail entry.problem("this is after the year 9999")
}
