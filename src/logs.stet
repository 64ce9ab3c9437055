// Reads log.csv, which has every arm's readings, in any order.
import time
import ./calendar { day_seconds }
import ./fields { Fields }
import ./readings { Angle, Direction, Gallons, Instant, Logbook, Reading, degree, full_turn }
import ./sheet { Problem, Row }

// A longer log has more than one season in it, or a logger's clock was reset.
const max_season_days = 366

// A time as it was written, and how many seconds ahead of UTC it is, if it says.
data Stamp { clock: Int, offset: Int? }

// A rate is in thousandths of a gallon a minute.
const rate_scale = 1000
type Rate = Int where 0 <= it <= 1_000_000 * rate_scale

// A meter that counts in thousands stands still between its ticks, but not for more than this.
const max_uncounted_gallons = 5000

// A meter that rises by more than both of these together in one step was misread.
const max_jump_gallons = 100_000
const max_meter_gpm = 10_000

// One row of the log, as it was written.
data Entry {
  line: Int,
  stamp: Stamp,
  angle: Angle?,
  direction: Direction,
  dial: Gallons?,  // What the meter shows.
  is_new_meter: Bool,
  rate: Rate?,
} where dial is not none or (rate is not none and not is_new_meter)

// A field that has no readings is left out.
pub fn read(text: Str, known: Fields) -> Map<Text, Logbook> {
  var entries = Map<Text, List<Entry>>()
  sheet.each_row(text, ["field", "time", "angle", "direction"], row => {
    entries.get_or_insert(fields.name_in(row, known), []).push(read_entry(row))
  })

  var logs = Map<Text, Logbook>()
  for name, edit own in entries { logs[name] = to_log(edit own) }
  logs
}

fn read_entry(row: Row) -> Entry {
  stamp = parse_stamp(row.cell("time"))
    else fail row.expected("time", "a date and time such as 2026-06-01 14:30")
  angle: Angle? = if row.cell("angle").is_empty() {
    none
  } else {
    row.scaled("angle", 0, 360, degree) % full_turn
  }

  // Lowering a word copies it, and most need no lowering.
  word = row.cell("direction")
  direction = parse_direction(word)
    else parse_direction(word.lower_ascii())
    else fail row.expected("direction", "forward, reverse or stopped")
  rate: Rate? = if row.cell("gpm").is_empty() {
    none
  } else {
    row.scaled("gpm", 0, 1_000_000, rate_scale)
  }

  is_new_meter = is_marked(row)
  dial = read_dial(row)
  if dial is none and rate is none { fail row.problem("the row has neither a meter nor a gpm") }
  Entry { line: row.line, stamp, angle, direction, dial, is_new_meter, rate }
}

fn is_marked(row: Row) -> Bool {
  mark = row.cell("new_meter")
  if mark.is_empty() { return false }
  if not mark.equals_no_case_ascii("yes") { fail row.expected("new_meter", "yes or blank") }
  if row.cell("meter").is_empty() {
    fail row.problem("new_meter is yes, but the row has no meter")
  }

  true
}

fn read_dial(row: Row) -> Gallons? {
  if row.cell("meter").is_empty() { return none }
  row.number("meter", 0, 999_999_999_999).floor().to_int() else panic("the range fits an Int")
}

table parse_direction(word: Str) -> Direction? {
  "forward" or "cw"  => :forward
  "reverse" or "ccw" => :backward
  "stopped"          => :stopped
  else               => none
}

// Reads 2026-06-01 14:30, with optional seconds, a T for the space, and Z or an offset at the end.
fn parse_stamp(text: [u8]) -> Stamp? {
  if text.get(10) is not some(' ' | 'T') { return none }
  date = try time.Date.parse(text[..10])
  rest = text[11..]
  zone_at = rest.find_where(byte => byte is 'Z' | '+' | '-') else rest.size
  clock = date.at(try time.TimeOfDay.parse(rest[..zone_at])).seconds()
  zone = rest[zone_at..]
  if zone.is_empty() { return Stamp { clock, offset: none } }
  if zone == "Z" { return Stamp { clock, offset: 0 } }
  if zone.size != "+00:00".size or zone[0] == 'Z' { return none }
  seconds = (try time.TimeOfDay.parse(zone[1..])).ms_since_midnight() / 1000
  Stamp { clock, offset: if zone[0] == '-' { -seconds } else { seconds } }
}

fn Stamp.universal(self) -> Int { @clock - (@offset else 0) }

// Whether more rows go back in time than on. The first and last rows alone don't show it, since
// downloads may be pasted together in any order, and a row may be added by hand.
fn is_newest_first(entries: [Entry]) -> Bool {
  var onward = 0
  for index in 1..entries.size {
    onward += (entries[index].stamp.universal() - entries[index - 1].stamp.universal()).sign()
  }

  onward < 0
}

// The sum of what each meter counted among the first `count` rows, from its first reading to its
// last.
spec fn counted(entries: [Entry], count: Int) -> Int {
  decreases max(count, 0)

  if not (1 <= count <= entries.size) { return 0 }
  first = first_of_meter(entries, count - 1)
  counted(entries, first) + shown(entries[count - 1]) - shown(entries[first])
}

// The first row that was read from the same meter as this one.
spec fn first_of_meter(entries: [Entry], index: Int) -> Int {
  claim 0 <= result <= max(index, 0)

  if not (0 < index < entries.size) { return 0 }
  if entries[index].is_new_meter { index } else { first_of_meter(entries, index - 1) }
}

spec fn shown(entry: Entry) -> Int { entry.dial else 0 }

// Whether each step taken so far has what its meter counted, or nothing if it ends at a new one.
spec fn follows_meters(taken: [Reading], entries: [Entry]) -> Bool {
  taken.size <= entries.size and every index in 1..taken.size {
    (before, after) = (entries[index - 1], entries[index])
    pumped = if after.is_new_meter { 0 } else { shown(after) - shown(before) }
    taken[index].is_new_meter == after.is_new_meter
      and taken[index].total - taken[index - 1].total == pumped
  }
}

// What the rates show that a meter has missed by this row, since it last rose or was changed. It's
// in 60,000ths of a gallon.
spec fn missed_by(entries: [Entry], index: Int) -> Int {
  if not (0 < index < entries.size) { return 0 }
  (before, after) = (entries[index - 1], entries[index])
  if after.dial is none or after.is_new_meter or shown(after) > shown(before) { return 0 }
  missed_by(entries, index - 1)
    + if is_pumped(before, after) {
      min(before.rate else 0, after.rate else 0) * seconds_between(before, after)
    } else {
      0
    }
}

spec fn is_pumped(before: Entry, after: Entry) -> Bool {
  (before.rate else 0) > 0 and (after.rate else 0) > 0 and seconds_between(before, after) > 0
}

spec fn seconds_between(before: Entry, after: Entry) -> Int {
  after.stamp.universal() - before.stamp.universal()
}

// Whether the step that ends at this row was pumped, and leaves over 5,000 gallons missed.
spec fn is_stuck(entries: [Entry], index: Int) -> Bool {
  0 < index < entries.size
    and is_pumped(entries[index - 1], entries[index])
    and missed_by(entries, index) > 5000 * 60_000
}

// For each row, whether its meter was stuck in the step that ends there.
fn find_stuck(entries: [Entry]) -> List<Bool> {
  proved require every index in 1..entries.size {
    seconds_between(entries[index - 1], entries[index]) >= 0
  }

  claim result.size == entries.size
  claim every index in 1..entries.size { result[index] == is_stuck(entries, index) }

  var stuck = List.filled(entries.size, false), uncounted = i128(0)
  for index in 1..entries.size {
    invariant uncounted == missed_by(entries, index - 1)
    invariant every row in 1..entries.size {
      stuck[row] == (row < index and is_stuck(entries, row))
    }

    (previous, entry) = (entries[index - 1], entries[index])
    if entry.dial is none or entry.is_new_meter or (entry.dial else 0) > (previous.dial else 0) {
      uncounted = 0
      continue
    }

    rate = min(previous.rate else 0, entry.rate else 0)
    seconds = entry.stamp.universal() - previous.stamp.universal()
    uncounted += i128(rate) * seconds
    stuck[index] = rate > 0 and seconds > 0 and uncounted > max_uncounted_gallons * 60 * rate_scale
  }

  stuck
}

spec fn has_unmarked_copy(entries: [Entry]) -> Bool {
  any marked in entries {
    any other in entries {
      marked.is_new_meter
        and not other.is_new_meter
        and other.dial == marked.dial
        and seconds_between(marked, other) == 0
    }
  }
}

// Such a copy would sort before the marked row, and pass for a reading of the old meter.
fn refuse_unmarked_copies(entries: [Entry]) {
  claim fails == has_unmarked_copy(entries)

  var marked = Map<(Int, Gallons?), Int>()
  for index, entry in entries {
    // The map leads to the marked rows so far, and to no others.
    invariant every done in entries[..index] {
      if done.is_new_meter { marked.has(done.key()) }
    }

    invariant every key, at in marked {
      0 <= at < index and entries[at].is_new_meter and entries[at].key() == key
    }

    if entry.is_new_meter { marked[entry.key()] = index }
  }

  if marked.is_empty() { return }
  for entry in entries {
    if not entry.is_new_meter and marked.get(entry.key()) is some(at) {
      fail entry.problem(
        "this has the time and meter of line {entries[at].line}, which is marked in new_meter. "
          + "Mark it too, or remove it"
      )
    }
  }
}

// What a row has in common with a copy of it.
fn Entry.key(self) -> (Int, Gallons?) { (@stamp.universal(), @dial) }

// Whether no step has over 100,000 gallons plus 10,000 for each of its minutes.
spec fn is_believable(taken: [Reading]) -> Bool {
  every index in 1..taken.size {
    (from, to) = (taken[index - 1], taken[index])
    (to.total - from.total - 100_000) * 60 <= 10_000 * (to.at - from.at)
  }
}

fn to_log(edit entries: List<Entry>) -> Logbook {
  // No row is dropped, even one that repeats another.
  claim if succeeds { result.readings.size == old entries.size }

  // A field's total is the sum of what its meters counted.
  claim if succeeds and entries[0].dial is not none {
    result.last().total - result.first().total == counted(entries, entries.size)
  }

  // The jump from one meter to another is never water, and each other step has what its meter
  // counted.
  claim if succeeds and entries[0].dial is not none { follows_meters(result.readings, entries) }

  // No reading is taken both for a new meter's first and for the old meter's.
  claim if succeeds { not has_unmarked_copy(entries) }

  // Whatever its meters read, no step has far more water than a pivot can pump.
  claim if succeeds and entries[0].dial is not none { is_believable(result.readings) }

  // A meter that stands still isn't believed for long if the rates say that the pump ran.
  claim if succeeds {
    every index in 1..entries.size {
      result.readings[index].is_meter_stuck == is_stuck(entries, index)
    }
  }

  // The rows are taken in order of time, and at each time the marked ones come last.
  claim every index in 1..entries.size {
    (before, after) = (entries[index - 1], entries[index])
    before.stamp.universal() < after.stamp.universal()
      or (before.stamp.universal() == after.stamp.universal()
        and (after.is_new_meter or not before.is_new_meter))
  }

  // Rows with the same time and rank keep their order, so a newest-first log is turned round
  // first.
  if is_newest_first(entries) { entries.reverse() }
  entries.sort_by(entry => (entry.stamp.universal(), entry.rank()))
  refuse_unmarked_copies(entries)
  stuck = find_stuck(entries)
  first = entries[0]
  var log = Logbook.new(first.reading(first.instant(first), 0))
  var rate_seconds = 0
  for index in 1..entries.size {
    invariant log.readings.size == index and log.first().total == 0
    invariant if first.dial is not none {
      entries[index - 1].dial is not none
        and log.last().total == counted(entries, index)
        and follows_meters(log.readings, entries)
        and is_believable(log.readings)
    }

    invariant every done in 1..index { log.readings[done].is_meter_stuck == stuck[done] }

    (previous, entry) = (entries[index - 1], entries[index])
    if (entry.dial is none) != (previous.dial is none) {
      fail entry.problem("either this row or line {previous.line} lacks its meter reading")
    }

    at = entry.instant(first)
    seconds = at - log.last().at

    // A meter also counts what flowed between readings, so it's preferred if the rows have both.
    total = if previous.dial is not none {
      log.last().total + entry.counted_since(previous, seconds)
    } else {
      // A rate holds until the next reading. Only the running total is rounded, so that fractions
      // of a gallon carry forward.
      rate_seconds += (previous.rate else panic("a row with no meter has a rate")) * seconds
      rate_seconds / (60 * rate_scale)
    }

    metered = Gallons.of(total)
      else fail entry.problem("this takes the field's metered gallons past 12 digits")
    if not log.add(Reading { ..entry.reading(at, metered), is_meter_stuck: stuck[index] }) {
      panic("the rows are sorted, and no step is negative")
    }
  }

  log
}

// Orders the rows that have the same time. A new meter's reading can't be compared with any other,
// so marked rows all come last.
fn Entry.rank(self) -> Int {
  if @is_new_meter { Int.max_value() } else { @dial else 0 }
}

fn Entry.counted_since(self, previous: Entry, seconds: Int) -> Gallons {
  if @is_new_meter { return 0 }
  rise = Gallons.of((@dial else 0) - (previous.dial else 0)) else fail @problem(
    "the meter has gone down since line {previous.line}. If it's new or reset, put yes in new_meter"
  )

  if rise > max_jump_gallons + max_meter_gpm * seconds / 60 {
    fail @problem(
      "the meter has risen by {rise.with_commas()} gallons since line {previous.line}, "
        + "which is too much for that time. Check both readings, and their marks in new_meter"
    )
  }

  rise
}

// `metered` is all that the field has pumped since its first reading.
fn Entry.reading(self, at: Instant, metered: Gallons) -> Reading {
  Reading {
    at,
    angle: @angle,
    direction: @direction,
    total: metered,
    has_meter: @dial is not none,
    is_new_meter: @is_new_meter,
    is_pumping: @rate.map(it => it > 0),
  }
}

// A field keeps the clock of its first reading all season, so that summer time adds no hour.
fn Entry.instant(self, first: Entry) -> Instant {
  if (@stamp.offset is none) != (first.stamp.offset is none) {
    fail @problem("either this time or the one on line {first.line} lacks its UTC offset")
  }

  elapsed = @stamp.universal() - first.stamp.universal()
  if elapsed > max_season_days * day_seconds {
    fail @problem(
      "this is over {max_season_days} days after line {first.line}, so it isn't the same season"
    )
  }

  Instant.of(first.stamp.clock + elapsed) else fail @problem("this is after the year 9999")
}

fn Entry.problem(self, message: Str) -> Problem { Problem { line: @line, message } }
