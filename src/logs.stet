// Reads log.csv, which has every arm's readings, in any order, into a Logbook for each field.
import ./calendar { day_seconds }
import ./fields { Fields }
import ./log_order
import ./log_row { Entry }
import ./meter_rules
import ./meters
import ./rates
import ./readings { Gallons, Instant, Logbook, Reading }
import ./sheet

// A longer log has more than one season in it, or a logger's clock was reset.
const max_season_days = 366

// A field that has no readings is left out.
pub fn read(text: Str, known: Fields) -> Map<Text, Logbook> {
  var entries = Map<Text, List<Entry>>()
  sheet.each_row(text, ["field", "time", "angle", "direction"], row => {
    entries.get_or_insert(fields.name_in(row, known), []).push(log_row.read(row))
  })

  var logs = Map<Text, Logbook>()
  for name, edit own in entries { logs[name] = to_log(edit own) }
  logs
}

fn to_log(edit entries: List<Entry>) -> Logbook {
  // No row is dropped, even one that repeats another.
  claim if succeeds { result.readings.size == old entries.size }

  // A field's total is the sum of what its meters counted.
  claim if succeeds and entries[0].dial is not none {
    result.last().total - result.first().total == meter_rules.counted(entries, entries.size)
  }

  // The jump from one meter to another is never water, and each other step has what its meter
  // counted.
  claim if succeeds and entries[0].dial is not none {
    meter_rules.follows_meters(result.readings, entries)
  }

  // No reading is taken both for a new meter's first and for the old meter's.
  claim if succeeds { not meter_rules.has_unmarked_copy(entries) }

  // Whatever its meters read, no step has far more water than a pivot can pump.
  claim if succeeds and entries[0].dial is not none { meter_rules.is_believable(result.readings) }

  // A meter that stands still isn't believed for long if the rates say that the pump ran.
  claim if succeeds {
    every index in 1..entries.size {
      result.readings[index].is_meter_stuck == meter_rules.is_stuck(entries, index)
    }
  }

  // The rows are taken in order of time, and at each time the marked ones come last.
  claim log_order.is_sorted(entries)

  log_order.sort(edit entries)
  meters.refuse_unmarked_copies(entries)
  stuck = meters.find_stuck(entries)
  first = entries[0]
  var log = Logbook.new(to_reading(first, instant(first, first), 0))
  var by_rates = rates.Pumped()
  for index in 1..entries.size {
    invariant log.readings.size == index and log.first().total == 0
    invariant if first.dial is not none {
      entries[index - 1].dial is not none
        and log.last().total == meter_rules.counted(entries, index)
        and meter_rules.follows_meters(log.readings, entries)
        and meter_rules.is_believable(log.readings)
    }

    invariant every done in 1..index { log.readings[done].is_meter_stuck == stuck[done] }

    (previous, entry) = (entries[index - 1], entries[index])
    if (entry.dial is none) != (previous.dial is none) {
      fail entry.problem("either this row or line {previous.line} lacks its meter reading")
    }

    at = instant(entry, first)
    seconds = at - log.last().at

    // A meter also counts what flowed between readings, so it's preferred if the rows have both.
    total = if previous.dial is not none {
      log.last().total + meters.counted_between(previous, entry, seconds)
    } else {
      // A rate holds until the next reading.
      by_rates.add(previous.rate else panic("a row with no meter has a rate"), seconds)
      by_rates.gallons()
    }

    metered = Gallons.of(total)
      else fail entry.problem("this takes the field's metered gallons past 12 digits")
    if not log.add(Reading { ..to_reading(entry, at, metered), is_meter_stuck: stuck[index] }) {
      panic("the rows are sorted, and no step is negative")
    }
  }

  log
}

fn to_reading(entry: Entry, at: Instant, total: Gallons) -> Reading {
  Reading {
    at,
    angle: entry.angle,
    direction: entry.direction,
    total,
    has_meter: entry.dial is not none,
    is_new_meter: entry.is_new_meter,
    is_pumping: entry.rate.map(it => it > 0),
  }
}

// A field keeps the clock of its first reading all season, so that summer time adds no hour.
fn instant(entry: Entry, first: Entry) -> Instant {
  if (entry.stamp.offset is none) != (first.stamp.offset is none) {
    fail entry.problem("either this time or the one on line {first.line} lacks its UTC offset")
  }

  elapsed = entry.stamp.universal() - first.stamp.universal()
  if elapsed > max_season_days * day_seconds {
    fail entry.problem(
      "this is over {max_season_days} days after line {first.line}, so it isn't the same season"
    )
  }

  Instant.of(first.stamp.clock + elapsed) else fail entry.problem("this is after the year 9999")
}
