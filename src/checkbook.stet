// Follows the water in one patch's soil from day to day.
import ./arm { Inches }
import ./fields { Soil }

type Depth = Inches where it >= 0

// What a patch got and needed on one date. `doubtful` is the most unplaced water that could have
// fallen on it too, unless the day `has_missed_flow`.
pub data Day {
  irrigation: Depth,
  rain: Depth,
  need: Depth,
  doubtful: Depth = 0,
  has_missed_flow: Bool = false,
}

// A day's figures, or the total of several days'. `left` is what the soil held at the end.
pub data Line {
  irrigation: Inches = 0,
  rain: Inches = 0,
  need: Inches = 0,
  drained: Inches = 0,
  unmet: Inches = 0,
  dry_days: Int = 0,
  left: Inches,
}

spec fn is_balanced(line: Line, start: Inches, soil: Soil) -> Bool {
  start + line.irrigation + line.rain + line.unmet == line.need + line.drained + line.left
    and 0 <= line.left <= soil.holds
}

pub type Book { pub readonly soil: Soil, pub readonly lines: List<Line>, pub readonly total: Line }
  // The book balances over the season, and on each day from what the day before left.
  claim is_balanced(@total, @soil.start, @soil)
  claim every day, line in @lines {
    is_balanced(line, if day == 0 { @soil.start } else { @lines[day - 1].left }, @soil)
  }

  // Only full soil drains, only empty soil leaves need unmet, and just those days are dry.
  claim every line in @lines {
    (line.drained == 0 or (line.drained > 0 and line.left == @soil.holds))
      and (line.unmet == 0 or (line.unmet > 0 and line.left == 0))
      and (line.drained == 0 or line.unmet == 0)
      and line.dry_days == if line.unmet > 0 { 1 } else { 0 }
  }

  // The total is that of the days.
  claim @total.irrigation == @lines.sum(line => line.irrigation)
    and @total.rain == @lines.sum(line => line.rain)
    and @total.need == @lines.sum(line => line.need)
    and @total.drained == @lines.sum(line => line.drained)
    and @total.unmet == @lines.sum(line => line.unmet)
    and @total.dry_days == @lines.sum(line => line.dry_days)
    and @total.left == (@lines.last()?.left else @soil.start)

fn Book.new(soil: Soil) -> Book { Book { soil, lines: [], total: Line { left: soil.start } } }

fn Book.add(edit self, irrigation: Inches, rain: Inches, need: Inches) {
  level = @total.left + irrigation + rain - need
  drained = max(level - @soil.holds, 0)
  unmet = max(-level, 0)
  dry_days = if unmet > 0 { 1 } else { 0 }
  left = level - drained + unmet
  @lines.push(Line { irrigation, rain, need, drained, unmet, dry_days, left })
  @total = Line {
    irrigation: @total.irrigation + irrigation,
    rain: @total.rain + rain,
    need: @total.need + need,
    drained: @total.drained + drained,
    unmet: @total.unmet + unmet,
    dry_days: @total.dry_days + dry_days,
    left,
  }
}

// The `placed` book has only the water that's known to have landed. The `hopeful` one also has all
// that may have, which it counts as irrigation.
pub data Checkbook { placed: Book, hopeful: Book }

pub fn keep(soil: Soil, days: [Day]) -> Checkbook {
  claim result.placed.soil == soil and result.hopeful.soil == soil
  claim result.placed.lines.size == days.size and result.hopeful.lines.size == days.size
  claim every at, day in days {
    is_entered(day, result.placed.lines[at], result.hopeful.lines[at], soil)
  }

  claim every at in 0..days.size {
    is_no_drier(result.hopeful.lines[at], result.placed.lines[at])
  }

  claim is_no_drier(result.hopeful.total, result.placed.total)

  // Wherever the water in doubt really fell, the patch fared between the two books.
  claim every extra: [Int] {
    if could_have_fallen(extra, days) {
      is_between(fate(soil, days, extra, days.size), result.placed.total, result.hopeful.total)
    }
  }

  var placed = Book(soil), hopeful = Book(soil)
  for count, day in days {
    invariant placed.lines.size == count and hopeful.lines.size == count

    // Each day so far is in both books.
    invariant every at in 0..count {
      is_entered(days[at], placed.lines[at], hopeful.lines[at], soil)
    }

    invariant every at in 0..count { is_no_drier(hopeful.lines[at], placed.lines[at]) }

    // Soil that begins a day with more water ends it with no less, so the bounds carry forward.
    invariant every extra: [Int] {
      if could_have_fallen(extra, days) {
        is_between(fate(soil, days, extra, count), placed.total, hopeful.total)
      }
    }

    placed.add(day.irrigation, day.rain, day.need)

    counted = day.irrigation + day.doubtful
    to_fill = soil.holds - hopeful.total.left + day.need - day.rain
    hopeful.add(
      if day.has_missed_flow { max(counted, to_fill) } else { counted },
      day.rain,
      day.need,
    )
  }

  Checkbook { placed, hopeful }
}

// Whether two lines have a day's water and need. This and what follows never run.
spec fn is_entered(day: Day, placed: Line, hopeful: Line, soil: Soil) -> Bool {
  (placed.irrigation == day.irrigation and placed.rain == day.rain and placed.need == day.need)
    and (hopeful.rain == day.rain and hopeful.need == day.need)
    and if day.has_missed_flow {
      hopeful.left == soil.holds and hopeful.unmet == 0
    } else {
      hopeful.irrigation == day.irrigation + day.doubtful
    }
}

// So a report knows which book has the lower figure.
spec fn is_no_drier(hopeful: Line, placed: Line) -> Bool {
  hopeful.unmet <= placed.unmet
    and hopeful.dry_days <= placed.dry_days
    and hopeful.left >= placed.left
}

// `extra` has the hundredths of an inch that fell each day, on top of what was placed.
pub spec fn could_have_fallen(extra: [Int], days: [Day]) -> Bool {
  extra.size == days.size and every at, day in days {
    0 <= extra[at] and (day.has_missed_flow or extra[at] <= day.doubtful.units)
  }
}

pub spec data Fate { left: Int, unmet: Int, dry_days: Int }

// What became of the soil in the first `count` days, with that extra water.
pub spec fn fate(soil: Soil, days: [Day], extra: [Int], count: Int) -> Fate {
  if not (1 <= count <= min(days.size, extra.size)) {
    return Fate { left: soil.start.units, unmet: 0, dry_days: 0 }
  }

  (before, day) = (fate(soil, days, extra, count - 1), days[count - 1])
  water = before.left + day.irrigation.units + extra[count - 1] + day.rain.units
  if water >= day.need.units {
    Fate { ..before, left: min(water - day.need.units, soil.holds.units) }
  } else {
    Fate { left: 0, unmet: before.unmet + day.need.units - water, dry_days: before.dry_days + 1 }
  }
}

pub spec fn is_between(real: Fate, placed: Line, hopeful: Line) -> Bool {
  hopeful.unmet.units <= real.unmet <= placed.unmet.units
    and hopeful.dry_days <= real.dry_days <= placed.dry_days
    and placed.left.units <= real.left <= hopeful.left.units
}
