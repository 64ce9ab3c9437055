// Follows the water in one patch's soil from day to day.
import ./arm { Inches }
import ./fields { Soil }

type Depth = Inches where it >= 0

// What a patch got and needed on one date. `doubtful` is the most unplaced water that could have
// fallen on it too, unless the day `has_missed_flow`.
pub data Day {
  irrigation: Depth,
  rain: Depth,
  need: Depth,
  doubtful: Depth = 0,
  has_missed_flow: Bool = false,
}

// A day's figures, or the total of several days'. `left` is what the soil held at the end.
pub data Line {
  irrigation: Inches = 0,
  rain: Inches = 0,
  need: Inches = 0,
  drained: Inches = 0,
  unmet: Inches = 0,
  dry_days: Int = 0,
  left: Inches,
}

spec fn is_balanced(line: Line, start: Inches, soil: Soil) -> Bool {
  start + line.irrigation + line.rain + line.unmet == line.need + line.drained + line.left
    and 0 <= line.left <= soil.holds
}

pub type Book { pub readonly soil: Soil, pub readonly lines: List<Line>, pub readonly total: Line }
  // The book balances over the season, and on each day from what the day before left.
  claim is_balanced(@total, @soil.start, @soil)
  claim every day, line in @lines {
    is_balanced(line, if day == 0 { @soil.start } else { @lines[day - 1].left }, @soil)
  }

  // Only full soil drains, only empty soil leaves need unmet, and just those days are dry.
  claim every line in @lines {
    (line.drained == 0 or (line.drained > 0 and line.left == @soil.holds))
      and (line.unmet == 0 or (line.unmet > 0 and line.left == 0))
      and (line.drained == 0 or line.unmet == 0)
      and line.dry_days == if line.unmet > 0 { 1 } else { 0 }
  }

  // The total is that of the days.
  claim @total.irrigation == @lines.sum(line => line.irrigation)
    and @total.rain == @lines.sum(line => line.rain)
    and @total.need == @lines.sum(line => line.need)
    and @total.drained == @lines.sum(line => line.drained)
    and @total.unmet == @lines.sum(line => line.unmet)
    and @total.dry_days == @lines.sum(line => line.dry_days)
    and @total.left == (@lines.last()?.left else @soil.start)

fn Book.new(soil: Soil) -> Book { Book { soil, lines: [], total: Line { left: soil.start } } }

fn Book.add(edit self, irrigation: Inches, rain: Inches, need: Inches) {
  level = @total.left + irrigation + rain - need
  drained = max(level - @soil.holds, 0)
  unmet = max(-level, 0)
  dry_days = if unmet > 0 { 1 } else { 0 }
  left = level - drained + unmet
  @lines.push(Line { irrigation, rain, need, drained, unmet, dry_days, left })
  @total = Line {
    irrigation: @total.irrigation + irrigation,
    rain: @total.rain + rain,
    need: @total.need + need,
    drained: @total.drained + drained,
    unmet: @total.unmet + unmet,
    dry_days: @total.dry_days + dry_days,
    left,
  }
}

// The `placed` book has only the water that's known to have landed. The `hopeful` one also has all
// that may have, which it counts as irrigation.
pub data Checkbook { placed: Book, hopeful: Book }

pub fn keep(soil: Soil, days: [Day]) -> Checkbook {
  var placed = Book(soil), hopeful = Book(soil)
  for day in days {
    placed.add(day.irrigation, day.rain, day.need)

    counted = day.irrigation + day.doubtful
    to_fill = soil.holds - hopeful.total.left + day.need - day.rain
    hopeful.add(
      if day.has_missed_flow { max(counted, to_fill) } else { counted },
      day.rain,
      day.need,
    )
  }

  Checkbook { placed, hopeful }
}
