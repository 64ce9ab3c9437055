// Works out what each patch of one field got and needed on each date of its season.
import time
import ./arm { Arm, Inches }
import ./calendar
import ./checkbook { Checkbook, Day }
import ./farm { Pivot }
import ./fields { Field, Soil }
import ./ledger { Ledger }
import ./need
import ./patches { Patch }

// The ledger's pages, `dates`, `rain` and `need` each have an entry for every day.
pub data Diary {
  field: Field,
  arm: Arm,
  soil: Soil,
  ledger: Ledger,
  dates: List<time.Date>,
  rain: List<Inches>,
  need: List<Inches>,
}

pub fn Diary.new(pivot: Pivot, soil: Soil, gap: Duration) -> Diary {
  spec readings = pivot.log.readings
  spec limits = fields.own_limits(pivot.field, gap)
  claim result.field == pivot.field and result.soil == soil and identical(result.arm, pivot.arm)

  // There's a page for each day of the log, with all of its water and all of its doubts.
  claim result.ledger.season.start == pivot.log.first().at
    and result.ledger.season.end == pivot.log.last().at
    and result.ledger.season.unit == :day
  claim result.ledger.pages.size == result.ledger.season.period_count()
  claim every page in result.ledger.pages { page.placed.width == pivot.field.wedge_degrees * 100 }
  claim ledger.on_wedges(result.ledger.pages) + ledger.unplaced(result.ledger.pages)
    == pivot.log.last().total - pivot.log.first().total
  claim ledger.is_where_it_fell(
    result.ledger.pages, result.ledger.season, readings, readings.size, limits,
  )
  claim ledger.has_all_doubts(
    result.ledger.pages, result.ledger.season, readings, readings.size, limits,
  )

  tallied = ledger.tally(pivot.log, pivot.field.limits(gap), pivot.field.wedge_degrees, :day)
  season = tallied.season
  dates = List.filled_by(tallied.pages.size, day => calendar.date_of(season.period_start(day)))

  // Only the first and last dates can be partly covered, and those have no need.
  weekly = List.filled_by(dates.size, day => {
    if season.covers(day) { pivot.need.weekly_on(dates[day]) } else { Inches.units(0) }
  })

  Diary {
    field: pivot.field,
    arm: pivot.arm,
    soil,
    ledger: tallied,
    dates,
    rain: daily(List.filled_by(dates.size, day => pivot.rain.over(dates[..=day]))),
    need: daily(List.filled_by(dates.size, day => need.of_days(weekly[..=day]))),
  }
}

// Each day's part of some running totals. Only the totals are rounded, so rounding never builds up.
fn daily(totals: [Inches]) -> List<Inches> {
  claim result.size == totals.size
  claim every day, total in totals { result[..=day].sum() == total }

  List.filled_by(totals.size, day => if day == 0 {
    totals[0]
  } else {
    totals[day] - totals[day - 1]
  })
}

pub fn Diary.days(self, patch: Patch) -> List<Day> {
  // Each day has its wedge's missed flow, and all of its page's doubtful water as if it fell there.
  claim result.size == @ledger.pages.size
  claim every day, page in @ledger.pages {
    result[day].has_missed_flow == page.has_missed_flow[patch.wedge]
      and result[day].doubtful
        == @arm.span_depth(patch.span, page.doubtful, @field.wedge_degrees, :ceiling)
  }

  degrees = @field.wedge_degrees
  var gallons = 0, depth_so_far = List<Inches>()
  for page in @ledger.pages {
    gallons += page.placed.gallons[patch.wedge]
    depth_so_far.push(@arm.span_depth(patch.span, gallons, degrees))
  }

  irrigation = daily(depth_so_far)
  List.filled_by(@ledger.pages.size, day => Day {
    irrigation: irrigation[day],
    rain: @rain[day],
    need: @need[day],
    doubtful: @arm.span_depth(patch.span, @ledger.pages[day].doubtful, degrees, :ceiling),
    has_missed_flow: @ledger.pages[day].has_missed_flow[patch.wedge],
  })
}

pub fn Diary.checkbook(self, patch: Patch) -> Checkbook { checkbook.keep(@soil, @days(patch)) }
