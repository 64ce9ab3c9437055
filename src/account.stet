// Works out where one field's water went, and sets each week of it against the crop's need.
import time
import ./arm { Arm, Inches }
import ./farm { Pivot }
import ./fields { Field, own_limits }
import ./ledger { Ledger, Page }
import ./patches { Patch, patches_of }
import ./verdict { Tolerance, Verdict }

pub data Account {
  field: Field,
  arm: Arm,
  metered: Int,
  ledger: Ledger,
  weeks: List<Week>,
  tolerance: Tolerance,
}

// What the calendar, the gauge and the crop say of a week. Its water is on the ledger's page at
// `index`.
pub data Week { index: Int, dates: List<time.Date>, is_whole: Bool, rain: Inches, need: Inches }

// How a wedge or a patch fared in a week. `water` is irrigation and rain together, and `surplus` is
// negative if that's less than the need.
pub data Standing { irrigation: Inches, water: Inches, surplus: Inches, verdict: Verdict }

pub fn Account.new(pivot: Pivot, gap: Duration, tolerance: Tolerance) -> Account {
  claim result.field == pivot.field and result.tolerance == tolerance
  claim identical(result.arm, pivot.arm)

  // Each step is judged by the field's own speed and stops.
  claim ledger.unplaced(result.ledger.pages)
    == ledger.in_doubt(pivot.log.readings, pivot.log.readings.size, own_limits(pivot.field, gap))

  claim ledger.is_where_it_fell(
    result.ledger.pages,
    result.ledger.season,
    pivot.log.readings,
    pivot.log.readings.size,
    own_limits(pivot.field, gap),
  )

  claim ledger.has_all_doubts(
    result.ledger.pages,
    result.ledger.season,
    pivot.log.readings,
    pivot.log.readings.size,
    own_limits(pivot.field, gap),
  )

  // The reports get the ledger's own weeks, in wedges of the field's width.
  claim result.ledger.season.start == pivot.log.first().at
    and result.ledger.season.end == pivot.log.last().at
  claim result.ledger.season.unit == :week
  claim result.weeks.size == result.ledger.pages.size
  claim every index, week in result.weeks { week.index == index }
  claim every page in result.ledger.pages { page.placed.width == pivot.field.wedge_degrees * 100 }

  // Each week has the rain and the need of its own dates.
  claim every index, week in result.weeks {
    week.dates == result.ledger.season.dates(index)
      and week.rain == pivot.rain.over(week.dates)
      and week.need == pivot.need.over(week.dates)
  }

  // A week is whole just if the log covers every second of it.
  claim every index, week in result.weeks {
    monday = result.ledger.season.opening() + index * 604_800
    week.is_whole == (pivot.log.first().at <= monday and monday + 604_800 <= pivot.log.last().at)
  }

  // The pages that the reports print add up to the meter.
  claim result.metered == pivot.log.last().total - pivot.log.first().total
  claim ledger.on_wedges(result.ledger.pages) + ledger.unplaced(result.ledger.pages)
    == result.metered

  tallied = ledger.tally(pivot.log, pivot.field.limits(gap), pivot.field.wedge_degrees, :week)
  weeks = List.filled_by(tallied.pages.size, index => {
    dates = tallied.season.dates(index)
    Week {
      index,
      dates,
      is_whole: tallied.season.covers(index),
      rain: pivot.rain.over(dates),
      need: pivot.need.over(dates),
    }
  })

  Account {
    field: pivot.field,
    arm: pivot.arm,
    metered: pivot.log.metered(),
    ledger: tallied,
    weeks,
    tolerance,
  }
}

pub fn Account.patches(self) -> List<Patch> { patches_of(@field, @arm) }

pub fn Account.page(self, week: Week) -> read Page { @ledger.pages[week.index] }

pub fn Account.season_gallons(self, wedge: Int) -> Int {
  @ledger.pages.sum(page => page.placed.gallons[wedge])
}

// The water that an arm put down after it overran a stop.
pub fn Account.outside_arc(self, week: Week) -> Int {
  gallons = @page(week).placed.gallons
  gallons.sum() - @field.wedges().sum(wedge => gallons[wedge])
}

// Whether a standing is right for a place that has the depth `placed`, and that would have `most`
// if all of the doubtful water had landed on its wedge too. The week's rain counts with both.
spec fn is_fair(
  standing: Standing,
  placed: Inches,
  most: Inches,
  week: Week,
  has_missed_flow: Bool,
  tolerance: Int,
) -> Bool {
  (water, at_most) = (placed.units + week.rain.units, most.units + week.rain.units)
  (low, high) = (week.need.units * (100 - tolerance), week.need.units * (100 + tolerance))
  is_sure = at_most * 100 < low and not has_missed_flow
  standing.irrigation == placed
    and standing.water.units == water
    and standing.surplus.units == water - week.need.units
    and (standing.verdict == :short) == is_sure
    and (standing.verdict == :maybe_short) == (water * 100 < low and not is_sure)
    and (standing.verdict == :soaked) == (water * 100 > high)
}

pub fn Account.wedge_standing(self, week: Week, wedge: Int) -> Standing {
  spec page = @ledger.pages[week.index]
  spec placed = @arm.depth(page.placed.gallons[wedge], @field.wedge_degrees)
  spec most = @arm.depth(page.placed.gallons[wedge] + page.doubtful, @field.wedge_degrees)
  claim is_fair(result, placed, most, week, page.has_missed_flow[wedge], @tolerance)

  // A wedge that may have had its need isn't called short.
  claim if most + week.rain >= week.need or page.has_missed_flow[wedge] { result.verdict != :short }

  @standing(week, wedge, gallons => @arm.depth(gallons, @field.wedge_degrees))
}

pub fn Account.patch_standing(self, week: Week, patch: Patch) -> Standing {
  spec page = @ledger.pages[week.index]
  spec on_wedge = page.placed.gallons[patch.wedge]
  spec placed = @arm.span_depth(patch.span, on_wedge, @field.wedge_degrees)
  spec most = @arm.span_depth(patch.span, on_wedge + page.doubtful, @field.wedge_degrees)
  claim is_fair(result, placed, most, week, page.has_missed_flow[patch.wedge], @tolerance)

  // A patch that may have had its need isn't called short.
  claim if most + week.rain >= week.need or page.has_missed_flow[patch.wedge] {
    result.verdict != :short
  }

  @standing(
    week,
    patch.wedge,
    gallons => @arm.span_depth(patch.span, gallons, @field.wedge_degrees),
  )
}

fn Account.standing(self, week: Week, wedge: Int, depth_of: fn(Int) -> Inches) -> Standing {
  page = @page(week)
  irrigation = depth_of(page.placed.gallons[wedge])
  water = irrigation + week.rain
  with_unplaced = depth_of(page.placed.gallons[wedge] + page.doubtful) + week.rain
  at_most: Inches? = if page.has_missed_flow[wedge] { none } else { with_unplaced }
  Standing {
    irrigation,
    water,
    surplus: water - week.need,
    verdict: verdict.judge(water, at_most, week.need, @tolerance),
  }
}
