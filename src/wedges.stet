// Divides a circle into equal wedges, and spreads water over those that the arm swept.
import ./readings { Angle, Gallons, degree, full_turn }
import ./route { Sweep }

pub type WedgeDegrees = Int where 1 <= it <= 360 and 360 % it == 0, "has to divide 360"

// The gallons on each wedge. Wedge 0 begins at north, and each wedge includes its first edge.
pub type Wedges { pub readonly width: Int, pub readonly gallons: List<Int> }
  claim @width > 0 and @width * @gallons.size == 36_000
  claim every amount in @gallons { amount >= 0 }

pub fn Wedges.new(degrees: WedgeDegrees) -> Wedges {
  claim result.gallons.sum() == 0
  claim result.width == degrees * 100 and every amount in result.gallons { amount == 0 }

  Wedges { width: degrees * degree, gallons: List.filled(360 / degrees, 0) }
}

// Whether a sweep with no travel is on the ground from `first` up to `last`.
pub spec fn stands_on(sweep: Sweep, first: Int, last: Int) -> Bool {
  if not sweep.leans_back { return first <= sweep.start < last }
  first < (if sweep.start == 0 { 36_000 } else { sweep.start }) <= last
}

// Whether the arm was over any part of the ground from `first` up to `last`. A sweep that crosses
// north meets that ground a lap before or after.
pub spec fn passes_over(sweep: Sweep, first: Int, last: Int) -> Bool {
  low = min(sweep.start, sweep.start + sweep.travel)
  high = max(sweep.start, sweep.start + sweep.travel)
  if low == high { return stands_on(sweep, first, last) }
  (low < last and first < high)
    or (low < last - 36_000 and first - 36_000 < high)
    or (low < last + 36_000 and first + 36_000 < high)
}

// The wedge that a sweep with no travel stands on.
fn Wedges.below(self, sweep: Sweep) -> Int {
  spot = if sweep.leans_back { (sweep.start - 1).floor_mod(full_turn) } else { sweep.start }
  spot / @width
}

// Whether the arm was over any part of a wedge.
pub fn Wedges.is_crossed(self, wedge: Int, sweep: Sweep) -> Bool {
  require 0 <= wedge < @gallons.size
  claim result == passes_over(sweep, wedge * @width, (wedge + 1) * @width)

  if sweep.travel == 0 { return wedge == @below(sweep) }

  // Either the wedge begins within the sweep, or the sweep begins within the wedge.
  ahead = (wedge * @width - min(sweep.start, sweep.start + sweep.travel)).floor_mod(full_turn)
  ahead < sweep.travel.abs() or full_turn - ahead < @width
}

// Gives each wedge a share in proportion to how much of the sweep lies in it.
pub fn Wedges.spread(edit self, sweep: Sweep, pumped: Gallons) {
  claim @gallons.sum() == (old @gallons).sum() + pumped
  claim @width == old @width and @gallons.size == old @gallons.size

  // Ground that the arm didn't pass over gets nothing, and nor does any in a dry move.
  claim every wedge in 0..@gallons.size {
    if pumped == 0 or not passes_over(sweep, wedge * @width, (wedge + 1) * @width) {
      @gallons[wedge] == (old @gallons)[wedge]
    }
  }

  // No wedge loses water or gains more than was pumped, and a stall's all goes on one wedge.
  claim every wedge in 0..@gallons.size {
    (old @gallons)[wedge] <= @gallons[wedge] <= (old @gallons)[wedge] + pumped
  }

  claim every wedge in 0..@gallons.size {
    if sweep.travel == 0 and stands_on(sweep, wedge * @width, (wedge + 1) * @width) {
      @gallons[wedge] == (old @gallons)[wedge] + pumped
    }
  }

  if sweep.travel == 0 {
    @gallons[@below(sweep)] += pumped
    return
  }

  // The same ground is covered in either direction, so this always walks it clockwise. It rounds
  // the running total and not each share, so that the shares add up.
  length = sweep.travel.abs()
  low = min(sweep.start, sweep.start + sweep.travel).floor_mod(full_turn)
  var covered = 0, given = 0
  while covered < length {
    invariant 0 <= covered <= length and given == pumped * covered / length
    invariant @gallons.sum() == (old @gallons).sum() + given

    here = (low + covered) % full_turn
    wedge = here / @width
    reached = min(covered + (wedge + 1) * @width - here, length)
    due = pumped * reached / length
    proof share_grows(pumped, covered, reached, length)
    @gallons[wedge] += due - given
    (covered, given) = (reached, due)
  }
}

// A running total never falls, so no wedge's share is negative.
proof fn share_grows(amount: Int, less: Int, more: Int, whole: Int) {
  require amount >= 0 and 0 <= less <= more and whole > 0
  claim amount * less / whole <= amount * more / whole
}
