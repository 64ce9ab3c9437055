// Picks the worst few of anything that can be ranked.

pub trait Ranked {
  // What a ranking sorts by, lowest first.
  sort_key(self) -> (Int, Int)

  // The order in plain terms, which the claims hold that key to.
  spec is_worse(self, other: Self) -> Bool
}

// Ties keep their order.
pub fn worst<T: Ranked + Equal + Copy>(take all: List<T>, top: Int) -> List<T> {
  require top >= 0
  claim result.size == min(top, old all.size)
  claim every item in result { (old all).has(item) }

  // Nothing is listed twice in place of another.
  claim every item in result {
    result.count(it => it == item) <= (old all).count(it => it == item)
  }

  // The worst come first, and none that's left out is worse than one that's listed.
  claim every i in 1..result.size { not result[i].is_worse(result[i - 1]) }
  claim every item in old all {
    result.has(item) or every listed in result { not item.is_worse(listed) }
  }

  all.sort_by(item => item.sort_key())
  all.truncate(top)
  all
}
