// The terms that reconcile's claims are written in. None of this runs, and it shares no code with
// the search or with the checks in audit.stet.
import ./outcome { Match }
import ./search/options { Options }

// Each position of a list is in exactly one of the two, once, and they hold nothing else.
pub spec fn is_partition(size: Int, matched: [Size], leftovers: [Size]) -> Bool {
  (every at in matched { at < size })
    and (every at in leftovers { at < size })
    and every at in 0..size {
      matched.count(each => each == at) + leftovers.count(each => each == at) == 1
    }
}

// A match is within all of the caller's options.
pub spec fn fits(each: Match, left: [Int], right: [Int], limits: Options) -> Bool {
  adds_up(each, left, right, limits.tolerance) and is_small(each, limits)
}

// A match has records from both lists, and its totals are exactly as far apart as it says, which
// is within the tolerance.
pub spec fn adds_up(each: Match, left: [Int], right: [Int], tolerance: Int) -> Bool {
  each.left.size > 0
    and each.right.size > 0
    and (every l in each.left { l < left.size })
    and (every r in each.right { r < right.size })
    and each.difference == total(left, each.left) - total(right, each.right)
    and -tolerance <= each.difference <= tolerance
}

pub spec fn total(amounts: [Int], positions: [Size]) -> Int {
  positions.sum(at => amounts.get(at) else 0)
}

pub spec fn is_small(each: Match, limits: Options) -> Bool {
  each.left.size <= limits.max_left
    and each.right.size <= limits.max_right
    and each.left.size + each.right.size <= limits.max_records
}
