// Checks the search's answer against the caller's own records before it's returned. The search is
// too clever to prove, but these checks are proved to let nothing through that breaks a rule.
import ./outcome { Match }

// Each position of a list is in exactly one of the two, once, and they hold nothing else.
pub spec fn is_partition(size: Int, matched: [Size], leftovers: [Size]) -> Bool {
  (every at in matched { at < size })
    and (every at in leftovers { at < size })
    and every at in 0..size {
      matched.count(each => each == at) + leftovers.count(each => each == at) == 1
    }
}

// Returns the positions that aren't matched, or none if one is matched twice or doesn't exist.
pub fn leftovers(size: Size, matched: [Size]) -> List<Size>? {
  claim if result is some(rest) { is_partition(size, matched, rest) }
  claim if result is none {
    any at in matched { at >= size or matched.count(each => each == at) > 1 }
  }

  var is_matched = List.filled(size, false)
  for done, at in matched {
    invariant is_matched.size == size and every each in matched[..done] { each < size }
    invariant every position in 0..size {
      matched[..done].count(each => each == position) == Int(is_matched[position])
    }

    if at >= size or is_matched[at] { return none }
    is_matched[at] = true
  }

  var rest = List<Size>()
  for at in 0..size {
    invariant every each in rest { each < at }

    if not is_matched[at] { rest.push(at) }
  }

  rest
}

// A match has records from both lists, and its totals are exactly as far apart as it says, which
// is within the tolerance.
pub spec fn adds_up(each: Match, left: [Int], right: [Int], tolerance: Int) -> Bool {
  each.left.size > 0
    and each.right.size > 0
    and (every l in each.left { l < left.size })
    and (every r in each.right { r < right.size })
    and each.difference == total(left, each.left) - total(right, each.right)
    and -tolerance <= each.difference <= tolerance
}

spec fn total(amounts: [Int], positions: [Size]) -> Int {
  positions.sum(at => amounts.get(at) else 0)
}

pub fn check_totals(each: Match, left: [Int], right: [Int], tolerance: Int) -> Bool {
  require tolerance >= 0
  claim result == adds_up(each, left, right, tolerance)

  left_total = checked_total(left, each.left) else return false
  right_total = checked_total(right, each.right) else return false
  left_total - right_total == each.difference and -tolerance <= each.difference <= tolerance
}

// Returns none if the group is empty, or has a position that doesn't exist.
fn checked_total(amounts: [Int], positions: [Size]) -> i128? {
  claim (result is not none) == (positions.size > 0 and every at in positions { at < amounts.size })
  claim if result is some(sum) { sum == total(amounts, positions) }

  if positions.is_empty() { return none }
  var sum = i128(0)
  for at in positions { sum += try amounts.get(at) }

  sum
}
