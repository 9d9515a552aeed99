// Checks the search's answer against the caller's own records before it's returned. The search is
// too clever to prove, but these checks are proved to let nothing through that breaks a rule.
import ./outcome { Match }
import ./rules
import ./search/options { Options }

// Returns the positions that aren't matched, or none if one is matched twice or doesn't exist.
pub fn leftovers(size: Size, matched: [Size]) -> List<Size>? {
  claim if result is some(rest) { rules.is_partition(size, matched, rest) }
  claim if result is none {
    any at in matched { at >= size or matched.count(each => each == at) > 1 }
  }

  var is_matched = List.filled(size, false)
  for done, at in matched {
    invariant is_matched.size == size and every each in matched[..done] { each < size }
    invariant every position in 0..size {
      matched[..done].count(each => each == position) == Int(is_matched[position])
    }

    if at >= size or is_matched[at] { return none }
    is_matched[at] = true
  }

  var rest = List<Size>()
  for at in 0..size {
    invariant every each in rest { each < at }

    if not is_matched[at] { rest.push(at) }
  }

  rest
}

// `may_match` is given positions.
pub fn check_matches(
  matches: [Match],
  left: [Int],
  right: [Int],
  limits: Options,
  may_match: pure fn(Size, Size) -> Bool,
) -> Bool {
  claim result == every each in matches {
    rules.fits(each, left, right, limits)
      and each.left.all(l => each.right.all(r => may_match(l, r)))
  }

  matches.all(each => {
    check_totals(each, left, right, limits.tolerance)
      and check_sizes(each, limits)
      and each.left.all(l => each.right.all(r => may_match(l, r)))
  })
}

fn check_totals(each: Match, left: [Int], right: [Int], tolerance: Int) -> Bool {
  require tolerance >= 0
  claim result == rules.adds_up(each, left, right, tolerance)

  left_total = checked_total(left, each.left) else return false
  right_total = checked_total(right, each.right) else return false
  left_total - right_total == each.difference and -tolerance <= each.difference <= tolerance
}

// Returns none if the group is empty, or has a position that doesn't exist.
fn checked_total(amounts: [Int], positions: [Size]) -> i128? {
  claim (result is not none) == (positions.size > 0 and every at in positions { at < amounts.size })
  claim if result is some(sum) { sum == rules.total(amounts, positions) }

  if positions.is_empty() { return none }
  var sum = i128(0)
  for at in positions { sum += try amounts.get(at) }

  sum
}

fn check_sizes(each: Match, limits: Options) -> Bool {
  claim result == rules.is_small(each, limits)

  (left, right) = (each.left.size, each.right.size)
  left <= limits.max_left and right <= limits.max_right and left + right <= limits.max_records
}
