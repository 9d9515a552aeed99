// Checks the search's answer against the caller's own records before it's returned. The search is
// too clever to prove, but these checks are proved to let nothing through that breaks a rule.
import ./lemmas
import ./outcome { Match, Outcome, Positions, Rival }
import ./rules
import ./search/options { Options }

// What's wrong with an answer, for each thing that's checked. Only a bug in the search can cause
// one.
table Flaw          | message: Str {
  record_used_twice | "a record is used twice"
  bad_match         | "a match is outside the tolerance or the limits on size"
  unusable_rival    | "a rival can't be booked"
  unequal_rival     | "a rival isn't equally good"
  missing_rival     | "a contested match has no rival"
  too_many_rivals   | "there are too many rivals"
  wrong_finish      | "a match is at odds with the unfinished records"
  accepted_in_doubt | "an accepted match has a rival, or a record that ran out of steps"
  kept_apart        | "a match has records that the test keeps apart"
  wrong_extra_cost  | "a rival has the wrong cost"
  wrongly_preferred | "a preferred match isn't contested, or doesn't beat its rivals"
  unsettled_cost    | "a rival is cheaper, or an undecided match has none that's as cheap"
  wrongly_certain   | "a leftover fits a certain match as well"
  missed_pair       | "two records that match are left over"
}

// Returns the answer with its leftovers filled in, and panics if it breaks a rule.
pub fn checked<L: Any, R: Any>(
  take answer: Outcome,
  left: [L],
  right: [R],
  left_amount: pure fn(L) -> Int,
  right_amount: pure fn(R) -> Int,
  may_match: pure fn(L, R) -> Bool,
  limits: Options,
  cost: pure fn(L, R) -> Int,
) -> Outcome {
  claim rules.all_hold(result, left, right, left_amount, right_amount, may_match, limits, cost)
  claim result.accepted == old answer.accepted

  check_all(answer, left, right, left_amount, right_amount, may_match, limits, cost) catch flaw {
    panic("the search went wrong: {flaw.message}")
  }
}

// Makes every check, and fails with the first flaw. The first check also finds the leftovers.
fn check_all<L: Any, R: Any>(
  take found: Outcome,
  left: [L],
  right: [R],
  left_amount: pure fn(L) -> Int,
  right_amount: pure fn(R) -> Int,
  may_match: pure fn(L, R) -> Bool,
  limits: Options,
  cost: pure fn(L, R) -> Int,
) -> Outcome {
  claim if succeeds {
    rules.all_hold(result, left, right, left_amount, right_amount, may_match, limits, cost)
  }

  claim if succeeds { result.accepted == old found.accepted }

  (left_amounts, right_amounts) = (left.map(left_amount), right.map(right_amount))
  matches = found.matches()
  found.leftovers.left =
    leftovers(left.size, matches.flat_map(m => m.left)) else fail Flaw.record_used_twice
  found.leftovers.right =
    leftovers(right.size, matches.flat_map(m => m.right)) else fail Flaw.record_used_twice

  if not check_fits(found, matches, left_amounts, right_amounts, limits) { fail Flaw.bad_match }
  if not check_rivals(found) { fail Flaw.unusable_rival }
  if not check_rivals_are_as_good(found, left_amounts, right_amounts) { fail Flaw.unequal_rival }
  if not check_contested(found.contested, found.rivals) { fail Flaw.missing_rival }
  if found.rivals.size > 20 * found.contested.size { fail Flaw.too_many_rivals }
  if not check_unfinished(found) { fail Flaw.wrong_finish }
  if not check_accepted(found) { fail Flaw.accepted_in_doubt }
  if not check_links(found, (l, r) => may_match(left[l], right[r])) { fail Flaw.kept_apart }
  if not check_extra_costs(found.rivals, left, right, cost) { fail Flaw.wrong_extra_cost }
  if not check_preferred(found) { fail Flaw.wrongly_preferred }
  if not check_settled(found) { fail Flaw.unsettled_cost }
  if not check_certain(found, left_amounts, right_amounts, (l, r) => may_match(left[l], right[r])) {
    fail Flaw.wrongly_certain
  }

  if not check_leftovers(
    found.leftovers,
    left_amounts,
    right_amounts,
    limits.tolerance,
    (l, r) => may_match(left[l], right[r]),
  ) {
    fail Flaw.missed_pair
  }

  proof lemmas.rivals_are_sound(found, left_amounts, right_amounts, limits)
  prove rules.all_pass(found, (l, r) => rules.pair_passes(l, r, left, right, may_match)) by {
    unfold rules.all_fit(found, left_amounts, right_amounts, limits)
  }

  prove rules.no_certain_has_a_stand_in(
    found,
    left_amounts,
    right_amounts,
    (l, r) => rules.pair_passes(l, r, left, right, may_match),
  )
  found
}

// Returns the positions that aren't matched, or none if one is matched twice or doesn't exist.
fn leftovers(size: Size, matched: [Size]) -> List<Size>? {
  claim if result is some(rest) { rules.is_partition(size, matched, rest) }
  claim if result is none {
    any at in matched { at >= size or matched.count(each => each == at) > 1 }
  }

  var is_matched = List.filled(size, false)
  for done, at in matched {
    invariant every position in 0..size {
      matched[..done].count(each => each == position) == Int(is_matched[position])
    }

    if at >= size or is_matched[at] { return none }
    is_matched[at] = true
  }

  var rest = List<Size>()
  for at in 0..size {
    invariant every each in rest { each < at }

    if not is_matched[at] { rest.push(at) }
  }

  rest
}

// Whether each match, and each that a rival offers, is within the options.
fn check_fits(
  found: Outcome,
  matches: [Match],
  left: [Int],
  right: [Int],
  limits: Options,
) -> Bool {
  proved require matches == found.accepted + found.certain + found.contested + found.unconfirmed
  claim result == rules.all_fit(found, left, right, limits)

  check_matches(matches, left, right, limits)
    and found.rivals.all(rival => check_matches(rival.matches, left, right, limits))
}

fn check_matches(matches: [Match], left: [Int], right: [Int], limits: Options) -> Bool {
  claim result == every each in matches { rules.fits(each, left, right, limits) }

  matches.all(
    each => check_totals(each, left, right, limits.tolerance) and check_sizes(each, limits)
  )
}

fn check_totals(each: Match, left: [Int], right: [Int], tolerance: Int) -> Bool {
  require tolerance >= 0
  claim result == rules.adds_up(each, left, right, tolerance)

  left_total = checked_total(left, each.left) else return false
  right_total = checked_total(right, each.right) else return false
  left_total - right_total == each.difference and -tolerance <= each.difference <= tolerance
}

// Returns none if the group is empty, or has a position that doesn't exist.
fn checked_total(amounts: [Int], positions: [Size]) -> i128? {
  claim (result is not none) == (positions.size > 0 and every at in positions { at < amounts.size })
  claim if result is some(sum) { sum == rules.total(amounts, positions) }

  if positions.is_empty() { return none }
  var sum = i128(0)
  for at in positions { sum += try amounts.get(at) }

  sum
}

fn check_sizes(each: Match, limits: Options) -> Bool {
  claim result == rules.is_small(each, limits)

  (left, right) = (each.left.size, each.right.size)
  left <= limits.max_left and right <= limits.max_right and left + right <= limits.max_records
}

// Whether each rival could be booked in place of what it replaces.
fn check_rivals(found: Outcome) -> Bool {
  claim result == every rival in found.rivals {
    rules.replaces_contested(rival, found.contested)
      and rules.uses_free_records(rival, found.leftovers)
  }

  contested = Set.of(found.contested)
  (spare_left, spare_right) = (Set.of(found.leftovers.left), Set.of(found.leftovers.right))
  found.rivals.all(rival => {
    check_replaced(rival, contested)
      and check_free(
        rival.matches.flat_map(m => m.left),
        rival.instead_of.flat_map(m => m.left),
        spare_left,
      )
      and check_free(
        rival.matches.flat_map(m => m.right),
        rival.instead_of.flat_map(m => m.right),
        spare_right,
      )
  })
}

fn check_replaced(rival: Rival, contested: Set<Match>) -> Bool {
  claim result == rules.replaces_contested(rival, contested.keys())

  offered = Set.of(rival.matches)
  not rival.instead_of.is_empty()
    and check_no_repeats(rival.instead_of)
    and rival.instead_of.all(each => contested.has(each) and not offered.has(each))
}

fn check_free(used: [Size], freed: [Size], spare: Set<Size>) -> Bool {
  claim result == rules.are_free(used, freed, spare.keys())

  released = Set.of(freed)
  check_no_repeats(used) and used.all(at => released.has(at) or spare.has(at))
}

fn check_no_repeats<T: Key + Copy>(items: [T]) -> Bool {
  claim result == rules.has_no_repeats(items)

  var seen = Set<T>()
  for item in items {
    if not seen.add(item) { return false }
  }

  true
}

fn check_rivals_are_as_good(found: Outcome, left: [Int], right: [Int]) -> Bool {
  claim result == every rival in found.rivals {
    rules.are_equally_good(rival.matches, rival.instead_of, left, right)
  }

  found.rivals.all(rival => check_equally_good(rival.matches, rival.instead_of, left, right))
}

// The positions have to exist.
fn check_equally_good(a: [Match], b: [Match], left: [Int], right: [Int]) -> Bool {
  claim result == rules.are_equally_good(a, b, left, right)

  a.size == b.size
    and explained(a, left, right) == explained(b, left, right)
    and differences(a) == differences(b)
}

fn explained(matches: [Match], left: [Int], right: [Int]) -> i128 {
  claim result == rules.explained(matches, left, right)

  matches.sum(each => explained_by(total(left, each.left), total(right, each.right)))
}

// How far two totals reach from zero together, in either direction.
fn explained_by(a: i128, b: i128) -> i128 {
  claim result == rules.explained_by(a, b)

  max(min(a, b), 0) - min(max(a, b), 0)
}

fn total(amounts: [Int], positions: [Size]) -> i128 {
  claim result == rules.total(amounts, positions)

  positions.sum(at => i128(amounts[at]))
}

fn differences(matches: [Match]) -> i128 {
  claim result == rules.differences(matches)

  matches.sum(each => i128(each.difference).abs())
}

fn check_unfinished(found: Outcome) -> Bool {
  claim result == rules.agrees_with_unfinished(found)

  (left, right) = (Set.of(found.unfinished.left), Set.of(found.unfinished.right))
  found.certain.all(each => is_outside(each, left, right))
    and found.contested.all(each => is_outside(each, left, right))
    and found.unconfirmed.all(each => is_inside(each, left, right))
}

fn check_accepted(found: Outcome) -> Bool {
  claim result == rules.accepted_stand_apart(found)

  if found.accepted.is_empty() { return true }
  left = Set.of(found.unfinished.left + found.cost_unfinished.left)
  right = Set.of(found.unfinished.right + found.cost_unfinished.right)
  accepted = Set.of(found.accepted)
  found.accepted.all(each => is_outside(each, left, right))
    and found.rivals.all(rival => rival.instead_of.all(each => not accepted.has(each)))
}

fn is_inside(each: Match, left: Set<Size>, right: Set<Size>) -> Bool {
  each.left.all(l => left.has(l)) and each.right.all(r => right.has(r))
}

fn is_outside(each: Match, left: Set<Size>, right: Set<Size>) -> Bool {
  each.left.all(l => not left.has(l)) and each.right.all(r => not right.has(r))
}

fn check_contested(contested: [Match], rivals: [Rival]) -> Bool {
  claim result == every each in contested {
    any rival in rivals { rival.instead_of.has(each) }
  }

  replaced = Set.of(rivals.flat_map(rival => rival.instead_of))
  contested.all(each => replaced.has(each))
}

// Whether every pair passes the test, in each match and each that a rival offers. `may_match` is
// given positions.
fn check_links(found: Outcome, may_match: pure fn(Size, Size) -> Bool) -> Bool {
  claim result == rules.all_pass(found, may_match)

  found.matches().all(each => each.left.all(l => each.right.all(r => may_match(l, r))))
    and found.rivals.all(rival => {
      rival.matches.all(each => each.left.all(l => each.right.all(r => may_match(l, r))))
    })
}

// The rivals have to have passed check_links, so that `cost` is only asked of pairs that may match.
fn check_extra_costs<L: Any, R: Any>(
  rivals: [Rival],
  left: [L],
  right: [R],
  cost: pure fn(L, R) -> Int,
) -> Bool {
  claim result == rules.rivals_give_their_cost(rivals, left, right, cost)

  rivals.all(rival => {
    rival.extra_cost
      == cost_of(rival.matches, left, right, cost) - cost_of(rival.instead_of, left, right, cost)
  })
}

fn cost_of<L: Any, R: Any>(
  matches: [Match],
  left: [L],
  right: [R],
  cost: pure fn(L, R) -> Int,
) -> i128 {
  claim result == rules.cost_of(matches, left, right, cost)

  matches.sum(each => each.left.sum(l => each.right.sum(r => i128(cost(left[l], right[r])))))
}

fn check_preferred(found: Outcome) -> Bool {
  claim result == rules.preferred_beat_their_rivals(found)

  if found.preferred.is_empty() { return true }
  (contested, preferred) = (Set.of(found.contested), Set.of(found.preferred))
  (left, right) = (Set.of(found.cost_unfinished.left), Set.of(found.cost_unfinished.right))
  found.preferred.all(each => contested.has(each) and is_outside(each, left, right))
    and found.rivals.all(rival => {
      rival.instead_of.all(each => rival.extra_cost > 0 or not preferred.has(each))
    })
}

fn check_settled(found: Outcome) -> Bool {
  claim result == rules.costs_are_settled_or_named(found)

  (left, right) = (Set.of(found.cost_unfinished.left), Set.of(found.cost_unfinished.right))
  preferred = Set.of(found.preferred)
  var tied = Set<Match>()
  for done, rival in found.rivals {
    invariant every each in found.contested {
      tied.has(each) == any other in found.rivals[..done] {
        other.extra_cost == 0 and other.instead_of.has(each)
      }
    }

    if rival.extra_cost == 0 { tied.extend(rival.instead_of) }
  }

  found.rivals.all(rival => {
    rival.extra_cost >= 0 or rival.instead_of.all(each => is_inside(each, left, right))
  })
    and found.contested.all(
      each => preferred.has(each) or is_inside(each, left, right) or tied.has(each)
    )
}

fn check_certain(
  found: Outcome,
  left: [Int],
  right: [Int],
  may_match: pure fn(Size, Size) -> Bool,
) -> Bool {
  claim result == rules.no_certain_has_a_stand_in(found, left, right, may_match)

  (sure, spare) = (found.certain, found.leftovers)
  check_no_stand_ins(
    sure,
    spare.left,
    left,
    m => m.left,
    (l, m) => m.right.all(r => may_match(l, r)),
  )
    and check_no_stand_ins(
      sure,
      spare.right,
      right,
      m => m.right,
      (r, m) => m.left.all(l => may_match(l, r)),
    )
}

// Whether no leftover of one list could take the place of a match's record with the same amount.
// `group_of` gives a match's records from that list, and `may_join` tests a leftover with the rest.
fn check_no_stand_ins(
  matches: [Match],
  spare: [Size],
  amounts: [Int],
  group_of: pure fn(Match) -> List<Size>,
  may_join: pure fn(Size, Match) -> Bool,
) -> Bool {
  claim result == every each in matches {
    every other in spare {
      not (rules.has_amount_of(group_of(each), other, amounts) and may_join(other, each))
    }
  }

  spare_amounts = Set.of(spare.map(other => amounts[other]))
  matches.all(each => {
    group = group_of(each)
    not group.any(at => spare_amounts.has(amounts[at])) or spare.all(other => {
      not (group.any(at => amounts[at] == amounts[other]) and may_join(other, each))
    })
  })
}

fn check_leftovers(
  spare: Positions,
  left: [Int],
  right: [Int],
  tolerance: Int,
  may_match: pure fn(Size, Size) -> Bool,
) -> Bool {
  claim result == rules.no_pair_is_missed(spare, left, right, tolerance, may_match)

  with_near_amounts(spare, left, right, tolerance).all(l => {
    spare.right.all(r => not (are_near(left[l], right[r], tolerance) and may_match(l, r)))
  })
}

fn are_near(a: Int, b: Int, tolerance: Int) -> Bool {
  claim result == rules.are_near(a, b, tolerance)

  (i128(a) - b).abs() <= tolerance
}

// The left leftovers whose amount is near a right one's. Most aren't, so few pairs need trying.
fn with_near_amounts(spare: Positions, left: [Int], right: [Int], tolerance: Int) -> List<Size> {
  claim every l in result { spare.left.has(l) }
  claim every l in spare.left {
    every r in spare.right {
      if rules.are_near(left.get(l) else 0, right.get(r) else 0, tolerance) { result.has(l) }
    }
  }

  in_order = spare.right.map(r => right[r]).sorted()

  // Sorting loses no amount. The proof is slow to see that by itself.
  prove every r in spare.right { in_order.has(right.get(r) else 0) }
  spare.left.filter(
    l => has_between(in_order, i128(left[l]) - tolerance, i128(left[l]) + tolerance)
  )
}

fn has_between(in_order: [Int], low: i128, high: i128) -> Bool {
  proved require in_order.is_sorted()
  claim result == any amount in in_order { low <= amount <= high }

  in_order.get(in_order.partition_point(amount => amount < low)) is some(next) and next <= high
}
