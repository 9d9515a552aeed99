// The terms that the package's claims are written in. None of this runs, and it shares no code with
// the search or with the checks in audit.stet.
import ./outcome { Match, Outcome, Positions, Rival }
import ./search/options { Options }

// All that's proved of every outcome, in terms of the caller's own records and functions.
pub spec fn all_hold<L: Any, R: Any>(
  found: Outcome,
  left: [L],
  right: [R],
  left_amount: pure fn(L) -> Int,
  right_amount: pure fn(R) -> Int,
  may_match: pure fn(L, R) -> Bool,
  limits: Options,
  cost: pure fn(L, R) -> Int,
) -> Bool {
  (left_amounts, right_amounts) = (left.map(left_amount), right.map(right_amount))

  // No record is lost or used twice.
  is_partition(left.size, found.matches().flat_map(m => m.left), found.leftovers.left)
    and is_partition(right.size, found.matches().flat_map(m => m.right), found.leftovers.right)
    // Each match, and each that a rival offers, is within the options and passes the caller's test.
    and all_fit(found, left_amounts, right_amounts, limits)
    and all_pass(found, (l, r) => pair_passes(l, r, left, right, may_match))
    // A contested match has a rival that's just as good, and booking one never uses a record twice.
    and each_contested_has_a_rival(found)
    and rivals_can_be_booked(found, left_amounts, right_amounts)
    and rivals_spare_the_rest(found)
    // Each rival says exactly how much more it costs.
    and rivals_give_their_cost(found.rivals, left, right, cost)
    // No match is preferred over a rival that's as cheap, or by a choice that ran out of steps.
    and preferred_beat_their_rivals(found)
    // Unless the caller is told of that, no rival is cheaper, and each undecided match has a tie.
    and costs_are_settled_or_named(found)
    // Rivals never swamp the outcome.
    and rivals_are_few(found)
    // A certain match has no unfinished record and no rival, and no leftover would do as well.
    and agrees_with_unfinished(found)
    and no_certain_has_a_rival(found)
    and no_certain_has_a_stand_in(
      found,
      left_amounts,
      right_amounts,
      (l, r) => pair_passes(l, r, left, right, may_match),
    )
    // An accepted match has no rival, and none of its records is said to have run out of steps.
    and accepted_stand_apart(found)
    // A caller who's told that the search finished has no unconfirmed match.
    and (not found.is_finished() or found.unconfirmed.is_empty())
    // However few steps there are, two records that would match are never both left over.
    and no_pair_is_missed(
      found.leftovers,
      left_amounts,
      right_amounts,
      limits.tolerance,
      (l, r) => pair_passes(l, r, left, right, may_match),
    )
}

// The rules about a whole outcome come next. `left` and `right` are the lists' amounts, and
// `may_match` is given positions.

// Each match, and each that a rival offers, is within the tolerance and the limits on size.
pub spec fn all_fit(found: Outcome, left: [Int], right: [Int], limits: Options) -> Bool {
  opaque
  (every each in found.accepted + found.certain + found.contested + found.unconfirmed {
    fits(each, left, right, limits)
  })
    and every rival in found.rivals {
      every each in rival.matches { fits(each, left, right, limits) }
    }
}

// None of them has a pair that the caller's test keeps apart.
pub spec fn all_pass(found: Outcome, may_match: pure fn(Size, Size) -> Bool) -> Bool {
  (every each in found.accepted + found.certain + found.contested + found.unconfirmed {
    passes(each, may_match)
  })
    and every rival in found.rivals {
      every each in rival.matches { passes(each, may_match) }
    }
}

// Each rival can be booked in place of the contested matches that it replaces, and is just as good.
pub spec fn rivals_can_be_booked(found: Outcome, left: [Int], right: [Int]) -> Bool {
  opaque
  every rival in found.rivals {
    replaces_contested(rival, found.contested)
      and uses_free_records(rival, found.leftovers)
      and are_equally_good(rival.matches, rival.instead_of, left, right)
  }
}

// No rival takes a record from a match that it doesn't replace.
pub spec fn rivals_spare_the_rest(found: Outcome) -> Bool {
  opaque
  every rival in found.rivals {
    every kept in found.accepted + found.certain + found.contested + found.unconfirmed {
      rival.instead_of.has(kept) or every each in rival.matches { not overlap(each, kept) }
    }
  }
}

pub spec fn each_contested_has_a_rival(found: Outcome) -> Bool {
  opaque
  every each in found.contested {
    any rival in found.rivals { rival.instead_of.has(each) }
  }
}

pub spec fn rivals_are_few(found: Outcome) -> Bool {
  found.rivals.size <= 20 * found.contested.size
}

// Here `left` and `right` are the caller's own records.
pub spec fn rivals_give_their_cost<L: Any, R: Any>(
  rivals: [Rival],
  left: [L],
  right: [R],
  cost: pure fn(L, R) -> Int,
) -> Bool {
  opaque
  every rival in rivals {
    rival.extra_cost
      == cost_of(rival.matches, left, right, cost) - cost_of(rival.instead_of, left, right, cost)
  }
}

// A preferred match is a contested one, whose choice by cost finished, and whose rivals cost more.
pub spec fn preferred_beat_their_rivals(found: Outcome) -> Bool {
  opaque
  (every each in found.preferred {
    found.contested.has(each) and has_none_of(each, found.cost_unfinished)
  })
    and every rival in found.rivals {
      every each in rival.instead_of { rival.extra_cost > 0 or not found.preferred.has(each) }
    }
}

// Except among the records whose choice by cost ran out of steps, no rival is cheaper, and each
// contested match is preferred or has a rival that costs the same.
pub spec fn costs_are_settled_or_named(found: Outcome) -> Bool {
  opaque
  (every rival in found.rivals {
    rival.extra_cost >= 0
      or every each in rival.instead_of { has_only(each, found.cost_unfinished) }
  })
    and every each in found.contested {
      found.preferred.has(each)
        or has_only(each, found.cost_unfinished)
        or any rival in found.rivals { rival.extra_cost == 0 and rival.instead_of.has(each) }
    }
}

// No rival replaces a certain match, or uses any of its records.
pub spec fn no_certain_has_a_rival(found: Outcome) -> Bool {
  opaque
  every sure in found.certain {
    every rival in found.rivals {
      not rival.instead_of.has(sure) and every each in rival.matches { not overlap(each, sure) }
    }
  }
}

// No leftover has the amount of a certain match's record, and passes the test in its place.
pub spec fn no_certain_has_a_stand_in(
  found: Outcome,
  left: [Int],
  right: [Int],
  may_match: pure fn(Size, Size) -> Bool,
) -> Bool {
  every sure in found.certain {
    (every l in found.leftovers.left {
      not (has_amount_of(sure.left, l, left) and every r in sure.right { may_match(l, r) })
    })
      and every r in found.leftovers.right {
        not (has_amount_of(sure.right, r, right) and every l in sure.left { may_match(l, r) })
      }
  }
}

// A certain or contested match has no unfinished record, and an unconfirmed one has only those.
pub spec fn agrees_with_unfinished(found: Outcome) -> Bool {
  opaque
  (every each in found.certain { has_none_of(each, found.unfinished) })
    and (every each in found.contested { has_none_of(each, found.unfinished) })
    and every each in found.unconfirmed { has_only(each, found.unfinished) }
}

// No record of an accepted match is named as having run out of steps, and no rival replaces it.
pub spec fn accepted_stand_apart(found: Outcome) -> Bool {
  opaque
  every each in found.accepted {
    has_none_of(each, found.unfinished)
      and has_none_of(each, found.cost_unfinished)
      and every rival in found.rivals { not rival.instead_of.has(each) }
  }
}

// The matches that are listed have just the records of those that were given, in any order.
pub spec fn are_kept_whole(given: [Match], listed: [Match]) -> Bool {
  listed.size == given.size and every each in given {
    any kept in listed {
      is_permutation(kept.left, each.left) and is_permutation(kept.right, each.right)
    }
  }
}

// These could all be in one reading, whatever differences they give.
pub spec fn may_be_accepted(
  given: [Match],
  left: [Int],
  right: [Int],
  limits: Options,
  may_match: pure fn(Size, Size) -> Bool,
) -> Bool {
  every at, each in given {
    is_allowed(each, left, right, limits)
      and passes(each, may_match)
      and has_no_repeats(each.left)
      and has_no_repeats(each.right)
      and every before in 0..at { not overlap(each, given[before]) }
  }
}

// No two leftovers would make a match.
pub spec fn no_pair_is_missed(
  leftovers: Positions,
  left: [Int],
  right: [Int],
  tolerance: Int,
  may_match: pure fn(Size, Size) -> Bool,
) -> Bool {
  every l in leftovers.left {
    every r in leftovers.right {
      not (are_near(left.get(l) else 0, right.get(r) else 0, tolerance) and may_match(l, r))
    }
  }
}

// Each position of a list is in exactly one of the two, once, and they hold nothing else.
pub spec fn is_partition(size: Int, matched: [Size], leftovers: [Size]) -> Bool {
  (every at in matched { at < size })
    and (every at in leftovers { at < size })
    and every at in 0..size {
      matched.count(each => each == at) + leftovers.count(each => each == at) == 1
    }
}

// A match is within all of the caller's options.
pub spec fn fits(each: Match, left: [Int], right: [Int], limits: Options) -> Bool {
  opaque
  adds_up(each, left, right, limits.tolerance) and is_small(each, limits)
}

// A match has records from both lists, and its totals are exactly as far apart as it says, which
// is within the tolerance.
pub spec fn adds_up(each: Match, left: [Int], right: [Int], tolerance: Int) -> Bool {
  each.left.size > 0
    and each.right.size > 0
    and (every l in each.left { l < left.size })
    and (every r in each.right { r < right.size })
    and each.difference == total(left, each.left) - total(right, each.right)
    and -tolerance <= each.difference <= tolerance
}

// A match is within all of the caller's options, whatever difference it gives.
pub spec fn is_allowed(each: Match, left: [Int], right: [Int], limits: Options) -> Bool {
  each.left.size > 0
    and each.right.size > 0
    and (every l in each.left { l < left.size })
    and (every r in each.right { r < right.size })
    and are_near(total(left, each.left), total(right, each.right), limits.tolerance)
    and is_small(each, limits)
}

pub spec fn total(amounts: [Int], positions: [Size]) -> Int {
  positions.sum(at => amounts.get(at) else 0)
}

pub spec fn is_small(each: Match, limits: Options) -> Bool {
  each.left.size <= limits.max_left
    and each.right.size <= limits.max_right
    and each.left.size + each.right.size <= limits.max_records
}

pub spec fn passes(each: Match, may_match: pure fn(Size, Size) -> Bool) -> Bool {
  every l in each.left {
    every r in each.right { may_match(l, r) }
  }
}

// The records at these positions exist, and pass the caller's test.
pub spec fn pair_passes<L: Any, R: Any>(
  l: Size,
  r: Size,
  left: [L],
  right: [R],
  may_match: pure fn(L, R) -> Bool,
) -> Bool {
  l < left.size and r < right.size and may_match(left[l], right[r])
}

pub spec fn overlap(a: Match, b: Match) -> Bool {
  (any l in a.left { b.left.has(l) }) or any r in a.right { b.right.has(r) }
}

// A rival replaces some contested matches, each once, with different ones.
pub spec fn replaces_contested(rival: Rival, contested: [Match]) -> Bool {
  rival.instead_of.size > 0
    and has_no_repeats(rival.instead_of)
    and every each in rival.instead_of { contested.has(each) and not rival.matches.has(each) }
}

// A rival uses no record twice, and only those that it frees or that are left over.
pub spec fn uses_free_records(rival: Rival, leftovers: Positions) -> Bool {
  are_free(
    rival.matches.flat_map(m => m.left),
    rival.instead_of.flat_map(m => m.left),
    leftovers.left,
  )
    and are_free(
      rival.matches.flat_map(m => m.right),
      rival.instead_of.flat_map(m => m.right),
      leftovers.right,
    )
}

pub spec fn are_free(used: [Size], freed: [Size], leftovers: [Size]) -> Bool {
  has_no_repeats(used) and every at in used { freed.has(at) or leftovers.has(at) }
}

pub spec fn has_no_repeats<T: Exact + Equal>(items: [T]) -> Bool {
  every i in 0..items.size {
    every j in 0..i { items[j] != items[i] }
  }
}

// Two lists of matches explain the same amount, are as many, and have the same sum of differences.
pub spec fn are_equally_good(a: [Match], b: [Match], left: [Int], right: [Int]) -> Bool {
  explained(a, left, right) == explained(b, left, right)
    and a.size == b.size
    and differences(a) == differences(b)
}

pub spec fn explained(matches: [Match], left: [Int], right: [Int]) -> Int {
  matches.sum(each => explained_by(total(left, each.left), total(right, each.right)))
}

// A match explains the smaller of its two totals, without their signs. It explains nothing if
// either is zero or their signs differ.
pub spec fn explained_by(a: Int, b: Int) -> Int {
  if (a > 0 and b > 0) or (a < 0 and b < 0) { min(magnitude(a), magnitude(b)) } else { 0 }
}

pub spec fn differences(matches: [Match]) -> Int { matches.sum(each => magnitude(each.difference)) }

pub spec fn cost_of<L: Any, R: Any>(
  matches: [Match],
  left: [L],
  right: [R],
  cost: pure fn(L, R) -> Int,
) -> Int {
  matches.sum(each => each.left.sum(l => each.right.sum(r => {
    if l < left.size and r < right.size { cost(left[l], right[r]) } else { 0 }
  })))
}

pub spec fn are_near(a: Int, b: Int, tolerance: Int) -> Bool { -tolerance <= a - b <= tolerance }

spec fn magnitude(amount: Int) -> Int { max(amount, -amount) }

pub spec fn has_none_of(each: Match, records: Positions) -> Bool {
  (every l in each.left { not records.left.has(l) })
    and every r in each.right { not records.right.has(r) }
}

pub spec fn has_only(each: Match, records: Positions) -> Bool {
  (every l in each.left { records.left.has(l) }) and every r in each.right { records.right.has(r) }
}

// One of a group's records has the same amount as the record at `other`.
pub spec fn has_amount_of(group: [Size], other: Size, amounts: [Int]) -> Bool {
  any at in group { amounts.get(at) == amounts.get(other) }
}
