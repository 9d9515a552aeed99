// Checks the matches that the caller has accepted, sets their records aside, and joins them to the
// answer for the others.
import ./outcome { Match, Outcome, Positions, Rival }
import ./rules
import ./search/options { Options }

// An accepted match that no reading may have. `at` is its position in the caller's list of them.
pub data Refusal { at: Size, reason: Reason }

pub table Reason    | message: Str {
  empty_side        | "has no record from one of the lists"
  no_such_record    | "names a record that doesn't exist"
  record_used_twice | "uses a record that's already accepted"
  too_many_records  | "has more records than max_left, max_right or max_records allows"
  outside_tolerance | "has totals that differ by more than the tolerance"
  kept_apart        | "has records that the test keeps apart"
}

Refusal is Shown {
  fn text(self) -> Text { "accepted match {@at} {@reason.message}" }
}

// Returns the matches in order, each with its difference, or refuses the first that's at fault.
// `left` and `right` are the lists' amounts, and `may_match` is given positions.
pub fn admit(
  given: [Match],
  left: [Int],
  right: [Int],
  limits: Options,
  may_match: pure fn(Size, Size) -> Bool,
) -> List<Match> {
  claim succeeds == rules.may_be_accepted(given, left, right, limits, may_match)
  claim if succeeds { rules.are_kept_whole(given, result) }

  var admitted = List<Match>(), used_left = Set<Size>(), used_right = Set<Size>()
  for at, each in given {
    invariant rules.may_be_accepted(given[..at], left, right, limits, may_match)
    invariant every l: Size {
      used_left.has(l) == any before in 0..at { given[before].left.has(l) }
    }

    invariant every r: Size {
      used_right.has(r) == any before in 0..at { given[before].right.has(r) }
    }

    if fault_in(each, left, right, limits, may_match) is some(reason) {
      fail Refusal { at, reason }
    }

    if not (add_new(edit used_left, each.left) and add_new(edit used_right, each.right)) {
      fail Refusal { at, reason: :record_used_twice }
    }

    admitted.push(Match {
      left: each.left.sorted(),
      right: each.right.sorted(),
      difference: Int(difference_of(each, left, right)),
    })
  }

  admitted.sorted_by(each => each.left[0])
}

// What's wrong with a match by itself, if anything. Unlike one that the search finds, it may have
// parts that balance.
fn fault_in(
  each: Match,
  left: [Int],
  right: [Int],
  limits: Options,
  may_match: pure fn(Size, Size) -> Bool,
) -> Reason? {
  claim (result is none)
    == (rules.is_allowed(each, left, right, limits) and rules.passes(each, may_match))

  if each.left.is_empty() or each.right.is_empty() { return :empty_side }
  if each.left.any(l => l >= left.size) or each.right.any(r => r >= right.size) {
    return :no_such_record
  }

  if each.left.size > limits.max_left
      or each.right.size > limits.max_right
      or each.left.size + each.right.size > limits.max_records {
    return :too_many_records
  }

  if difference_of(each, left, right).abs() > limits.tolerance { return :outside_tolerance }
  if not each.left.all(l => each.right.all(r => may_match(l, r))) { return :kept_apart }
  none
}

fn difference_of(each: Match, left: [Int], right: [Int]) -> i128 {
  each.left.sum(l => i128(left[l])) - each.right.sum(r => i128(right[r]))
}

// Returns false as soon as a position is already there.
fn add_new(edit used: Set<Size>, positions: [Size]) -> Bool {
  claim result
    == (rules.has_no_repeats(positions) and every at in positions { not (old used).has(at) })
  claim if result {
    every at: Size { used.has(at) == ((old used).has(at) or positions.has(at)) }
  }

  for at in positions {
    if not used.add(at) { return false }
  }

  true
}

// The records that are in none of these matches.
pub fn others(accepted: [Match], left_size: Size, right_size: Size) -> Positions {
  Positions {
    left: all_but(accepted.flat_map(each => each.left), left_size),
    right: all_but(accepted.flat_map(each => each.right), right_size),
  }
}

fn all_but(positions: [Size], size: Size) -> List<Size> {
  used = Set.of(positions)
  List.filled_by(size, at => Size(at)).filter(at => not used.has(at))
}

// Makes an outcome for the whole lists, from one whose positions count just the `records`. Those
// are in order, so whatever was in order still is.
pub fn join(take accepted: List<Match>, part: Outcome, records: Positions) -> Outcome {
  Outcome {
    accepted,
    certain: renumber_matches(part.certain, records),
    contested: renumber_matches(part.contested, records),
    preferred: renumber_matches(part.preferred, records),
    unconfirmed: renumber_matches(part.unconfirmed, records),
    leftovers: renumber(part.leftovers, records),
    rivals: part.rivals.map(rival => Rival {
      instead_of: renumber_matches(rival.instead_of, records),
      matches: renumber_matches(rival.matches, records),
      extra_cost: rival.extra_cost,
    }),
    unfinished: renumber(part.unfinished, records),
    cost_unfinished: renumber(part.cost_unfinished, records),
  }
}

fn renumber_matches(matches: [Match], records: Positions) -> List<Match> {
  matches.map(each => Match {
    left: each.left.map(l => records.left[l]),
    right: each.right.map(r => records.right[r]),
    difference: each.difference,
  })
}

fn renumber(part: Positions, records: Positions) -> Positions {
  Positions {
    left: part.left.map(l => records.left[l]),
    right: part.right.map(r => records.right[r]),
  }
}
