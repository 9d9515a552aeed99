// Matches groups from one list of amounts with groups from another that have the same total, and
// separates certain matches from those with rival readings.
//
//     outcome = addup.reconcile(
//       payments,
//       bills,
//       payment => payment.cents,
//       bill => bill.cents,
//       (payment, bill) => payment.customer == bill.customer,
//     )

pub module

import ./acceptance
import ./audit
import ./outcome
import ./rules
import ./search/options
import ./search/search

pub type Match = outcome.Match
pub type Outcome = outcome.Outcome
pub type Positions = outcome.Positions
pub type Rival = outcome.Rival

pub type Refusal = acceptance.Refusal
pub type Reason = acceptance.Reason

pub type Options = options.Options
pub type Tolerance = options.Tolerance
pub type GroupSize = options.GroupSize
pub type MatchSize = options.MatchSize
pub type Steps = options.Steps

// Finds the disjoint matches with the highest score, which is what they explain, plus the tolerance
// once for each. The outcome names records by their positions.
//
// Each left record of a match has to pass may_match with each right one, so it's called for every
// pair. The stricter it is, the fewer totals agree by chance. That usually makes the search
// quicker, but a test that tells equal amounts apart, such as a window of dates, can stop it from
// finishing.
//
// `cost` says how unlikely a pair is, and is only asked of pairs that pass may_match. A match costs
// the sum over each of its left records with each of its right ones. The reading is a cheapest
// one of the best, and the contested matches that all of those have are also listed as preferred.
pub fn reconcile<L: Any, R: Any>(
  left: [L],
  right: [R],
  left_amount: pure fn(L) -> Int,
  right_amount: pure fn(R) -> Int,
  may_match: pure fn(L, R) -> Bool,
  options: Options = Options {},
  cost: pure fn(L, R) -> Int = no_cost,
) -> Outcome {
  claim rules.all_hold(result, left, right, left_amount, right_amount, may_match, options, cost)
  claim result.accepted.is_empty()

  found = search.run(
    left.map(left_amount),
    right.map(right_amount),
    (l, r) => may_match(left[l], right[r]),
    options,
    (l, r) => cost(left[l], right[r]),
  )
  audit.checked(found, left, right, left_amount, right_amount, may_match, options, cost)
}

// Keeps the `accepted` matches whole, and reconciles the other records as if those weren't in the
// lists. Every position, given or returned, is in the whole lists. The matches and their positions
// may be in any order, and their differences are worked out afresh.
//
// It fails if an accepted match reuses a record, or is outside the options or the test. That's why
// this isn't a parameter of reconcile, whose callers have no failure to handle.
pub fn reconcile_accepting<L: Any, R: Any>(
  left: [L],
  right: [R],
  left_amount: pure fn(L) -> Int,
  right_amount: pure fn(R) -> Int,
  may_match: pure fn(L, R) -> Bool,
  accepted: [Match],
  options: Options = Options {},
  cost: pure fn(L, R) -> Int = no_cost,
) -> Outcome fails Refusal {
  claim if succeeds {
    rules.all_hold(result, left, right, left_amount, right_amount, may_match, options, cost)
  }

  // What the caller accepts is listed whole, and is only refused if no reading may have it.
  claim if succeeds { rules.are_kept_whole(accepted, result.accepted) }
  claim succeeds == rules.may_be_accepted(
    accepted,
    left.map(left_amount),
    right.map(right_amount),
    options,
    (l, r) => rules.pair_passes(l, r, left, right, may_match),
  )

  admitted = acceptance.admit(
    accepted,
    left.map(left_amount),
    right.map(right_amount),
    options,
    (l, r) => may_match(left[l], right[r]),
  )

  others = acceptance.others(admitted, left.size, right.size)
  among_others = reconcile(
    others.left,
    others.right,
    l => left_amount(left[l]),
    r => right_amount(right[r]),
    (l, r) => may_match(left[l], right[r]),
    options,
    (l, r) => cost(left[l], right[r]),
  )

  whole = acceptance.join(admitted, among_others, others)
  audit.checked(whole, left, right, left_amount, right_amount, may_match, options, cost)
}

// The default cost, which prefers nothing.
pub fn no_cost<L: Any, R: Any>(_left: L, _right: R) -> Int { 0 }
