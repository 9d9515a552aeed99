// Matches groups from one list of amounts with groups from another that have the same total, and
// separates certain matches from those with rival readings.
//
//     outcome = addup.reconcile(
//       payments,
//       bills,
//       payment => payment.cents,
//       bill => bill.cents,
//       (payment, bill) => payment.customer == bill.customer,
//     )

pub module

import ./audit
import ./outcome
import ./rules
import ./search/ledger { Ledger }
import ./search/options
import ./search/search

pub type Match = outcome.Match
pub type Outcome = outcome.Outcome
pub type Positions = outcome.Positions
pub type Rival = outcome.Rival

pub type Options = options.Options
pub type Tolerance = options.Tolerance
pub type GroupSize = options.GroupSize
pub type MatchSize = options.MatchSize
pub type Steps = options.Steps

// Finds the disjoint matches that explain the most. The outcome names records by their positions.
//
// Each left record of a match has to pass may_match with each right one, so it's called for every
// pair. The stricter it is, the sooner the search finishes, and the fewer totals agree by chance.
//
// `cost` says how unlikely a pair is, and is only asked of pairs that pass may_match. A match costs
// the sum over each of its left records with each of its right ones. The reading is a cheapest
// one of the best, and the contested matches that all of those have are also listed as preferred.
pub fn reconcile<L: Any, R: Any>(
  left: [L],
  right: [R],
  left_amount: pure fn(L) -> Int,
  right_amount: pure fn(R) -> Int,
  may_match: pure fn(L, R) -> Bool,
  options: Options = Options {},
  cost: pure fn(L, R) -> Int = no_cost,
) -> Outcome {
  // No record is lost or used twice.
  claim rules.is_partition(left.size, result.matches().flat_map(m => m.left), result.leftovers.left)
  claim rules.is_partition(
    right.size,
    result.matches().flat_map(m => m.right),
    result.leftovers.right,
  )

  // Each match, and each that a rival offers, is within the options and passes the caller's test.
  claim rules.all_fit(result, left.map(left_amount), right.map(right_amount), options)
  claim rules.all_pass(result, (l, r) => may_match(left[l], right[r]))

  // A contested match has a rival that's just as good, and booking one never uses a record twice.
  claim rules.each_contested_has_a_rival(result)
  claim rules.rivals_can_be_booked(result, left.map(left_amount), right.map(right_amount))
  claim rules.rivals_spare_the_rest(result)

  // Each rival says exactly how much more it costs.
  claim rules.rivals_give_their_cost(result.rivals, left, right, cost)

  // A match is never preferred over a rival that's as cheap, or by a choice that ran out of steps.
  claim rules.preferred_beat_their_rivals(result)

  // Unless the caller is told of that, no rival is cheaper, and each undecided match has a tie.
  claim rules.costs_are_settled_or_named(result)

  // Rivals never swamp the outcome.
  claim rules.rivals_are_few(result)

  // A certain match has no unfinished record and no rival, and no leftover would do as well in it.
  claim rules.agrees_with_unfinished(result)
  claim rules.no_certain_has_a_rival(result)
  claim rules.no_certain_has_a_stand_in(
    result,
    left.map(left_amount),
    right.map(right_amount),
    (l, r) => may_match(left[l], right[r]),
  )

  // An accepted match has no rival, and none of its records is said to have run out of steps.
  claim rules.accepted_stand_apart(result)

  // A caller who's told that the search finished has no unconfirmed match.
  claim if result.is_finished() { result.unconfirmed.is_empty() }

  // However few steps there are, two records that would match are never both left over.
  claim rules.no_pair_is_missed(
    result.leftovers,
    left.map(left_amount),
    right.map(right_amount),
    options.tolerance,
    (l, r) => may_match(left[l], right[r]),
  )

  left_amounts = left.map(left_amount)
  right_amounts = right.map(right_amount)
  ledger = Ledger.new(left_amounts, right_amounts, (l, r) => may_match(left[l], right[r]))
  found = audit.complete(
    search.run(ledger, options, (l, r) => cost(left[l], right[r])),
    left_amounts,
    right_amounts,
    options,
  ) catch flaw {
    panic("the search went wrong: {flaw.message}")
  }

  if not audit.check_links(found, (l, r) => may_match(left[l], right[r])) {
    panic("the search matched records that the test keeps apart")
  }

  if not audit.check_extra_costs(found.rivals, left, right, cost) {
    panic("the search gave a rival the wrong cost")
  }

  if not (audit.check_preferred(found) and audit.check_settled(found)) {
    panic("the search's preferred matches are at odds with their rivals")
  }

  if not audit.check_certain(
    found,
    left_amounts,
    right_amounts,
    (l, r) => may_match(left[l], right[r]),
  ) {
    panic("the search was certain of a match that a leftover fits as well")
  }

  has_every_pair = audit.check_leftovers(
    found.leftovers,
    left_amounts,
    right_amounts,
    options.tolerance,
    (l, r) => may_match(left[l], right[r]),
  )
  if not has_every_pair { panic("the search left over two records that match") }
  found
}

// The default cost, which prefers nothing.
pub fn no_cost<L: Any, R: Any>(_left: L, _right: R) -> Int { 0 }
