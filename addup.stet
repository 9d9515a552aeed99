// Matches groups from one list of amounts with groups from another that have the same total, and
// separates certain matches from those with rival readings.
//
//     outcome = addup.reconcile(
//       payments,
//       bills,
//       payment => payment.cents,
//       bill => bill.cents,
//       (payment, bill) => payment.customer == bill.customer,
//     )

pub module

import ./outcome
import ./search/ledger { Ledger }
import ./search/options
import ./search/search

pub type Steps = options.Steps

pub type MatchSize = options.MatchSize

pub type GroupSize = options.GroupSize

pub type Tolerance = options.Tolerance

pub type Options = options.Options
pub type Match = outcome.Match
pub type Outcome = outcome.Outcome
pub type Positions = outcome.Positions
pub type Rival = outcome.Rival

// Finds the disjoint matches that explain the most. The outcome names records by their positions.
//
// Each left record of a match has to pass may_match with each right one. It's called once for each
// pair. The stricter it is, the sooner the search finishes, and the fewer totals agree by chance.
pub fn reconcile<L: Any, R: Any>(
  left: [L],
  right: [R],
  left_amount: fn(L) -> Int,
  right_amount: fn(R) -> Int,
  may_match: fn(L, R) -> Bool,
  options: Options = Options {},
) -> Outcome {
  left_amounts = left.map(record => left_amount(record))
  right_amounts = right.map(record => right_amount(record))
  ledger = Ledger.new(left_amounts, right_amounts, (l, r) => may_match(left[l], right[r]))
  search.run(ledger, options)
}
