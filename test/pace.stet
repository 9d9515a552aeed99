// Runs the built package on clusters of many sizes and kinds, to see that the same limit on steps
// allows about the same time in each. They're compared with a small cluster, and not with the
// clock, so that a slow machine passes too.
import addup { Options, Outcome }
import random

import ./meter

// This has room for a table of a million groups, which is far more than a processor's cache holds.
const max_steps = 100_000_000

const max_slowdown = 3

// Each bill is a multiple of `unit`, up to `highest` of them.
data Prices { name: Str, unit: Int, highest: Int, tolerance: Int }

const all_prices = [
  Prices { name: "distinct", unit: 2, highest: 1_000_000_000_000, tolerance: 0 },
  Prices { name: "close", unit: 100, highest: 500_000, tolerance: 40 },
  Prices { name: "round", unit: 100, highest: 1000, tolerance: 40 },
]

fn main() {
  var rng = random.new(1)

  // With groups of up to four records, the search keeps so little that it all fits the cache.
  (usual, outcome) = time(all_prices[0], 200, 1400, 4, edit rng)
  if outcome.is_finished() { panic("the small cluster should use up its steps") }

  for prices in all_prices {
    for (payments, bills) in [(1, 700), (1, 1200), (10, 170), (40, 60)] {
      (taken, _) = time(prices, payments, bills, 7, edit rng)
      Console.print("{payments} by {bills} {prices.name} amounts: {taken}, against {usual}")
      if taken > usual * max_slowdown { panic("a cluster's steps took too long") }
    }
  }
}

// Each payment is half a unit away from any total of bills, so few groups add up, and the steps go
// on ruling out the rest.
fn time(
  prices: Prices,
  payment_count: Size,
  bill_count: Size,
  max_records: addup.MatchSize,
  edit rng: random.Rng,
) -> (Duration, Outcome) {
  bills = List.filled_by(bill_count, _ => rng.between(1, prices.highest) * prices.unit)
  payments = List.filled_by(payment_count, _ => {
    rng.between(1, 3 * prices.highest) * prices.unit + prices.unit / 2
  })

  options = Options { tolerance: prices.tolerance, max_records, max_steps }
  start = meter.usage().cpu_time
  outcome = addup.reconcile(payments, bills, p => p, b => b, (_, _) => true, options)
  (meter.usage().cpu_time - start, outcome)
}
