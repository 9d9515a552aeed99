// The examples of how a tolerance counts in a reading's score. Payments are the left list.
import addup { Match, Options, Outcome, Positions }
import random

import ./matches { pair }

// Any pair may match.
fn solve(payments: [Int], bills: [Int], tolerance: addup.Tolerance) -> Outcome {
  addup.reconcile(payments, bills, p => p, b => b, (_, _) => true, Options { tolerance })
}

test "bills that are paid a cent short and a cent over keep their own payments" {
  (payments, bills) = ([37_315, 68_690, 19_434, 50_808], [37_316, 68_689, 19_434, 50_808])
  expect solve(payments, bills, 1)
    == Outcome { certain: [pair(0, 0, -1), pair(1, 1, 1), pair(2, 2), pair(3, 3)] }
  expect solve(payments, bills, 0)
    == Outcome { certain: [Match { left: [0, 1], right: [0, 1] }, pair(2, 2), pair(3, 3)] }
}

test "two near matches beat an exact one that scores the same" {
  expect solve([10_000, 20_000], [10_001, 19_999, 30_000], 1)
    == Outcome { certain: [pair(0, 0, -1), pair(1, 1, 1)], leftovers: Positions { right: [2] } }
}

test "another match is worth the tolerance, and no more, in either sign" {
  sign = each(1, -1)
  payments = [100 * sign, 200 * sign]
  expect solve(payments, [300, 97, 198].map(bill => bill * sign), 5) == Outcome {
    certain: [pair(0, 1, 3 * sign), pair(1, 2, 2 * sign)],
    leftovers: Positions { right: [0] },
  }

  expect solve(payments, [300, 96, 198].map(bill => bill * sign), 5) == Outcome {
    certain: [Match { left: [0, 1], right: [0] }],
    leftovers: Positions { right: [1, 2] },
  }
}

// The choice only finishes if it sees that there can't be more matches than the shorter list
// allows.
test "paid bills finish quickly beside many unpaid ones, even with a wide tolerance" {
  var rng = random.new(each(1..5))
  bills = List.filled_by(80, _ => rng.between(1000, 100_000))
  (left, right) = each((bills[..20], bills[..]), (bills[..], bills[..20]))
  options = Options { tolerance: 100, max_records: 3, max_steps: 5_000_000 }
  outcome = addup.reconcile(left, right, l => l, r => r, (_, _) => true, options)
  expect outcome.is_finished() and outcome.matches().size == 20
}
