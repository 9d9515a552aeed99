// The examples of a daily fee of 100. Payments are the left list, and a record is given as its day.
import addup { Match, Outcome, Positions }

fn days(count: Size) -> List<Int> { List.filled_by(count, day => day) }

fn by_days(paid: Int, billed: Int) -> Int { (paid - billed).abs() }

// A pair may be at most `reach` days apart.
fn solve(payments: [Int], bills: [Int], reach: Int, cost: pure fn(Int, Int) -> Int) -> Outcome {
  addup.reconcile(
    payments,
    bills,
    _ => 100,
    _ => 100,
    (paid, billed) => (paid - billed).abs() <= reach,
    cost: cost,
  )
}

fn expect_all_contested(outcome: Outcome, count: Size) {
  expect outcome.is_finished() and outcome.cost_unfinished == Positions {}
  expect outcome.certain.is_empty() and outcome.contested.size == count
}

// There's a bill for each day from 0.
fn with_own_bills(payments: [Int]) -> List<Match> {
  List.filled_by(payments.size, at => Match { left: [at], right: [payments[at]] })
}

test "a daily fee that's tested by date prefers each day's own bill" {
  set_time_limit(120s)
  (count, reach) = each((25, 14), (365, 7))
  outcome = solve(days(count), days(count), reach, by_days)
  expect_all_contested(outcome, count)
  expect outcome.preferred == with_own_bills(days(count)) and outcome.leftovers == Positions {}
}

test "with no cost, it finishes too, and nothing is preferred" {
  set_time_limit(120s)
  (count, reach) = each((25, 14), (365, 7))
  outcome = solve(days(count), days(count), reach, addup.no_cost)
  expect_all_contested(outcome, count)
  expect outcome.preferred.is_empty() and outcome.leftovers == Positions {}
}

test "if a day's payment is missing, its bill is left over" {
  set_time_limit(120s)
  payments = days(365).filter(day => day != 100)
  outcome = solve(payments, days(365), 7, by_days)
  expect_all_contested(outcome, 364)
  expect outcome.preferred == with_own_bills(payments)
  expect outcome.leftovers == Positions { right: [100] }
}
