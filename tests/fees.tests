// A daily fee of 100, tested by date. Payments are the left list, and a record is given as its day.
import addup { Match, Outcome, Positions }
import graph
import random

import ./matches { pair }

fn days(count: Size) -> List<Int> { List.filled_by(count, day => day) }

fn by_days(paid: Int, billed: Int) -> Int { (paid - billed).abs() }

// A pair may be at most `reach` days apart.
fn solve(payments: [Int], bills: [Int], reach: Int, cost: pure fn(Int, Int) -> Int) -> Outcome {
  addup.reconcile(
    payments,
    bills,
    _ => 100,
    _ => 100,
    (paid, billed) => (paid - billed).abs() <= reach,
    cost: cost,
  )
}

fn expect_all_contested(outcome: Outcome, count: Size) {
  expect outcome.is_finished() and outcome.cost_unfinished == Positions {}
  expect outcome.certain.is_empty() and outcome.contested.size == count
}

// There's a bill for each day from 0.
fn with_own_bills(payments: [Int]) -> List<Match> {
  List.filled_by(payments.size, at => Match { left: [at], right: [payments[at]] })
}

test "a daily fee that's tested by date prefers each day's own bill" {
  set_time_limit(120s)
  (count, reach) = each((25, 14), (365, 7))
  outcome = solve(days(count), days(count), reach, by_days)
  expect_all_contested(outcome, count)
  expect outcome.preferred == with_own_bills(days(count)) and outcome.leftovers == Positions {}
}

test "a daily fee with no cost finishes, and nothing is preferred" {
  set_time_limit(120s)
  (count, reach) = each((25, 14), (365, 7))
  outcome = solve(days(count), days(count), reach, addup.no_cost)
  expect_all_contested(outcome, count)
  expect outcome.preferred.is_empty() and outcome.leftovers == Positions {}
}

test "a year of daily fees has short rivals" {
  set_time_limit(120s)
  rivals = solve(days(365), days(365), 7, addup.no_cost).rivals
  expect rivals.size > 365 and rivals.all(rival => rival.instead_of.size <= 10)
}

test "if a day's payment is missing, its bill is left over" {
  set_time_limit(120s)
  payments = days(365).filter(day => day != 100)
  outcome = solve(payments, days(365), 7, by_days)
  expect_all_contested(outcome, 364)
  expect outcome.preferred == with_own_bills(payments)
  expect outcome.leftovers == Positions { right: [100] }
}

test "if a payment is accepted for the next day's bill, that day's payment prefers the one before" {
  outcome = addup.reconcile_accepting(
    days(25),
    days(25),
    _ => 100,
    _ => 100,
    (paid, billed) => (paid - billed).abs() <= 14,
    [pair(0, 1)],
    cost: by_days,
  )

  expect_all_contested(outcome, 24)
  expect outcome.accepted == [pair(0, 1)] and outcome.leftovers == Positions {}
  expect outcome.preferred == [pair(1, 0)] + with_own_bills(days(25))[2..]
}

test "payments that each fall between two bills are all undecided" {
  (payments, bills) = (days(25).map(at => 2 * at + 1), days(26).map(at => 2 * at))
  outcome = solve(payments, bills, 29, by_days)
  expect_all_contested(outcome, 25)
  expect outcome.preferred.is_empty()
  expect outcome.leftovers.left.is_empty() and outcome.leftovers.right.size == 1
  for each in outcome.contested {
    expect by_days(payments[each.left[0]], bills[each.right[0]]) == 1
    expect outcome.rivals.any(rival => rival.instead_of.has(each) and rival.extra_cost == 0)
  }
}

// The days of one list, on which the fee may be missing or come twice. They may be out of order.
fn some_days(count: Size, edit rng: random.Rng) -> List<Int> {
  (missing, doubled) = ([0.0, 0.03, 0.3][rng.below(3)], [0.0, 0.0, 0.2][rng.below(3)])
  var all = days(count).filter(_ => not rng.chance(missing))
  all += all.filter(_ => rng.chance(doubled))
  if rng.chance(0.5) { rng.shuffle(edit all) } else { all.sort() }
  all
}

// This is more than the days between the pairs of any reading.
const unmatched = 1_000_000

// Asks the Hungarian method how many pairs a reading can have, and then how few days they can add
// up to. No reading may have the `banned` match.
fn best(payments: [Int], bills: [Int], reach: Int, banned: Match? = none) -> (Int, Int) {
  costs = List.filled_by(payments.size * bills.size, at => {
    (l, r) = (at / bills.size, at % bills.size)
    gap = by_days(payments[l], bills[r])
    u32(if gap > reach or banned == (Match { left: [l], right: [r] }) { unmatched } else { gap })
  })

  var gaps = List<Int>()
  for l, column in graph.min_cost_assignment(payments.size, bills.size, costs) {
    if column is some(r) { gaps.push(costs[l * bills.size + r]) }
  }

  gaps.retain(gap => gap != unmatched)
  (gaps.size, gaps.sum())
}

test "a fee finishes with any window and any gaps, and agrees with the Hungarian method" (
  seed: u32,
) {
  set_time_limit(120s)
  var rng = random.new(seed)
  (count, reach) = (rng.between(20, 100), rng.between(1, [8, 60][rng.below(2)]))
  (payments, bills) = (some_days(count, edit rng), some_days(count, edit rng))
  (plain, priced) =
    (solve(payments, bills, reach, addup.no_cost), solve(payments, bills, reach, by_days))
  expect plain.is_finished() and priced.is_finished() and priced.cost_unfinished == Positions {}
  expect plain.certain == priced.certain

  (most, least) = best(payments, bills, reach)
  reading = priced.matches()
  expect plain.matches().size == most and reading.size == most
  expect reading.sum(each => by_days(payments[each.left[0]], bills[each.right[0]])) == least

  // The package checks that the others have rivals.
  var sure = priced.certain + priced.preferred
  rng.shuffle(edit sure)
  for each in sure.first_items(5) {
    without = best(payments, bills, reach, each)
    expect without != (most, least) and (without.0 < most) == priced.certain.has(each)
  }
}
