// The examples of choosing by cost. Payments are the left list.
import addup { Match, Options, Outcome, Positions, Rival }

import ./matches { pair }

data Entry { day: Int, cents: Int = 100, tenant: Int = 0 }

fn on_days(days: [Int]) -> List<Entry> { days.map(day => Entry { day }) }

fn by_days(payment: Entry, bill: Entry) -> Int { (payment.day - bill.day).abs() }

// Any pair may match.
fn solve(
  payments: [Entry],
  bills: [Entry],
  cost: pure fn(Entry, Entry) -> Int,
  options: Options = Options {},
) -> Outcome {
  addup.reconcile(payments, bills, p => p.cents, b => b.cents, (_, _) => true, options, cost)
}

fn extra_costs(outcome: Outcome) -> List<i128> {
  outcome.rivals.map(rival => rival.extra_cost).sorted()
}

// Nothing is certain or left to ask about, and the rivals cost this much more.
fn expect_preferred(outcome: Outcome, matches: List<Match>, extras: List<i128>) {
  expect outcome.matches() == matches and outcome.contested == matches
  expect outcome.preferred == matches and outcome.undecided().is_empty()
  expect extra_costs(outcome) == extras
  expect outcome.is_finished() and outcome.cost_unfinished == Positions {}
}

test "a payment prefers the nearest bill, or the oldest, as the cost says" {
  (payments, bills) = (on_days([32]), on_days([0, 30, 60]))
  expect_preferred(solve(payments, bills, by_days), [pair(0, 1)], [26, 30])
  expect_preferred(solve(payments, bills, (_, bill) => bill.day), [pair(0, 0)], [30, 60])
}

test "with no cost, nothing is preferred, and each rival costs 0 more" {
  outcome =
    addup.reconcile(on_days([32]), on_days([0, 30, 60]), p => p.cents, b => b.cents, (_, _) => true)
  expect outcome.contested.size == 1 and extra_costs(outcome) == [0, 0]
  expect outcome.preferred.is_empty() and outcome.undecided() == outcome.contested
}

test "a payment halfway between two bills is still to ask about" {
  outcome = solve(on_days([15, 92]), on_days([0, 30, 90]), by_days)
  (given, other) = if outcome.contested[0] == pair(0, 0) {
    (pair(0, 0), pair(0, 1))
  } else {
    (pair(0, 1), pair(0, 0))
  }

  expect outcome.contested == [given, pair(1, 2)]
  expect outcome.preferred == [pair(1, 2)] and outcome.undecided() == [given]
  expect outcome.rivals.has(Rival { instead_of: [given], matches: [other], extra_cost: 0 })
}

// Two payments and two bills, with the costs of A with X, A with Y, B with X and B with Y.
fn two_by_two(costs: [Int]) -> Outcome {
  solve(on_days([0, 1]), on_days([0, 1]), (payment, bill) => costs[2 * payment.day + bill.day])
}

test "a reading is judged as a whole, with negative costs and the largest ones" {
  expect_preferred(two_by_two([1, 2, 2, 10]), [pair(0, 1), pair(1, 0)], [7])
  expect_preferred(two_by_two([0, -5, 0, 0]), [pair(0, 1), pair(1, 0)], [5])

  (most, least) = (Int.max_value(), Int.min_value())
  expect_preferred(two_by_two([most, most, most, most - 1]), [pair(0, 0), pair(1, 1)], [1])
  expect_preferred(
    two_by_two([least, most, most, least]),
    [pair(0, 0), pair(1, 1)],
    [2 * (i128(most) - least)],
  )
}

test "a group costs the sum of its pairs" {
  payments = [Entry { day: 10, cents: 300 }]
  parts: List<Entry> = [Entry { day: 8, cents: 100 }, Entry { day: 6, cents: 200 }]
  expect_preferred(
    solve(payments, [Entry { day: 3, cents: 300 }] + parts, by_days),
    [Match { left: [0], right: [1, 2] }],
    [1],
  )
  expect_preferred(
    solve(payments, [Entry { day: 5, cents: 300 }] + parts, by_days),
    [pair(0, 0)],
    [1],
  )
}

test "a cost never makes up for a worse reading" {
  bills = [Entry { day: 1000 }, Entry { day: 0, cents: 99 }]
  expect solve(on_days([0]), bills, by_days, Options { tolerance: 1 })
    == Outcome { certain: [pair(0, 0)], leftovers: Positions { right: [1] } }
}

// Each has 36 monthly bills. One is never paid, and two are paid together.
fn tenants(count: Size, max_steps: Size, cost: pure fn(Entry, Entry) -> Int) -> Outcome {
  var payments = List<Entry>(), bills = List<Entry>()
  for tenant in 0..count {
    for day in 0..=1050 by 30 {
      bills.push(Entry { day, cents: 900, tenant })
      if day == 120 or day == 600 { continue }
      payments.push(Entry { day: day + 3, cents: if day == 150 { 1800 } else { 900 }, tenant })
    }
  }

  addup.reconcile(
    payments,
    bills,
    payment => payment.cents,
    bill => bill.cents,
    (payment, bill) => payment.tenant == bill.tenant and 0 <= payment.day - bill.day <= 90,
    Options { max_steps },
    cost,
  )
}

test "tenants' payments after an unpaid bill prefer their own months" {
  count = each(1, 50)
  var early = List<Match>(), late = List<Match>()
  for tenant in 0..count {
    (l, r) = (34 * tenant, 36 * tenant)
    for at in 0..4 { early.push(pair(l + at, r + at)) }
    early.push(Match { left: [l + 4], right: [r + 4, r + 5] })
    for at in 5..19 { early.push(pair(l + at, r + at + 1)) }
    for at in 19..34 { late.push(pair(l + at, r + at + 2)) }
  }

  outcome = tenants(count, Options {}.max_steps, by_days)
  expect (early.size, late.size) == (19 * count, 15 * count)
  expect outcome.certain == early
    and tenants(count, Options {}.max_steps, addup.no_cost).certain == early
  expect outcome.contested == late and outcome.preferred == late
  expect outcome.leftovers == Positions { right: List.filled_by(count, at => 36 * at + 20) }
}

// 200 payments and 216 bills of one amount, whose days are their numbers.
fn numbered(max_steps: Size, cost: pure fn(Entry, Entry) -> Int) -> Outcome {
  all = List.filled_by(216, at => Entry { day: at + 1 })
  solve(all[..200], all, cost, Options { max_steps })
}

fn by_products(payment: Entry, bill: Entry) -> Int { payment.day * bill.day }

test "two hundred equal payments all get their cheapest places" {
  set_time_limit(120s)
  outcome = numbered(Options {}.max_steps, by_products)
  expect outcome.preferred == List.filled_by(200, at => pair(at, 199 - at))
  expect outcome.contested == outcome.preferred and outcome.cost_unfinished == Positions {}
  expect outcome.leftovers == Positions { right: List.filled_by(16, at => 200 + at) }
}

test "if every pair costs the same, no match is preferred" {
  set_time_limit(120s)
  outcome = numbered(Options {}.max_steps, (_, _) => 7)
  expect outcome.contested.size == 200 and outcome.preferred.is_empty()
  expect outcome.rivals.all(rival => rival.extra_cost == 0 and rival.instead_of.size <= 2)
  expect outcome.is_finished() and outcome.cost_unfinished == Positions {}
}

// Returns how many of the limits let the search finish, but not the choice by cost.
fn expect_honest_at(
  limits: [Size],
  priced: fn(Size) -> Outcome,
  plain: fn(Size) -> Outcome,
) -> Int {
  whole = priced(Options {}.max_steps)
  limits.count(max_steps => {
    (outcome, without) = (priced(max_steps), plain(max_steps))
    expect outcome.certain == without.certain and outcome.unconfirmed == without.unconfirmed
    expect outcome.unfinished == without.unfinished
    expect outcome.preferred.all(each => whole.preferred.has(each))
    for each in outcome.undecided() {
      expect each.left.all(l => outcome.cost_unfinished.left.has(l))
      expect each.right.all(r => outcome.cost_unfinished.right.has(r))
    }

    outcome.is_finished() and outcome.cost_unfinished != Positions {}
  })
}

// This choice takes fewer steps than the search before it, so it's the search that's cut short.
test "at any limit, a tenant's cost changes nothing else, and prefers nothing wrongly" {
  set_time_limit(120s)
  limits: List<Size> = List.filled_by(60, at => 3000 * at) + [1_000_000, Options {}.max_steps]
  _ = expect_honest_at(
    limits,
    steps => tenants(1, steps, by_days),
    steps => tenants(1, steps, addup.no_cost),
  )
}

test "a choice among two hundred equal payments says so if it's cut short" {
  set_time_limit(120s)
  limits: List<Size> = [
    0,
    1000,
    1_000_000,
    20_000_000,
    25_000_000,
    40_000_000,
    60_000_000,
    Options {}.max_steps,
  ]
  expect expect_honest_at(
    limits,
    steps => numbered(steps, by_products),
    steps => numbered(steps, addup.no_cost),
  ) > 0
}

test "one customer's hard ties don't spoil another's" {
  hard = List.filled_by(30, at => Entry { day: at + 1, tenant: 1 })
  outcome = addup.reconcile(
    on_days([32]) + hard,
    on_days([0, 30, 60]) + hard,
    payment => payment.cents,
    bill => bill.cents,
    (payment, bill) => payment.tenant == bill.tenant,
    Options { max_steps: 480_000 },
    (payment, bill) => if payment.tenant == 0 {
      by_days(payment, bill)
    } else {
      by_products(payment, bill)
    },
  )

  expect outcome.is_finished() and outcome.contested.size == 31
  expect outcome.preferred == [pair(0, 1)]
  expect outcome.cost_unfinished
    == Positions { left: List.filled_by(30, at => at + 1), right: List.filled_by(30, at => at + 3) }
}
