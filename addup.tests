import random

import ./tests/matches { pair }

fn of_amounts(left: [Int], right: [Int], options: Options = Options {}) -> Outcome {
  reconcile(left, right, amount => amount, amount => amount, (_, _) => true, options)
}

test "one delivery covers three orders" {
  expect of_amounts([60], [10, 7, 20, 30]) == Outcome {
    certain: [Match { left: [0], right: [0, 2, 3] }],
    leftovers: Positions { right: [1] },
  }
}

test "two payments settle five bills, and five settle two" {
  (two, five) = ([1500, 1607], [101, 202, 401, 801, 1602])
  expect of_amounts(two, five).certain == [Match { left: [0, 1], right: [0, 1, 2, 3, 4] }]
  expect of_amounts(five, two).certain == [Match { left: [0, 1, 2, 3, 4], right: [0, 1] }]
  expect of_amounts(two, five, Options { max_records: 6 }).matches().is_empty()
}

test "a caller can allow a match of eleven records" {
  options = Options { max_right: 10, max_records: 11 }
  expect of_amounts([1023], List.filled_by(10, at => 1 << at), options).certain[0].right.size == 10
}

test "empty lists give an empty outcome, or only leftovers" {
  expect of_amounts([], []) == Outcome {}
  expect of_amounts([4, 0], []) == Outcome { leftovers: Positions { left: [0, 1] } }
}

test "totals may differ by the tolerance, and no more" {
  options = Options { tolerance: 2 }
  expect of_amounts([100], [98], options).certain
    == [Match { left: [0], right: [0], difference: 2 }]
  expect of_amounts([100], [60, 42], options).certain[0].difference == -2
  expect of_amounts([100], [97, 103], options).matches().is_empty()
}

test "an exact match is certain beside near ones" {
  outcome = of_amounts([100], [99, 101, 100], Options { tolerance: 1 })
  expect outcome.certain == [Match { left: [0], right: [2] }]
}

test "of two bills that are as near, the larger explains more, in either sign" {
  sign = each(1, -1)
  expect of_amounts([100 * sign], [99 * sign, 101 * sign], Options { tolerance: 1 })
    == Outcome { certain: [pair(0, 1, -sign)], leftovers: Positions { right: [0] } }
}

test "a record of zero is only matched one to one" {
  expect of_amounts([0, 50], [50, 0]) == Outcome { certain: [pair(0, 1), pair(1, 0)] }
  expect of_amounts([0], [30, -30]) == Outcome { leftovers: Positions { left: [0], right: [0, 1] } }
  expect_tie(of_amounts([0], [0, 0]), [pair(0, 0)], [pair(0, 1)])
}

test "each list has its own limit on a match's records" {
  expect of_amounts([10, 20, 30], [60], Options { max_left: 3, max_right: 1 })
    == Outcome { certain: [Match { left: [0, 1, 2], right: [0] }] }
  expect of_amounts([10, 20, 30], [60], Options { max_left: 2, max_right: 5 })
    == Outcome { leftovers: Positions { left: [0, 1, 2], right: [0] } }
}

test "a credit note counts against the bills that it's grouped with" {
  expect of_amounts([70], [100, -30]).certain == [Match { left: [0], right: [0, 1] }]
}

// Each of the first `count` left records, with the right one at the same position.
fn first_pairs(count: Size) -> List<Match> {
  List.filled_by(count, at => Match { left: [at], right: [at] })
}

test "a voided bill and its credit note are left over, beside exact matches" {
  paid = [100, 250, 420]
  expect of_amounts(paid, paid + [70, -70])
    == Outcome { certain: first_pairs(3), leftovers: Positions { right: [3, 4] } }
  expect of_amounts(paid, paid + [30, 40, -70])
    == Outcome { certain: first_pairs(3), leftovers: Positions { right: [3, 4, 5] } }
}

test "a payment and its reversal are left over, beside exact matches" {
  expect of_amounts([100, 250, 420, 70, -70], [100, 250, 420])
    == Outcome { certain: first_pairs(3), leftovers: Positions { left: [3, 4] } }
}

// Hundreds of groups agree by chance here. The choice only finishes if it sees from the start that
// the negative amounts can't be explained.
test "twenty exactly paid bills finish quickly, beside voided ones or with credit notes" {
  var rng = random.new(1)
  paid = List.filled_by(20, _ => rng.between(1000, 5000))
  bills = each(paid + [1777, -1777], paid[2..] + [paid[0] + 611, -611, paid[1] + 937, -937])
  (left, right) = each((paid, bills), (bills, paid))
  outcome = of_amounts(left, right, Options { max_steps: 20_000_000 })
  expect outcome.is_finished() and outcome.matches().size == 20
}

// README.md gives this limit.
test "a voided bill and a reversed payment can agree by chance" {
  expect of_amounts([100, 40, -40], [100, 140, -140]).certain
    == [Match { left: [0, 1], right: [1] }, Match { left: [2], right: [0, 2] }]
}

// All of one reading is contested, and the other is its only rival.
fn expect_tie(outcome: Outcome, a: List<Match>, b: List<Match>) {
  expect outcome.is_finished() and outcome.certain.is_empty()
  (returned, other) = if outcome.contested == a { (a, b) } else { (b, a) }
  expect outcome.contested == returned
  expect outcome.rivals == [Rival { instead_of: returned, matches: other }]
}

test "a reading that uses a voided bill can tie with the plain one" {
  expect_tie(of_amounts([100, 250], [100, 250, 150, -150]), first_pairs(2), [
    Match { left: [0], right: [1, 3] },
    Match { left: [1], right: [0, 2] },
  ])
}

test "a bill less a credit note explains as much as one bill of their total" {
  netted = Match { left: [0], right: [0, 1] }
  expect of_amounts([100], [250, -150]) == Outcome { certain: [netted] }
  expect_tie(of_amounts([100], [250, -150, 100]), [netted], [Match { left: [0], right: [2] }])
}

test "a credit note doesn't draw a bill away from the payment that explains all of it" {
  expect of_amounts([300, 500], [500, -200]) == Outcome {
    certain: [Match { left: [1], right: [0] }],
    leftovers: Positions { left: [0], right: [1] },
  }
}

test "a match explains the smaller of its totals, without their signs" {
  expect of_amounts([-100], [-250, 151, -100], Options { tolerance: 2 }) == Outcome {
    certain: [Match { left: [0], right: [2] }],
    leftovers: Positions { right: [0, 1] },
  }
}

test "a match explains nothing if a total is zero or the signs differ, so the nearest wins" {
  options = Options { tolerance: 5, max_records: 2 }
  expect of_amounts([2], [0, -3], options).certain
    == [Match { left: [0], right: [0], difference: 2 }]
  expect of_amounts([2], [-1, -3], options).certain
    == [Match { left: [0], right: [0], difference: 3 }]
}

test "a payment that fits one bill or two others is contested" {
  outcome = of_amounts([100, 7], [100, 60, 40, 7])
  (one, two) = (Match { left: [0], right: [0] }, Match { left: [0], right: [1, 2] })
  expect outcome.certain == [Match { left: [1], right: [3] }]
  expect outcome.contested.size == 1 and outcome.rivals.size == 1
  expect outcome.rivals[0].instead_of == outcome.contested
  expect Set.of(outcome.contested + outcome.rivals[0].matches) == Set.of([one, two])
}

test "a match is certain if its alternative would leave another record unexplained" {
  expect of_amounts([100, 60], [100, 60, 40]).certain
    == [Match { left: [0], right: [0] }, Match { left: [1], right: [1] }]
}

data Entry { customer: Text, cents: Int }

test "the caller's test keeps records apart" {
  payments: List<Entry> = [Entry { customer: "Ann", cents: 50 }]
  bills: List<(Text, Int)> = [("Bo", 50), ("Ann", 20), ("Bo", 30), ("Ann", 30)]
  outcome = reconcile(
    payments,
    bills,
    payment => payment.cents,
    bill => bill.1,
    (payment, bill) => payment.customer == bill.0,
  )

  expect outcome.certain == [Match { left: [0], right: [1, 3] }]
}

// Payments of 30 on day 0 and 70 on `day`, for a bill of 100 on day 10.
fn with_second_payment_on(day: Int) -> Outcome {
  (payments, bills) = ([(30, 0), (70, day)], [(100, 10)])
  reconcile(payments, bills, p => p.0, b => b.0, (p, b) => (p.1 - b.1).abs() <= 10)
}

test "each payment of a match is tested with the bill, and not with the other payments" {
  expect with_second_payment_on(20) == Outcome { certain: [Match { left: [0, 1], right: [0] }] }
  expect with_second_payment_on(21) == Outcome { leftovers: Positions { left: [0, 1], right: [0] } }
}

test "the largest amounts and limits neither overflow nor wrap around" {
  (most, least) = (Int.max_value(), Int.min_value())
  expect of_amounts([most, most], [-2]).matches().is_empty()
  expect of_amounts([most, most - 3], [most - 1, most - 2]).certain.size == 1
  expect of_amounts([least], [least]).certain.size == 1
  expect of_amounts([least], [0], Options { tolerance: most }).matches().is_empty()

  options = Options { tolerance: most, max_left: most, max_right: most, max_records: most }
  expect of_amounts([most], [0], options).certain[0].difference == most
  expect of_amounts([most, least, 1], [least, most, -1], options).is_finished()
}

test "with no steps at all, records are still paired, exact amounts first" {
  outcome = of_amounts([100, 101, 7], [101, 99, 3, 4], Options { tolerance: 1, max_steps: 0 })
  expect outcome == Outcome {
    unconfirmed: [Match { left: [0], right: [1], difference: 1 }, Match { left: [1], right: [0] }],
    leftovers: Positions { left: [2], right: [2, 3] },
    unfinished: Positions { left: [0, 1, 2], right: [0, 1, 2, 3] },
  }
}

test "a cluster that's too large to finish still gets its small groups, as unconfirmed" {
  shared = List.filled_by(40, at => 1000 + 37 * at * at)
  outcome = of_amounts(shared + [60], shared + [10, 20, 30], Options { max_steps: 20_000 })
  expect outcome.unconfirmed.size == 41 and outcome.leftovers == Positions {}
  expect outcome.certain.is_empty() and not outcome.is_finished()
}

test "a hard cluster doesn't spoil an easy one" {
  amounts = List.filled_by(40, at => 1000 + 37 * at * at) + [-5]
  outcome = reconcile(
    amounts,
    amounts,
    amount => amount,
    amount => amount,
    (a, b) => a.sign() == b.sign(),
    Options { max_steps: 20_000 },
  )

  expect outcome.certain == [Match { left: [40], right: [40] }]
  expect outcome.unconfirmed.size == 40 and outcome.unfinished.left.size == 40
}

test "a hundred equal payments for as many equal bills are all contested, and that's quick" {
  outcome =
    of_amounts(List.filled(100, 999), List.filled(100, 999), Options { max_steps: 9_000_000 })
  expect outcome.is_finished() and outcome.contested.size == 100
}

test "equal bills in one match don't make it contested, but a spare one does" {
  expect of_amounts([30], [10, 10, 10]).certain == [Match { left: [0], right: [0, 1, 2] }]
  outcome = of_amounts([30], [10, 10, 10, 10])
  expect outcome.contested.size == 1 and outcome.leftovers.right.size == 1
  expect outcome.rivals.all(rival => rival.matches[0].right.has(outcome.leftovers.right[0]))
}

fn matches_in_rivals(outcome: Outcome) -> Int {
  outcome.rivals.sum(rival => rival.instead_of.size + rival.matches.size)
}

// A step is about a byte, and a match takes more than this.
const bytes_in_a_match = 100

test "equal payments with spare bills finish, and their rivals fit the limit" {
  max_steps = 6_000_000
  outcome = of_amounts(List.filled(40, 100), List.filled(240, 100), Options { max_steps })
  expect outcome.is_finished() and outcome.contested.size == 40
  expect matches_in_rivals(outcome) * bytes_in_a_match <= max_steps / 10
}

// A payment and a bill of 100 on each day, and then some spare bills. A payment may settle a bill
// from `before` days before it to `after` days after.
fn daily(days: Size, spare: Size, before: Int, after: Int, max_steps: Steps) -> Outcome {
  bills = List.filled_by(days + spare, day => day)
  reconcile(
    bills[..days],
    bills,
    _ => 100,
    _ => 100,
    (paid, billed) => -before <= billed - paid <= after,
    Options { max_steps },
  )
}

test "a year of equal daily payments has short rivals" {
  outcome = daily(365, 0, 3, 3, 20_000_000)
  expect outcome.is_finished() and outcome.contested.size == 365
  expect outcome.rivals.all(rival => rival.instead_of.size <= 10)
}

test "a chain whose matches can all move along has a few long rivals, and not one of each length" {
  (spare, before, after) = each((1, 0, 1), (3, 0, 1), (3, 0, 2), (1, 1, 1))
  outcome = daily(300, spare, before, after, 5_000_000)
  expect outcome.is_finished() and outcome.contested.size == 300
  expect matches_in_rivals(outcome) <= 20 * 300
}

test "a match that twins put in doubt still shows its other rivals" {
  outcome = of_amounts([100, 100], [100, 100, 60, 40, 70, 30])
  shown = outcome.contested + outcome.rivals.flat_map(rival => rival.matches)
  expect Set.of(shown.map(each => each.right)).keys().sorted() == [[0], [1], [2, 3], [4, 5]]
}

test "a payment that thousands of groups fit has twenty rivals, for each customer" {
  set_time_limit(120s)
  customers = each(1, 50)
  outcome = reconcile(
    List.filled_by(customers, at => at),
    List.filled_by(customers * 40, at => at),
    _ => 6000,
    bill => 100 * (bill % 40 + 1),
    (payer, bill) => payer == bill / 40,
  )

  expect outcome.is_finished() and outcome.certain.is_empty()
  expect outcome.contested.size == customers and outcome.rivals.size == 20 * customers
  for each in outcome.contested {
    expect Set.of(outcome.rivals.filter(rival => rival.instead_of == [each])).size == 20
  }
}

test "a payment that six equal bills fit has a rival for each other bill" {
  outcome = of_amounts([100], List.filled(6, 100))
  expect outcome.contested.size == 1 and outcome.rivals.size == 5
  shown = outcome.contested + outcome.rivals.flat_map(rival => rival.matches)
  expect shown.flat_map(each => each.right).sorted() == [0, 1, 2, 3, 4, 5]
}

test "equal bills give no more than twenty rivals" {
  expect of_amounts([100], List.filled(each(21, 22, 500), 100)).rivals.size == 20
}

test "a rival among equal payments and bills changes two matches at most" {
  (left, right) = (List.filled(10, 100), List.filled(12, 100))
  outcome =
    each(of_amounts(left, right), of_amounts(right, left), of_amounts(left, right + [60, 40]))
  expect outcome.contested.size == 10
  expect outcome.rivals.all(rival => rival.instead_of.size <= 2)
}

// The best pass that fits this limit leaves a pair over.
test "a choice that's cut short still matches the pairs that it has room for" {
  left = [-10, -46, 31, 44, -40, -21, -45, -44, -34, -46, -25, 46, 3, -32, 36, -28, 23, -2, -40]
  right = [33, -20, 29, -13, -1, 32, -1, 32]
  outcome = of_amounts(left, right, Options { tolerance: 4, max_records: 4, max_steps: 1_120_000 })
  spare = outcome.leftovers
  expect not outcome.is_finished()
  expect spare.left.all(l => spare.right.all(r => (left[l] - right[r]).abs() > 4))
}
