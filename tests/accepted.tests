// The examples of accepting matches. Payments are the left list.
import addup { Match, Options, Outcome, Positions, Refusal, Rival }

import ./matches { pair }

// Any pair may match.
fn solve(
  payments: [Int],
  bills: [Int],
  accepted: [Match],
  options: Options = Options {},
) -> Outcome {
  addup.reconcile_accepting(payments, bills, p => p, b => b, (_, _) => true, accepted, options)
}

test "accepting one of two tied matches makes the other certain" {
  outcome = solve([100, 100], [100, 100], [pair(0, 1)])
  expect outcome == Outcome { accepted: [pair(0, 1)], certain: [pair(1, 0)] }
  expect outcome.matches() == [pair(0, 1), pair(1, 0)]
}

test "an accepted match needn't be in any best reading, or in order" {
  (payments, bills) = ([300, 100], [100, 200, 300])
  expect solve(payments, bills, []).certain == [pair(0, 2), pair(1, 0)]

  outcome = solve(payments, bills, [Match { left: [0], right: [1, 0] }])
  expect outcome.is_finished()
    and outcome == Outcome {
      accepted: [Match { left: [0], right: [0, 1] }],
      leftovers: Positions { left: [1], right: [2] },
    }
}

test "an accepted match has its difference, and the others keep their own positions" {
  outcome = solve([100, 50], [100, 99, 50, 50], [pair(0, 1)], Options { tolerance: 1 })
  (given, other) = if outcome.contested == [pair(1, 2)] { (2, 3) } else { (3, 2) }
  expect outcome == Outcome {
    accepted: [Match { left: [0], right: [1], difference: 1 }],
    contested: [pair(1, given)],
    leftovers: Positions { right: [0, other] },
    rivals: [Rival { instead_of: [pair(1, given)], matches: [pair(1, other)] }],
  }
}

// Each record is of 100, and is given as its day.
fn by_days(payments: [Int], bills: [Int], accepted: [Match]) -> Outcome {
  addup.reconcile_accepting(
    payments,
    bills,
    _ => 100,
    _ => 100,
    (_, _) => true,
    accepted,
    cost: (paid, billed) => (paid - billed).abs(),
  )
}

test "what's preferred is judged among the other records" {
  (payments, bills) = ([15, 32], [0, 30, 60])
  expect by_days(payments, bills, []).preferred == [pair(0, 0), pair(1, 1)]
  expect by_days(payments, bills, [pair(0, 1)]) == Outcome {
    accepted: [pair(0, 1)],
    contested: [pair(1, 2)],
    preferred: [pair(1, 2)],
    leftovers: Positions { right: [0] },
    rivals: [Rival { instead_of: [pair(1, 2)], matches: [pair(1, 0)], extra_cost: 4 }],
  }
}

test "accepted matches take no steps" {
  (payments, bills, no_steps) = ([300, 70], [100, 200, 70], Options { max_steps: 0 })
  first = Match { left: [0], right: [0, 1] }
  expect solve(payments, bills, [first], no_steps) == Outcome {
    accepted: [first],
    unconfirmed: [pair(1, 2)],
    unfinished: Positions { left: [1], right: [2] },
  }

  both = solve(payments, bills, [pair(1, 2), first], no_steps)
  expect both.is_finished() and both == Outcome { accepted: [first, pair(1, 2)] }
}

test "an accepted match is kept whole, even if it could be split" {
  whole = Match { left: [0, 1], right: [0, 1] }
  expect solve([100, 200], [100, 200], [whole]) == Outcome { accepted: [whole] }
}

test "two near matches that are accepted as one stay whole, and the others are certain" {
  (payments, bills) = ([37_315, 68_690, 19_434, 50_808], [37_316, 68_689, 19_434, 50_808])
  whole = Match { left: [0, 1], right: [0, 1], difference: 0 }
  expect solve(payments, bills, [whole], Options { tolerance: 1 })
    == Outcome { accepted: [whole], certain: [pair(2, 2), pair(3, 3)] }
}

test "the last of two hundred equal payments is contested among the bills that remain" {
  accepted = List.filled_by(199, at => pair(at, at + 1))
  outcome = solve(List.filled(200, 100), List.filled(216, 100), accepted)
  (free, given) = ([0] + List.filled_by(16, at => Size(200 + at)), outcome.contested[0].right[0])
  spare = free.filter(r => r != given)
  expect outcome.accepted == accepted and outcome.matches() == accepted + outcome.contested
  expect outcome.contested == [pair(199, given)] and free.has(given)
  expect outcome.leftovers == Positions { right: spare }
  expect outcome.rivals.sorted_by(rival => rival.matches[0].right[0])
    == spare.map(r => Rival { instead_of: outcome.contested, matches: [pair(199, r)] })
}

test "a rival's matches can be accepted just as they're given" {
  (payments, bills) = ([100, 60], [100, 60, 60, 40])
  for rival in solve(payments, bills, []).rivals {
    expect solve(payments, bills, rival.matches).accepted == rival.matches
  }
}

test "a remittance note that doesn't add up is refused, until the tolerance allows it" {
  (payments, bills, notes) = ([50, 95], [50, 100], [pair(0, 0), pair(1, 1)])
  expect solve(payments, bills, notes) fails Refusal { at: 1, reason: :outside_tolerance }
  expect solve(payments, bills, notes, Options { tolerance: 5 }).accepted[1].difference == -5
}
