import ./tests/matches { pair }

test "leftovers are what isn't matched, unless a position is repeated or doesn't exist" {
  expect leftovers(4, [2, 0]) == [1, 3]
  expect leftovers(4, [2, 0, 2]) is none and leftovers(4, [4]) is none
}

test "wrong totals don't pass" {
  (left, right) = ([100], [60, 42])
  good = Match { left: [0], right: [0, 1], difference: -2 }
  expect check_totals(good, left, right, 2)
  expect not check_totals(good, left, right, 1)
  expect not check_totals(Match { ..good, difference: 0 }, left, right, 2)
  expect not check_totals(Match { ..good, right: [0, 1, 2] }, left, right, 2)
  expect not check_totals(Match { ..good, left: [1] }, left, right, 2)
  expect not check_totals(Match { left: [0], right: [], difference: 100 }, left, right, 100)
}

test "a group that's too large doesn't pass" {
  two_for_three = Match { left: [0, 1], right: [0, 1, 2] }
  expect check_sizes(two_for_three, Options { max_left: 2, max_right: 3, max_records: 5 })
  expect not check_sizes(two_for_three, Options { max_left: 1 })
  expect not check_sizes(two_for_three, Options { max_right: 2 })
  expect not check_sizes(two_for_three, Options { max_records: 4 })
}

test "one pair that the caller's test keeps apart is enough to refuse a match or a rival" {
  matches = [Match { left: [0], right: [0] }, Match { left: [1], right: [1, 2] }]
  found = each(
    Outcome { accepted: matches },
    Outcome { certain: matches },
    Outcome { contested: matches },
    Outcome { unconfirmed: matches },
    Outcome { rivals: [Rival { instead_of: [], matches }] },
  )

  expect check_links(found, (l, r) => (l, r) != (0, 2))
  expect not check_links(found, (l, r) => (l, r) != (1, 2))
}

// One match of each kind. The contested one could have had the right record 3.
const mixed = Outcome {
  certain: [pair(0, 0)],
  contested: [pair(1, 1)],
  unconfirmed: [pair(2, 2)],
  leftovers: Positions { left: [4], right: [3] },
  rivals: [Rival { instead_of: [pair(1, 1)], matches: [pair(1, 3)] }],
  unfinished: Positions { left: [2], right: [2] },
}

fn can_book(instead_of: [Match], matches: [Match]) -> Bool {
  check_rivals(Outcome { ..mixed, rivals: mixed.rivals + [Rival { instead_of, matches }] })
}

test "a rival may use what it frees and what's left over, each once" {
  expect can_book([pair(1, 1)], [pair(4, 1)]) and can_book([pair(1, 1)], [pair(4, 3)])
  expect not can_book([pair(1, 1)], [each(pair(1, 0), pair(0, 1), pair(1, 2), pair(3, 1))])
  expect not can_book([pair(1, 1)], [pair(1, 3), pair(4, 3)])
}

test "a rival has to replace contested matches, each once, with different ones" {
  expect not can_book([pair(0, 0)], [pair(0, 3)]) and not can_book([pair(2, 2)], [pair(2, 3)])
  expect not can_book([], [pair(4, 3)])
  expect not can_book([pair(1, 1)], [pair(1, 1)])
  expect not can_book([pair(1, 1), pair(1, 1)], [pair(1, 3), pair(4, 1)])
}

test "a rival that differs in amount, in number or in differences isn't equally good" {
  (left, right) = ([10, 9, -10, 20], [10, 11, -10, 20, 10])
  expect check_equally_good([pair(0, 0)], [each(pair(0, 4), pair(2, 2))], left, right)
  expect not check_equally_good([pair(0, 0)], [pair(3, 3)], left, right)
  expect not check_equally_good([pair(0, 0), pair(2, 2)], [pair(3, 3)], left, right)
  expect not check_equally_good([pair(0, 0)], [pair(1, 1, -2)], left, right)
  expect not check_equally_good([pair(0, 0)], [pair(0, 1, -1)], left, right)
}

test "a rival is judged by what it explains, and not by the amounts that it uses up" {
  (left, right) = ([300, 500], [500, -200, 300])
  netted = Match { left: [0], right: [0, 1] }
  expect check_equally_good([netted], [pair(0, 2)], left, right)
  expect not check_equally_good([netted], [pair(1, 0)], left, right)
}

test "only an unconfirmed match may have an unfinished record, and all of its own are" {
  expect check_unfinished(mixed)
  wrong: List<List<Size>> = [[2, 0], [2, 1], []]
  for records in wrong {
    expect not check_unfinished(Outcome {
      ..mixed,
      unfinished: Positions { left: records, right: [2] },
    })

    expect not check_unfinished(Outcome {
      ..mixed,
      unfinished: Positions { left: [2], right: records },
    })
  }
}

test "a contested match needs a rival" {
  expect check_contested([pair(1, 1)], mixed.rivals)
  expect not check_contested([pair(1, 1), pair(1, 3)], mixed.rivals)
}

test "a leftover is a stand-in if it has the same amount and may join the match" {
  (matches, right) = ([Match { left: [0], right: [0, 1] }], [60, 40, 41, 40])
  expect not check_no_stand_ins(matches, [2, 3], right, m => m.right, (_, _) => true)
  expect check_no_stand_ins(matches, [2], right, m => m.right, (_, _) => true)
  expect check_no_stand_ins(matches, [2, 3], right, m => m.right, (other, _) => other != 3)
}

// Any pair may match, at no cost, unless its bill is of `barred`.
fn audited(found: Outcome, barred: Int = 0) -> Outcome {
  (left, right) = ([7, 5, 9], [7, 5, 9, 5, 6])
  check_all(
    found,
    left,
    right,
    l => l,
    r => r,
    (_, r) => r != barred,
    Options { tolerance: 1 },
    (_, _) => 0,
  )
}

fn with_rival(other: Match) -> Outcome {
  Outcome { ..mixed, rivals: [Rival { instead_of: [pair(1, 1)], matches: [other] }] }
}

test "a good answer only gains its leftovers, and each kind of bad one is refused" {
  expect audited(mixed) == Outcome { ..mixed, leftovers: Positions { right: [3, 4] } }
  expect audited(Outcome { ..mixed, certain: [pair(1, 1)] }) fails :record_used_twice
  expect audited(Outcome { ..mixed, certain: [pair(0, 4)] }) fails :bad_match
  expect audited(with_rival(pair(1, 4))) fails :bad_match
  expect audited(with_rival(pair(0, 0))) fails :unusable_rival
  expect audited(with_rival(pair(1, 4, -1))) fails :unequal_rival
  expect audited(Outcome { ..mixed, rivals: [] }) fails :missing_rival
  expect audited(Outcome { ..mixed, unfinished: Positions {} }) fails :wrong_finish
}

test "an answer that's at odds with the test, the costs or the leftovers is refused" {
  dearer = [Rival { ..mixed.rivals[0], extra_cost: 1 }]
  expect audited(mixed, barred: 9) fails :kept_apart
  expect audited(Outcome { ..mixed, rivals: dearer }) fails :wrong_extra_cost
  expect audited(Outcome { ..mixed, preferred: mixed.contested }) fails :wrongly_preferred
  expect audited(Outcome { certain: [pair(0, 0), pair(1, 1), pair(2, 2)] }) fails :wrongly_certain
  expect audited(Outcome { ..mixed, unconfirmed: [] }) fails :missed_pair
}

test "an answer with a cheaper rival is refused" {
  found = Outcome {
    contested: [pair(0, 1)],
    rivals: [Rival { instead_of: [pair(0, 1)], matches: [pair(0, 0)], extra_cost: -1 }],
  }

  expect check_all(
    found,
    [0],
    [0, 1],
    _ => 5,
    _ => 5,
    (_, _) => true,
    Options {},
    (_, r) => r,
  ) fails :unsettled_cost
}

fn accepting(each: Match) -> Outcome { Outcome { ..mixed, accepted: [each], certain: [] } }

test "an accepted match is part of the reading, and is held to the same rules" {
  expect audited(accepting(pair(0, 0))).leftovers == Positions { right: [3, 4] }
  expect audited(accepting(pair(1, 1))) fails :record_used_twice
  expect audited(accepting(pair(0, 3, 2))) fails :bad_match
}

test "an accepted match has no rival, and no record that ran out of steps" {
  good = accepting(pair(0, 0))
  named = each(Positions { left: [0, 2], right: [2] }, Positions { left: [2], right: [0, 2] })
  expect audited(Outcome { ..good, unfinished: named }) fails :accepted_in_doubt
  expect audited(Outcome { ..good, cost_unfinished: named }) fails :accepted_in_doubt
  expect not check_accepted(Outcome { ..good, accepted: good.contested })
}

test "twenty rivals for a contested match pass, and no more" {
  expect audited(Outcome { ..mixed, rivals: List.filled(20, mixed.rivals[0]) }) succeeds
  expect audited(Outcome {
    ..mixed,
    rivals: List.filled(21, mixed.rivals[0]),
  }) fails :too_many_rivals
}

test "a rival's extra cost has to be exact, and counts each pair of a group" {
  rival = Rival { instead_of: [pair(0, 0)], matches: [Match { left: [0, 1], right: [1, 2] }] }
  (records, exact) = (List.filled(3, Int.max_value()), 3 * i128(Int.max_value()))
  extra_cost = each(exact, exact - 1, exact + 1, -exact, 0)
  expect check_extra_costs([Rival { ..rival, extra_cost }], records, records, (l, _) => l)
    == (extra_cost == exact)
}

fn costing(extra_cost: i128, preferred: [Match], named: Positions = Positions {}) -> Outcome {
  Outcome {
    ..mixed,
    preferred,
    cost_unfinished: named,
    rivals: [Rival { ..mixed.rivals[0], extra_cost }],
  }
}

const cut_short = Positions { left: [1], right: [1, 3] }

test "a preferred match has to be contested, settled, and cheaper than its rivals" {
  expect check_preferred(costing(1, [pair(1, 1)]))
  expect not check_preferred(costing(each(0, -1), [pair(1, 1)]))
  expect not check_preferred(costing(1, [each(pair(0, 0), pair(2, 2))]))
  expect not check_preferred(costing(1, [pair(1, 1)], cut_short))
}

test "a cheaper rival, or an undecided match with no tie, needs its records named" {
  expect check_settled(costing(0, [])) and check_settled(costing(1, [pair(1, 1)]))
  extra_cost = each(1, -1)
  expect check_settled(costing(extra_cost, [], cut_short))
  expect not check_settled(costing(extra_cost, [], each(Positions {}, Positions { left: [1] })))
  expect not check_settled(costing(-1, [pair(1, 1)]))
}

test "two leftovers that would match don't pass" {
  (left, right) = ([500, 100], [103, 7, 98])
  spare = Positions { left: [0, 1], right: [0, 1, 2] }
  expect check_leftovers(spare, left, right, 1, (_, _) => true)
  expect not check_leftovers(spare, left, right, 2, (_, _) => true)
  expect check_leftovers(spare, left, right, 2, (_, r) => r != 2)
  expect not check_leftovers(spare, left, right, 3, (_, r) => r != 2)
}
