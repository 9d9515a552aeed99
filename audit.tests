test "leftovers are what isn't matched, unless a position is repeated or doesn't exist" {
  expect leftovers(4, [2, 0]) == [1, 3]
  expect leftovers(4, [2, 0, 2]) is none and leftovers(4, [4]) is none
}

test "wrong totals don't pass" {
  (left, right) = ([100], [60, 42])
  good = Match { left: [0], right: [0, 1], difference: -2 }
  expect check_totals(good, left, right, 2)
  expect not check_totals(good, left, right, 1)
  expect not check_totals(Match { ..good, difference: 0 }, left, right, 2)
  expect not check_totals(Match { ..good, right: [0, 1, 2] }, left, right, 2)
  expect not check_totals(Match { ..good, left: [1] }, left, right, 2)
  expect not check_totals(Match { left: [0], right: [], difference: 100 }, left, right, 100)
}

test "a group that's too large doesn't pass" {
  two_for_three = Match { left: [0, 1], right: [0, 1, 2] }
  expect check_sizes(two_for_three, Options { max_left: 2, max_right: 3, max_records: 5 })
  expect not check_sizes(two_for_three, Options { max_left: 1 })
  expect not check_sizes(two_for_three, Options { max_right: 2 })
  expect not check_sizes(two_for_three, Options { max_records: 4 })
}

test "one pair that the caller's test keeps apart is enough to refuse a list of matches" {
  (left, right) = ([7, 100], [7, 60, 40])
  matches = [Match { left: [0], right: [0] }, Match { left: [1], right: [1, 2] }]
  expect check_matches(matches, left, right, Options {}, (l, r) => (l, r) != (0, 2))
  expect not check_matches(matches, left, right, Options {}, (l, r) => (l, r) != (1, 2))
}
