fn group(left: List<Size>, right: List<Size>, difference: Int = 0) -> Match {
  Match { left, right, difference }
}

// The last record of the left list is kept apart from the first of the right.
fn admitted(given: [Match], limits: Options = Options {}) -> List<Match> {
  admit(given, [300, 100, 200], [100, 200, 99, 300], limits, (l, r) => (l, r) != (2, 0))
}

test "accepted matches are put in order, and their differences are worked out afresh" {
  expect admitted([]).is_empty()
  expect admitted([group([1], [2]), group([0], [1, 0], 7)], Options { tolerance: 1 })
    == [group([0], [0, 1]), group([1], [2], 1)]
  expect admitted([group([2, 1], [3])]) == [group([1, 2], [3])]
}

test "a match needs records from both lists, and ones that exist" {
  wide = Options { tolerance: 1000 }
  expect admitted([each(group([], []), group([0], []), group([], [0]))], wide) fails Refusal {
    at: 0,
    reason: :empty_side,
  }

  expect admitted([each(group([3], [0]), group([1], [0, 4]))], wide) fails Refusal {
    at: 0,
    reason: :no_such_record,
  }
}

test "a record can't be accepted twice, in one match or in two" {
  expect admitted([each(group([1, 1], [1]), group([2], [2, 2]))], Options {
    tolerance: 2,
  }) fails Refusal { at: 0, reason: :record_used_twice }

  again = each(group([1], [0]), group([1], [2]), group([0], [0, 1]))
  expect admitted([group([1], [0]), again], Options { tolerance: 1 }) fails Refusal {
    at: 1,
    reason: :record_used_twice,
  }
}

test "a match may be as large as the options allow, and no larger" {
  whole = [group([0, 1], [0, 3])]
  expect admitted(whole, Options { max_left: 2, max_right: 2, max_records: 4 }) == whole
  limits = each(Options { max_left: 1 }, Options { max_right: 1 }, Options { max_records: 3 })
  expect admitted(whole, limits) fails Refusal { at: 0, reason: :too_many_records }
}

test "totals may differ by the tolerance and no more, whatever difference is given" {
  (l, r, difference) = each((2, 2, 101), (1, 1, -100))
  given = [group([l], [r])]
  expect admitted(given, Options { tolerance: difference.abs() }) == [group([l], [r], difference)]
  expect admitted(given, Options { tolerance: difference.abs() - 1 }) fails Refusal {
    at: 0,
    reason: :outside_tolerance,
  }
}

test "the largest totals neither overflow nor wrap around" {
  (most, least) = (Int.max_value(), Int.min_value())
  (both, wide) = ([group([0, 1], [0, 1])], Options { tolerance: most })
  expect admit(both, [most, most], [most, 0], wide, (_, _) => true)[0].difference == most
  expect admit(both, each([most, most], [least, -1]), [-1, 0], wide, (_, _) => true) fails Refusal {
    at: 0,
    reason: :outside_tolerance,
  }
}

test "one pair that the test keeps apart is enough to refuse a match" {
  expect admitted([group([1, 2], [1, 0])]) fails Refusal { at: 0, reason: :kept_apart }
}

test "a refusal names the first match at fault, by its place in the list that was given" {
  given = [group([2], [1]), group([1], [2]), group([0], [])]
  expect admitted(given) fails Refusal { at: 1, reason: :outside_tolerance }
  expect "{Refusal { at: 1, reason: :outside_tolerance }}"
    == "accepted match 1 has totals that differ by more than the tolerance"
}
