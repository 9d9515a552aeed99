fn candidates_of(groups: [List<Record>]) -> List<Candidate> {
  groups.map(records => Candidate { records, difference: 0 })
}

test "candidates are in one tangle if a chain of shared records joins them" {
  expect split(candidates_of([[0, 5], [1, 6], [2, 7], [0, 7, 8], [3, 9]])) == [[0, 2, 3], [1], [4]]
  expect split([]).is_empty()
}

test "a chain is walked from one end, wherever its first candidate is" {
  order = turns(candidates_of([[2, 3], [0, 1], [3, 4], [1, 2], [4, 5]]))
  expect order.map(turn => turn.record) == [5, 4, 3, 2, 1, 0]
}

test "each record has one turn, and each candidate is at its first record's" (pairs: [(u8, u8)]) {
  all = candidates_of(pairs.map(((a, b)) => [Record(a % 8), Record(8 + b % 8)]))
  for positions in split(all) {
    tangle = positions.map(at => all[at])
    order = turns(tangle)
    records = order.map(turn => turn.record)
    expect records.sorted() == Set.of(tangle.flat_map(each => each.records)).keys().sorted()
    expect order.sum(turn => turn.candidates.size) == tangle.size
    for at, candidate in tangle {
      first = order.first_where(turn => candidate.records.has(turn.record))
      expect first is some(turn) and turn.candidates.has(at)
    }
  }
}
