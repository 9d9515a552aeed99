test "a cluster follows links through other records, and leaves out those with none" {
  pairs: List<(Size, Size)> = [(0, 0), (2, 0), (2, 2), (1, 1)]
  found = split([1, 1, 1, 1], [1, 1, 1, 1], Options {}, (l, r) => pairs.has((l, r)))
  expect found.map(cluster => cluster.positions)
    == [Positions { left: [0, 2], right: [0, 2] }, Positions { left: [1], right: [1] }]
}

test "a cluster's ledger has just its own records, numbered afresh" {
  pairs: List<(Size, Size)> = [(0, 0), (1, 1), (1, 3), (3, 3)]
  own = split([1, 2, 3, 4], [5, 6, 7, 8], Options {}, (l, r) => pairs.has((l, r)))[1].ledger
  expect own.amounts == [2, 4, -6, -8]
  expect own.links.map(links => links.list()) == [[2, 3], [3], [0], [0, 1]]
}
