import random

import ../tests/model { Puzzle }
import ./helpers { clusters_of }

// The records of each candidate, in order.
fn found(puzzle: Puzzle, max_steps: Size = 10_000_000) -> List<List<Record>> {
  var all = List<List<Record>>()
  for cluster in clusters_of(puzzle, max_steps) {
    numbers = cluster.positions.left + cluster.positions.right.map(r => Size(puzzle.left.size + r))
    for candidate in find_all(cluster.ledger) {
      all.push(candidate.records.map(record => numbers[record]))
    }
  }

  all.sorted()
}

test "each match that the model finds is a candidate, once" (seed: u32) {
  var rng = random.new(seed)
  for _ in 0..5 {
    puzzle = model.random_puzzle(edit rng)
    expected = puzzle.possible_matches().map(groups => {
      groups.left + groups.right.map(r => Size(puzzle.left.size + r))
    })

    expect found(puzzle) == expected.sorted()
  }
}

test "two matches aren't also offered as one" {
  expect found(Puzzle { left: [100, 50], right: [100, 50] }) == [[0, 2], [1, 3]]
  expect found(Puzzle { left: [100, 50], right: [101, 49], tolerance: 1 }) == [[0, 2], [1, 3]]
}

test "records that cancel out aren't attached to a match" {
  expect found(Puzzle { left: [100], right: [100, 30, -30, 0] }) == [[0, 1]]
  expect found(Puzzle { left: [50, -50], right: [70, -70] }).is_empty()
}

test "a record that's smaller than the tolerance can still complete a match" {
  expect found(Puzzle { left: [100], right: [99, 1], tolerance: 1 }) == [[0, 1], [0, 1, 2]]
}

test "repeated amounts cost little more than their pairs" {
  puzzle = Puzzle { left: List.filled(30, 999), right: List.filled(30, 999) }
  expect found(puzzle, 470_000).size == 900
  expect found(puzzle, 100_000) fails OutOfSteps {}
}
